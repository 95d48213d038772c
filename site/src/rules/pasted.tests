import random
import ./paste_refusals
import ./rainfall { Believable }

const new_year = Date { year: 2021, month: 1, day: 1 }

fn one_day(at: Size) -> Span { Span { from: at, to: at + 1 } }

test "dates are put in order, and a gap counts as dry" {
  expect read(
    "\u{feff}date,mm\r\n2020-03-01,4\r\n\r\n2020-02-27,1.5\r\n2020-02-28,NA\r\n",
    new_year,
  )
    == Record {
      first_date: Date { year: 2020, month: 2, day: 27 },
      rain: [150, 0, 0, 400],
      missing_days: 2,
      gaps: [Span { from: 1, to: 3 }],
    }
}

test "a blank cell in a bare column keeps the later days in their places" {
  expect read("Rain\n3\n\n7\n\n\n", new_year)
    == Record { first_date: new_year, rain: [300, 0, 700], missing_days: 1, gaps: [one_day(1)] }
}

test "a download from NASA POWER is read as it is" {
  text = "-BEGIN HEADER-\nDates (month/day/year): 01/01/2021 through 01/02/2021\n-END HEADER-\nYEAR,DOY,PRECTOTCORR\n2021,1,0.31\n2021,2,-999.0\n"
  expect read(text, rainfall.undated_start)
    == Record { first_date: new_year, rain: [31, 0], missing_days: 1, gaps: [one_day(1)] }
}

expect read("", new_year) fails Problem.no_readings
expect read("date,mm\nNA\n", new_year) fails Problem.no_readings
expect read("mm\n1\nlots\n", new_year) fails Problem.unreadable(3, :bad_amount)
expect read("2020-01-01,1\n1/1/2020,2", new_year) fails Problem.repeated_date(2)
expect read("2020-01-01,1\n2", new_year) fails Problem.mixed_forms(2)
expect read("2\n2020-01-01,1", new_year) fails Problem.mixed_forms(2)
expect read("2020-01-01,1\n1020-01-02,1", new_year) fails Problem.too_long
expect read("0\n".repeat(36_525), new_year).rain.size == 36_525
expect read("0\n".repeat(36_526), new_year) fails Problem.too_long

test "any rain that's written out reads back the same" (first: Believable, rest: List<Believable>) {
  record = Record { first_date: new_year, rain: ([first] + rest).map(rain => Rain(rain)) }
  lines = List.filled_by(
    record.rain.size,
    at => "{record.date_of(at)},{record.rain[at] / 100}.{(record.rain[at] % 100).zero_pad(2)}",
  )
  expect read(lines.reversed().join("\n"), rainfall.undated_start) == record
}

type Piece = Int where 0 <= it < 14

test "no jumble of dates, numbers and marks causes a panic" (pieces: List<Piece>) {
  parts = ["\n", "\r", ",", "\t", " ", "\"", "-", ".", "2020", "1", "2020-01-01", "NA", "é", "9000"]
  _ = read(pieces.map(piece => parts[piece]).join(""), new_year) catch problem {
    expect paste_refusals.explanation(problem) != ""
  }
}

// By itself, the short line would say that 27 mm fell on the year's second day.
test "a line that has lost its last column isn't read as rain on another day" {
  for separator in [" ", ",", "\t"] {
    lines = ["2020 2 26 0", "2020 2 27", "2020 2 28 0"].map(line => line.replace(" ", separator))
    expect read(lines.join("\n"), new_year) fails Problem.uneven_columns(2)
    expect read(lines[1..].join("\n"), new_year) fails Problem.uneven_columns(2)
  }
}

// Passing one of these over would move every later reading in a bare column back by a day.
test "a first day isn't taken for a heading, whether or not it can be read" {
  expect read("mm\n\",5\"\n7", new_year).rain == [50, 700]
  expect read("mm\n\"\"\n7", new_year)
    == Record { first_date: new_year, rain: [0, 700], missing_days: 1, gaps: [one_day(0)] }
  for first_day in ["<0.1", "+3", "\u{a0}3", "\"2020-01-01,9"] {
    expect read("mm\n{first_day}\n7", new_year) fails Problem.unreadable(2, :bad_amount)
  }
}

expect read("Kitui, 1991 to 2020\n-----\n\n7", new_year).rain == [700]

type DateForm = year_first | day_first | packed | numbered | own_columns
type Gauge = measured(Believable) | trace | marked_missing | coded_missing | nines | left_out
type Gauges = List<Gauge> where it.size <= 40
type Year = Int where 1000 <= it <= 8999

fn cells_for(date: Date, form: DateForm) -> List<Text> {
  match form {
    :year_first => ["{date}"]
    :day_first => ["{date.day}/{date.month}/{date.year}"]
    :packed => ["{date.year}{date.month.zero_pad(2)}{date.day.zero_pad(2)}"]
    :numbered => ["{date.year}", "{date.day_of_year()}"]
    :own_columns => ["{date.year}", "{date.month}", "{date.day}"]
  }
}

// An amount gets a third decimal, which has to be dropped.
fn cell_for(gauge: Gauge) -> Text {
  match gauge {
    :measured(rain) => "{rain / 100}.{(rain % 100).zero_pad(2)}9"
    :trace => "Tr"
    :marked_missing => "N/A"
    :coded_missing => "-99.9"
    :nines => "999.9"
    :left_out => ""
  }
}

fn Gauge.was_read(self) -> Bool { self is :measured(_) | :trace }

fn record_for(first_date: Date, gauges: [Gauge]) -> Record {
  var gaps = List<Span>()
  for at, gauge in gauges {
    if not gauge.was_read() and (at == 0 or gauges[at - 1].was_read()) {
      length = gauges[at..].find_where(later => later.was_read()) else gauges.size - at
      gaps.push(Span { from: at, to: at + length })
    }
  }

  Record {
    first_date,
    rain: gauges.map(gauge => if gauge is :measured(rain) { rain } else { 0 }),
    missing_days: gauges.count(gauge => not gauge.was_read()),
    gaps,
  }
}

// The proofs say what an accepted paste holds. These two also say that a good one is accepted, and
// that its columns are told apart.
test "a dated record reads back, in every form and any order" (
  year: Year,
  skipped: u8,
  between: Gauges,
  seed: u8,
) {
  first_date =
    Date { year, month: 11, day: 1 }.plus_days(skipped) else panic("it's in the calendar")
  gauges: List<Gauge> = [Gauge.trace] + between + [Gauge.measured(125)]
  var rng = random.new(seed)
  for form in DateForm.all {
    var lines = List<Text>()
    separator = [",", ";", "\t", "  "][rng.below(4)]
    for at, gauge in gauges {
      date = first_date.plus_days(at) else panic("it's in the calendar")
      lines.push(
        if gauge == :left_out {
          ""
        } else {
          (cells_for(date, form) + [cell_for(gauge)]).join(separator)
        }
      )
    }

    rng.shuffle(edit lines)
    text = (["Station 9138014", "date, mm"] + lines).join(["\n", "\r\n", "\r"][rng.below(3)])

    // The first twelve days of a year, by their numbers, can't be told from its twelve months.
    is_twelve_days = gauges.size == 12 and not gauges.has(:left_out)
    is_monthly = form == :numbered and first_date.day_of_year() == 1 and is_twelve_days
    record = some(read(text, new_year)) catch :monthly_totals { none }
    expect record == if is_monthly { none } else { record_for(first_date, gauges) }
  }
}

test "a bare column reads back, with its gaps in their places" (between: Gauges) {
  gauges: List<Gauge> = [Gauge.marked_missing] + between + [Gauge.measured(125)]
  expect read("mm\n{gauges.map(cell_for).join("\n")}\n\n", new_year) == record_for(new_year, gauges)
}

test "a dated record may cover a hundred years, and not a day more" {
  expect read("2000-01-01,1\n2099-12-31,2", new_year).rain.size == 36_525
  expect read("2000-01-01,1\n2100-01-01,2", new_year) fails Problem.too_long
  expect read("9000-12-31,1", new_year).years().size == 1
}

test "a year at the head of a column isn't a day's rain" {
  expect read("1991\n0\n3", new_year) fails Problem.unreadable(1, :too_wet)
}

// This leaves room for the months that follow.
type EarlyYear = Int where 1000 <= it <= 8900

test "monthly totals are refused, however they're dated and in any order" (
  year: EarlyYear,
  first_month: time.Month,
  between: Gauges,
  seed: u8,
) {
  var rng = random.new(seed)
  totals: List<Gauge> = List.filled(6, Gauge.measured(4000)) + between + List.filled(6, Gauge.trace)
  for form in DateForm.all.map(form => some(form)) + [none] {
    var lines = List<Text>()
    separator = [",", ";", "\t", "  "][rng.below(4)]
    for at, total in totals {
      if total == :left_out { continue }
      months = first_month - 1 + at
      date = Date { year: year + months / 12, month: months % 12 + 1, day: 1 + rng.below(28) }
      cells = form.map(dated => cells_for(date, dated)) else ["{date.year}", "{date.month}"]
      lines.push((cells + [cell_for(total)]).join(separator))
    }

    rng.shuffle(edit lines)
    expect read("year, month, mm\n{lines.join("\n")}", new_year) fails Problem.monthly_totals
  }
}

fn twelve(form: Str) -> List<Text> {
  List.filled_by(12, at => form.replace("NN", (at + 1).zero_pad(2)))
}

test "a thirteenth day shows that the middle column isn't the month" {
  lines = twelve("1995,NN,40")
  expect read(lines.join("\n"), new_year) fails Problem.monthly_totals
  expect read((lines + ["1995,13,40"]).join("\n"), new_year)
    == Record { first_date: Date { year: 1995, month: 1, day: 1 }, rain: List.filled(13, 4000) }
}

test "two dates in one month show that the rain is daily, unless they're in different years" {
  lines = twelve("1995-NN-01,40")
  expect read((lines + ["1995-01-02,3"]).join("\n"), new_year).rain.size == 335
  expect read((lines + ["1996-01-02,3"]).join("\n"), new_year) fails Problem.monthly_totals
}

test "it takes twelve dated lines to look monthly, with or without readings" {
  lines = twelve(each("1995,NN,40", "1995-NN-01,40"))
  expect read("mm\n{lines[..11].join("\n\n")}", new_year).rain.sum() == 44_000
  expect read(
    (lines[..11] + [lines[11].replace("40", "NA")]).join("\n"),
    new_year,
  ) fails Problem.monthly_totals
}

test "a year's first twelve days are daily rain, if their dates are written out" {
  form = each("1995-01-NN,40", "1995,1,NN,40")
  expect read(twelve(form).join("\n"), new_year).rain == List.filled(12, 4000)
}

test "a missing-day code may have a decimal comma" {
  expect read("1995-01-01;3,5\n1995-01-02;-99,9\n1995-01-03;2", new_year)
    == read("1995-01-01;3,5\n1995-01-02;NA\n1995-01-03;2", new_year)
}

test "a spreadsheet's empty rows are blank lines" {
  expect read("1995-01-01;3,5\n;\n1995-01-02;2\n;\n;", new_year).rain == [350, 200]
  expect read("1995,1,1,3\n,,,\n1995,1,2,2\n,,,", new_year).rain == [300, 200]
}

type Locale = english | continental | copied_cells

// How a sheet writes a row of cells. A row with nothing in it still has its separators.
fn exported(cells: [Text], locale: Locale) -> Text {
  match locale {
    :english => cells.join(",")
    :continental => cells.map(cell => cell.replace(".", ",")).join(";")
    :copied_cells => cells.map(cell => cell.replace(".", ",")).join("\t")
  }
}

test "a sheet reads back, whatever its decimal mark and wherever its empty rows" (between: Gauges) {
  (locale, form) = (each(Locale.all), each(DateForm.all))
  first_date = Date { year: 1995, month: 2, day: 20 }
  gauges: List<Gauge> = [Gauge.trace] + between + [Gauge.measured(125)]
  empty_row = exported(List.filled(cells_for(first_date, form).size + 1, ""), locale)
  rows = List.filled_by(gauges.size, at => {
    date = first_date.plus_days(at) else panic("it's in the calendar")
    cells = cells_for(date, form) + [cell_for(gauges[at])]
    if gauges[at] == :left_out { empty_row } else { exported(cells, locale) }
  })

  expect read("{empty_row}\n{rows.join("\n")}\n{empty_row}\n{empty_row}", new_year)
    == record_for(first_date, gauges)
}

type Mark = Int where 0 <= it < 5

test "any row of separators does just what a blank line does, in a bare column too" (
  marks: List<Mark>,
) {
  row = marks.map(mark => [",", ";", " ", "\t", "\u{a0}"][mark]).join("")
  text = each("_\n3\n_\n7\n_\n", "_\n1995-01-01,3\n_\n1995-01-03,7\n_\n")
  expect read(text.replace("_", row), new_year) == read(text.replace("_", ""), new_year)
  expect left_out(text.replace("_", row)) == left_out(text.replace("_", ""))
}
