// Reads pasted rainfall into a record. A line that can't be read stops it, and is never skipped.
//
// The claims on `read` are what's promised, in the terms of pasted/promises.stet. Every other
// claim, invariant and proof line here only carries those through, from pasted/proofs.stet, and can
// be passed over.
import time { Date }
import ./rain_line { Mistake, Reading }
import ./rainfall { Rain, Record }
import ./span { Span }
import ./spells

part pasted/promises, pasted/proofs

pub type Problem =
  | no_readings
  | too_long
  | late_start
  | monthly_totals
  | unreadable(line: Int, mistake: Mistake)
  | repeated_date(line: Int)
  | mixed_forms(line: Int)
  | uneven_columns(line: Int)

const months_in_a_year = 12

// A line that stands for a day. `line` is counted from 1, as the agent counts it.
data Entry { line: Int, date: Date?, rain: Rain?, columns: Size }

// If the lines have no dates, they're days in a row from `first_date`.
pub fn read(text: Str, first_date: Date) -> Record fails Problem {
  // These take each line as `rain_line` reads it, and say what becomes of it after that.
  spec lines = with_plain_line_ends(text).lines()
  claim if succeeds { has_every_reading(result, lines, first_date) }
  claim if succeeds { has_no_other_rain(result, lines, first_date) }
  claim if succeeds { has_exact_gaps(result, lines, first_date) }
  claim if succeeds { skips_only_headings(lines) }
  claim if succeeds {
    result.missing_days == result.rain.size - lines.count(gives_rain)
  }

  // Whatever is written, no tank is filled by a day wetter than Kenya has ever had.
  claim if succeeds {
    every rain in result.rain { rain < 999 * 100 }
  }

  // What looks like monthly totals is never taken for daily rain, and nothing else is called that.
  claim if succeeds { not looks_monthly(lines) }
  claim if fails :monthly_totals { looks_monthly(lines) }

  // Each line of a bare column is a day, or is among those that are said to be left out.
  claim if succeeds and not has_dates(lines) {
    left_out(text).above == first_day_in(lines)
      and left_out(text).above + result.rain.size + left_out(text).below == lines.size
  }

  plain = with_plain_line_ends(text)
  read_lines(plain.lines(), first_date)
}

// How many lines above a bare column's first day, and below its last, aren't in the record.
pub data LeftOut { above: Size = 0, below: Size = 0 }

// A heading or a stray blank line can't be told from a day with no reading, so only the person who
// pasted it can say which it is. Where the lines have dates, it makes no difference.
pub fn left_out(text: Str) -> LeftOut {
  plain = with_plain_line_ends(text)
  lines = plain.lines()
  days = span_of_days(lines) else return LeftOut {}
  if rain_line.try_read(lines[days.from])?.date is not none { return LeftOut {} }
  LeftOut { above: days.from, below: lines.size - days.to }
}

// The lines from the first day to the last that isn't blank.
fn span_of_days(lines: [Str]) -> Span? {
  first = try lines.find_where(line => rain_line.looks_like_a_day(line))
  last = try lines.find_last_where(line => not rain_line.is_blank(line))
  Span { from: first, to: last + 1 }
}

fn with_plain_line_ends(text: Str) -> Text {
  (text.strip_prefix("\u{feff}") else text).replace("\r\n", "\n").replace("\r", "\n")
}

// The lines become entries, and the first entry says whether they're dated or a bare column.
fn read_lines(lines: [Str], first_date: Date) -> Record fails Problem {
  claim if succeeds { is_the_record_of(result, lines, first_date) }
  claim if fails :monthly_totals { looks_monthly(lines) }

  entries = entries_in(lines)
  if entries.all(entry => entry.rain is none) { fail Problem.no_readings }
  proof the_entries_look_as_the_lines_do(lines)
  if are_monthly(entries) { fail Problem.monthly_totals }
  if entries[0].date is not none {
    dated = from_dated(entries)
    proof dated_lines_keep_their_dates(dated, lines, entries, first_date)
    return dated
  }

  if entries.first_where(entry => entry.date is not none) is some(stray) {
    fail Problem.mixed_forms(stray.line)
  }

  column = record_of(first_date, entries.map(entry => entry.rain))
  proof a_bare_column_keeps_its_places(column, lines, entries)
  column
}

// Headings come before the first day, and are passed over.
fn entries_in(lines: [Str]) -> List<Entry> {
  claim if succeeds { are_the_entries_of(result, lines) } else { fails :unreadable(_, _) }

  days = span_of_days(lines) else return []
  proof no_reading_lies_outside_the_days(lines, days)
  var entries = List<Entry>()
  for at in days.from..days.to {
    invariant are_the_entries_between(entries, lines, days.from, at)

    reading = rain_line.read(lines[at]) catch mistake { fail Problem.unreadable(at + 1, mistake) }

    // Among dated lines a blank one means nothing, but in a bare column it's a day with no reading.
    if rain_line.is_blank(lines[at]) and entries[0].date is not none { continue }
    entries.push(Entry {
      line: at + 1,
      date: reading.date,
      rain: reading.rain,
      columns: reading.columns,
    })
  }

  entries
}

// Three columns are read as a year, a day of the year and its rain. So a year, a month and its
// total would pass for one of that year's first twelve days.
fn are_monthly(entries: [Entry]) -> Bool {
  if entries.count(entry => entry.date is not none) < months_in_a_year { return false }
  is_year_and_month = entries.all(entry => {
    date = entry.date else return true
    entry.columns == 3 and date.day_of_year() <= months_in_a_year
  })

  is_year_and_month or not share_a_month(entries)
}

fn share_a_month(entries: [Entry]) -> Bool {
  claim result == has_two_in_a_month(entries)

  var months = Set<(Int, Int)>()
  for at, entry in entries {
    invariant are_the_months_of(months, entries[..at])

    date = entry.date else continue
    if months.has((date.year, date.month)) { return true }
    months.add((date.year, date.month))
  }

  false
}

// The dates may come in any order, and may have gaps.
fn from_dated(entries: [Entry]) -> Record {
  require entries.size > 0
  claim never fails :monthly_totals
  claim if succeeds { has_each_on_its_date(result, entries) }

  by_day = rain_by_day(entries)
  days = by_day.keys().sorted()
  (first, last) = (days[0], days[days.size - 1])
  if last - first >= rainfall.max_days { fail Problem.too_long }
  readings = in_order(by_day, first, last)
  record = record_of(Date.from_day_number(first), readings)
  proof each_entry_lands_on_its_date(record, readings, by_day, entries, first, last)
  record
}

// Each entry's rain, by its date's day number.
fn rain_by_day(entries: [Entry]) -> Map<Int, Rain?> {
  claim if succeeds { is_the_rain_of(result, entries) } else { never fails :monthly_totals }

  var by_day = Map<Int, Rain?>()
  for at, entry in entries {
    invariant is_the_rain_of(by_day, entries[..at])

    date = entry.date else fail Problem.mixed_forms(entry.line)

    // A year, a month and a day with no rain after them would pass for a numbered day and its rain.
    if entry.columns != entries[0].columns { fail Problem.uneven_columns(entry.line) }
    if by_day.has(date.day_number()) { fail Problem.repeated_date(entry.line) }
    by_day[date.day_number()] = entry.rain
  }

  by_day
}

// A day that no line gave has no reading.
fn in_order(by_day: Map<Int, Rain?>, first: Int, last: Int) -> List<Rain?> {
  proved require first <= last and every number, _ in by_day { first <= number <= last }
  claim is_laid_out(result, by_day, first, last)

  var readings: List<Rain?> = List.filled(last - first + 1, none)
  for number, rain in by_day {
    invariant is_laid_out_but_for(readings, by_day, first, _rest)

    readings[number - first] = rain
  }

  readings
}

// Counting a missing day as dry can make a tank look worse than it is, but never better.
fn record_of(first_date: Date, readings: [Rain?]) -> Record {
  claim if succeeds {
    result.first_date == first_date and is_made_of(result, readings)
  }

  if readings.size > rainfall.max_days { fail Problem.too_long }
  if first_date.year > rainfall.last_first_year { fail Problem.late_start }
  Record {
    first_date,
    rain: readings.map(rain => rain else 0),
    missing_days: readings.count(rain => rain is none),
    gaps: spells.runs_of(readings.map(rain => rain is none)),
  }
}
