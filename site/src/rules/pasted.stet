// Reads pasted rainfall into a record. A line that can't be read stops it, and is never skipped.
import time { Date }
import ./rain_line { Mistake }
import ./rainfall { Rain, Record }

pub type Problem =
  | no_readings
  | too_long
  | late_start
  | unreadable(line: Int, mistake: Mistake)
  | repeated_date(line: Int)
  | mixed_forms(line: Int)
  | uneven_columns(line: Int)

data Entry { line: Int, date: Date?, rain: Rain?, columns: Size }

// If the lines have no dates, they're days in a row from `first_date`.
pub fn read(text: Str, first_date: Date) -> Record fails Problem {
  entries = entries_in(text)
  if entries.all(entry => entry.rain is none) { fail Problem.no_readings }
  if entries[0].date is not none { return from_dated(entries) }
  if entries.first_where(entry => entry.date is not none) is some(dated) {
    fail Problem.mixed_forms(dated.line)
  }

  record_of(first_date, entries.map(entry => entry.rain))
}

// Headings come before the first day, and are passed over.
fn entries_in(text: Str) -> List<Entry> {
  lines =
    (text.strip_prefix("\u{feff}") else text).replace("\r\n", "\n").replace("\r", "\n").lines()
  first = lines.find_where(line => rain_line.looks_like_a_day(line)) else return []
  last = lines.find_last_where(line => not line.is_blank()) else return []
  var entries = List<Entry>()
  for at in first..=last {
    reading = rain_line.read(lines[at]) catch mistake { fail Problem.unreadable(at + 1, mistake) }

    // Among dated lines a blank one means nothing, but in a bare column it's a day with no reading.
    if lines[at].is_blank() and entries[0].date is not none { continue }
    entries.push(Entry {
      line: at + 1,
      date: reading.date,
      rain: reading.rain,
      columns: reading.columns,
    })
  }

  entries
}

// The dates may come in any order, and may have gaps.
fn from_dated(entries: [Entry]) -> Record {
  var by_day = Map<Int, Rain?>()
  for entry in entries {
    date = entry.date else fail Problem.mixed_forms(entry.line)

    // A year, a month and a day with no rain after them would pass for a numbered day and its rain.
    if entry.columns != entries[0].columns { fail Problem.uneven_columns(entry.line) }
    if by_day.has(date.day_number()) { fail Problem.repeated_date(entry.line) }
    by_day[date.day_number()] = entry.rain
  }

  days = by_day.keys().sorted()
  (first, last) = (days[0], days[days.size - 1])
  if last - first >= rainfall.max_days { fail Problem.too_long }
  record_of(
    Date.from_day_number(first),
    List.filled_by(last - first + 1, at => by_day.get(first + at) else none),
  )
}

// Counting a missing day as dry can make a tank look worse than it is, but never better.
fn record_of(first_date: Date, readings: [Rain?]) -> Record {
  if readings.size > rainfall.max_days { fail Problem.too_long }
  if first_date.year > rainfall.last_first_year { fail Problem.late_start }
  Record {
    first_date,
    rain: readings.map(rain => rain else 0),
    missing_days: readings.count(rain => rain is none),
  }
}

pub fn Problem.explanation(self) -> Text {
  match self {
    :no_readings => "There's no rainfall here. Give one day on each line."
    :too_long => "That covers more than 100 years. Check for a mistyped year."
    :late_start => "Check the year of the first day."
    :repeated_date(line) => "Line {line} has a date that has already been given."
    :mixed_forms(line) => "Line {line} isn't like the first. Give every line a date, or none."
    :uneven_columns(line) => "Line {line} doesn't have the same columns as the first day. Write NA where there's no reading."
    :unreadable(line, mistake) => "Line {line} {complaint(mistake)}"
  }
}

table complaint(mistake: Mistake) -> Str {
  :bad_date      => "has a date that can't be read. Write 2019-03-27 or 27/03/2019."
  :bad_amount    => "has an amount that can't be read. Write millimeters, such as 12.5."
  :too_wet       => "has more than 2,000 mm, which no day has ever had."
  :wrong_columns => "has too many columns. Give one day on each line."
}
