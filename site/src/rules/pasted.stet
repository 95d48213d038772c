// Reads pasted rainfall into a record. A line that can't be read stops it, and is never skipped.
import time { Date }
import ./rain_line { Mistake, Reading }
import ./rainfall { Rain, Record }
import ./span { Span }
import ./spells

part pasted/promises, pasted/proofs

pub type Problem =
  | no_readings
  | too_long
  | late_start
  | monthly_totals
  | unreadable(line: Int, mistake: Mistake)
  | repeated_date(line: Int)
  | mixed_forms(line: Int)
  | uneven_columns(line: Int)

const months_in_a_year = 12

data Entry { line: Int, date: Date?, rain: Rain?, columns: Size }

// If the lines have no dates, they're days in a row from `first_date`.
pub fn read(text: Str, first_date: Date) -> Record fails Problem {
  // These take each line as `rain_line` reads it, and say what becomes of it after that.
  spec lines = with_plain_line_ends(text).lines()
  claim if succeeds { has_every_reading(result, lines, first_date) }
  claim if succeeds { has_no_other_rain(result, lines, first_date) }
  claim if succeeds { has_exact_gaps(result, lines, first_date) }
  claim if succeeds { skips_only_headings(lines) }
  claim if succeeds {
    result.missing_days == result.rain.size - lines.count(gives_rain)
  }

  // Whatever is written, no tank is filled by a day wetter than Kenya has ever had.
  claim if succeeds {
    every rain in result.rain { rain < 999 * 100 }
  }

  // What looks like monthly totals is never taken for daily rain, and nothing else is called that.
  claim if succeeds { not looks_monthly(lines) }
  claim if fails :monthly_totals { looks_monthly(lines) }

  // Each line of a bare column is a day, or is among those that are said to be left out.
  claim if succeeds and not has_dates(lines) {
    left_out(text).above == first_day_in(lines)
      and left_out(text).above + result.rain.size + left_out(text).below == lines.size
  }

  plain = with_plain_line_ends(text)
  read_lines(plain.lines(), first_date)
}

// How many lines above a bare column's first day, and below its last, aren't in the record.
pub data LeftOut { above: Size = 0, below: Size = 0 }

// A heading or a stray blank line can't be told from a day with no reading, so only the person who
// pasted it can say which it is. Where the lines have dates, it makes no difference.
pub fn left_out(text: Str) -> LeftOut {
  plain = with_plain_line_ends(text)
  lines = plain.lines()
  days = span_of_days(lines) else return LeftOut {}
  if rain_line.try_read(lines[days.from])?.date is not none { return LeftOut {} }
  LeftOut { above: days.from, below: lines.size - days.to }
}

fn span_of_days(lines: [Str]) -> Span? {
  first = try lines.find_where(line => rain_line.looks_like_a_day(line))
  last = try lines.find_last_where(line => not rain_line.is_blank(line))
  Span { from: first, to: last + 1 }
}

fn with_plain_line_ends(text: Str) -> Text {
  (text.strip_prefix("\u{feff}") else text).replace("\r\n", "\n").replace("\r", "\n")
}

fn read_lines(lines: [Str], first_date: Date) -> Record fails Problem {
  claim if succeeds { has_every_reading(result, lines, first_date) }
  claim if succeeds { has_no_other_rain(result, lines, first_date) }
  claim if succeeds { has_exact_gaps(result, lines, first_date) }
  claim if succeeds { skips_only_headings(lines) }
  claim if succeeds {
    result.missing_days == result.rain.size - lines.count(gives_rain)
  }

  claim if succeeds { not looks_monthly(lines) }
  claim if fails :monthly_totals { looks_monthly(lines) }
  claim if succeeds and not has_dates(lines) {
    span_of_days(lines) is some(days) and result.rain.size == days.length()
  }

  entries = entries_in(lines)
  if entries.all(entry => entry.rain is none) { fail Problem.no_readings }
  proof the_entries_look_as_the_lines_do(lines)
  if are_monthly(entries) { fail Problem.monthly_totals }
  if entries[0].date is not none { return from_dated(entries) }
  if entries.first_where(entry => entry.date is not none) is some(dated) {
    fail Problem.mixed_forms(dated.line)
  }

  record = record_of(first_date, entries.map(entry => entry.rain))
  proof a_bare_column_keeps_its_places(record, lines, entries)
  record
}

// Headings come before the first day, and are passed over.
fn entries_in(lines: [Str]) -> List<Entry> {
  claim if succeeds {
    result.count(entry => entry.rain is not none) == lines.count(gives_rain)
  }

  claim if succeeds {
    result.count(entry => entry.date is not none) == lines.count(gives_date)
  }

  claim if succeeds { skips_only_headings(lines) }
  claim if succeeds {
    every entry in result { is_from(entry, lines) }
  }

  claim if succeeds { are_in_line_order(result) }
  claim if fails { fails :unreadable(_, _) }

  claim if succeeds {
    every at, line in lines {
      if at >= first_day_in(lines) and not rain_line.is_blank(line) {
        any entry in result { entry.line == at + 1 }
      }
    }
  }

  claim if succeeds and result.first() is some(top) and top.date is none {
    every i, entry in result { entry.line == first_day_in(lines) + i + 1 }
  }

  claim if succeeds and result.first() is some(top) and top.date is none {
    span_of_days(lines) is some(days) and result.size == days.length()
  }

  days = span_of_days(lines) else return []
  (first, last) = (days.from, days.to - 1)

  // The lines outside these are headings, or blank.
  prove every at in last + 1..lines.size {
    rain_line.is_blank(lines[at]) and not gives_rain(lines[at])
  }

  prove lines[..first].count(gives_rain) == 0
  prove lines[..last + 1].count(gives_rain) == lines.count(gives_rain)
  prove every at in last + 1..lines.size { not gives_date(lines[at]) }
  prove lines[..first].count(gives_date) == 0
  prove lines[..last + 1].count(gives_date) == lines.count(gives_date)
  var entries = List<Entry>()
  for at in first..last + 1 {
    invariant entries.count(entry => entry.rain is not none) == lines[..at].count(gives_rain)
    invariant entries.count(entry => entry.date is not none) == lines[..at].count(gives_date)
    invariant are_in_line_order(entries) and every entry in entries { entry.line <= at }
    invariant every done in first..at { rain_line.try_read(lines[done]) is not none }
    invariant every entry in entries { is_from(entry, lines) }
    invariant every done in first..at {
      rain_line.is_blank(lines[done]) or any entry in entries { entry.line == done + 1 }
    }

    invariant (entries.size == 0) == (at == first)
    invariant if entries.first() is some(top) and top.date is none {
      entries.size == at - first and every i, entry in entries { entry.line == first + i + 1 }
    }

    reading = rain_line.read(lines[at]) catch mistake { fail Problem.unreadable(at + 1, mistake) }

    // Among dated lines a blank one means nothing, but in a bare column it's a day with no reading.
    if rain_line.is_blank(lines[at]) and entries[0].date is not none { continue }
    entries.push(Entry {
      line: at + 1,
      date: reading.date,
      rain: reading.rain,
      columns: reading.columns,
    })
  }

  entries
}

// Three columns are read as a year, a day of the year and its rain. So a year, a month and its
// total would pass for one of that year's first twelve days.
fn are_monthly(entries: [Entry]) -> Bool {
  if entries.count(entry => entry.date is not none) < months_in_a_year { return false }
  is_year_and_month = entries.all(entry => {
    date = entry.date else return true
    entry.columns == 3 and date.day_of_year() <= months_in_a_year
  })

  is_year_and_month or not share_a_month(entries)
}

fn share_a_month(entries: [Entry]) -> Bool {
  claim result == any later in 0..entries.size {
    any earlier in 0..later { is_one_month(entries[earlier].date, entries[later].date) }
  }

  var months = Set<(Int, Int)>()
  for at, entry in entries {
    // `months` has the months so far, and nothing else.
    invariant every done in entries[..at] {
      if done.date is some(day) { months.has((day.year, day.month)) }
    }

    invariant every month in months {
      any done in entries[..at] { done.date is some(day) and month == (day.year, day.month) }
    }

    date = entry.date else continue
    if months.has((date.year, date.month)) { return true }
    months.add((date.year, date.month))
  }

  false
}

// The dates may come in any order, and may have gaps.
fn from_dated(entries: [Entry]) -> Record {
  require entries.size > 0
  claim never fails :monthly_totals
  claim if succeeds {
    result.missing_days == result.rain.size - entries.count(entry => entry.rain is not none)
  }

  claim if succeeds {
    every entry in entries {
      entry.date is some(date)
        and result.rain.get(time.days_between(result.first_date, date)) == some(entry.rain else 0)
    }
  }

  claim if succeeds {
    every place, rain in result.rain {
      rain == 0 or any entry in entries {
        entry.rain == some(rain)
          and entry.date is some(date)
          and time.days_between(result.first_date, date) == place
      }
    }
  }

  claim if succeeds {
    every place in 0..result.rain.size {
      result.is_in_gap(place) != any entry in entries {
        entry.rain is not none
          and entry.date is some(date)
          and time.days_between(result.first_date, date) == place
      }
    }
  }

  var by_day = Map<Int, Rain?>()
  for at, entry in entries {
    // `by_day` has the entries so far, and nothing else.
    invariant every done in entries[..at] {
      done.date is some(day) and by_day.get(day.day_number()) == some(done.rain)
    }

    invariant every number, rain in by_day {
      any done in entries[..at] {
        done.date is some(day) and day.day_number() == number and done.rain == rain
      }
    }

    invariant by_day.values().count(rain => rain is not none)
      == entries[..at].count(done => done.rain is not none)

    date = entry.date else fail Problem.mixed_forms(entry.line)

    // A year, a month and a day with no rain after them would pass for a numbered day and its rain.
    if entry.columns != entries[0].columns { fail Problem.uneven_columns(entry.line) }
    if by_day.has(date.day_number()) { fail Problem.repeated_date(entry.line) }
    by_day[date.day_number()] = entry.rain
  }

  days = by_day.keys().sorted()
  (first, last) = (days[0], days[days.size - 1])
  if last - first >= rainfall.max_days { fail Problem.too_long }
  proof time.date_round_trip_from_day(first)
  record_of(Date.from_day_number(first), in_order(by_day, first, last))
}

fn in_order(by_day: Map<Int, Rain?>, first: Int, last: Int) -> List<Rain?> {
  proved require first <= last and every number, _ in by_day { first <= number <= last }
  claim result.size == last - first + 1
  claim every at, rain in result { rain == (by_day.get(first + at) else none) }
  claim result.count(rain => rain is not none) == by_day.values().count(rain => rain is not none)

  var readings: List<Rain?> = List.filled(last - first + 1, none)
  for number, rain in by_day {
    invariant every at, placed in readings {
      placed == if _rest.has(first + at) { none } else { by_day.get(first + at) else none }
    }

    invariant readings.count(placed => placed is not none)
        + _rest.entry_list().count(left => left.value is not none)
      == by_day.values().count(given => given is not none)

    readings[number - first] = rain
  }

  readings
}

// Counting a missing day as dry can make a tank look worse than it is, but never better.
fn record_of(first_date: Date, readings: [Rain?]) -> Record {
  claim if succeeds {
    every at, rain in readings { result.is_in_gap(at) == (rain is none) }
  }

  if readings.size > rainfall.max_days { fail Problem.too_long }
  if first_date.year > rainfall.last_first_year { fail Problem.late_start }
  Record {
    first_date,
    rain: readings.map(rain => rain else 0),
    missing_days: readings.count(rain => rain is none),
    gaps: spells.runs_of(readings.map(rain => rain is none)),
  }
}
