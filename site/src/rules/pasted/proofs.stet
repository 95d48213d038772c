part of pasted

// The working for the claims on `read`, in the order of the reader's steps. Nothing here is needed
// to follow the reader, or to see what it promises.

// What `read_lines` gives.
spec fn is_the_record_of(record: Record, lines: [Str], first_date: Date) -> Bool {
  has_every_reading(record, lines, first_date)
    and has_no_other_rain(record, lines, first_date)
    and has_exact_gaps(record, lines, first_date)
    and skips_only_headings(lines)
    and record.missing_days == record.rain.size - lines.count(gives_rain)
    and not looks_monthly(lines)
    and (has_dates(lines)
      or (span_of_days(lines) is some(days) and record.rain.size == days.length()))
}

spec fn is_from(entry: Entry, lines: [Str]) -> Bool {
  1 <= entry.line <= lines.size
    and rain_line.try_read(lines[entry.line - 1])
      == some(Reading { date: entry.date, rain: entry.rain, columns: entry.columns })
}

spec fn are_in_line_order(entries: [Entry]) -> Bool {
  every later in 0..entries.size {
    every earlier in 0..later { entries[earlier].line < entries[later].line }
  }
}

// What `entries_in` gives.
spec fn are_the_entries_of(entries: [Entry], lines: [Str]) -> Bool {
  entries.count(entry => entry.rain is not none) == lines.count(gives_rain)
    and entries.count(entry => entry.date is not none) == lines.count(gives_date)
    and skips_only_headings(lines)
    and (every entry in entries { is_from(entry, lines) })
    and are_in_line_order(entries)
    and (every at, line in lines {
      if at >= first_day_in(lines) and not rain_line.is_blank(line) {
        any entry in entries { entry.line == at + 1 }
      }
    })
    and if entries.first() is some(top) and top.date is none {
      (every i, entry in entries { entry.line == first_day_in(lines) + i + 1 })
        and span_of_days(lines) is some(days)
        and entries.size == days.length()
    }
}

// What it has, once it has read from line `first` up to line `at`.
spec fn are_the_entries_between(entries: [Entry], lines: [Str], first: Int, at: Int) -> Bool {
  require 0 <= first <= at <= lines.size

  entries.count(entry => entry.rain is not none) == lines[..at].count(gives_rain)
    and entries.count(entry => entry.date is not none) == lines[..at].count(gives_date)
    and are_in_line_order(entries)
    and (every entry in entries { entry.line <= at })
    and (every done in first..at { rain_line.try_read(lines[done]) is not none })
    and (every entry in entries { is_from(entry, lines) })
    and (every done in first..at {
      rain_line.is_blank(lines[done]) or any entry in entries { entry.line == done + 1 }
    })
    and (entries.size == 0) == (at == first)
    and if entries.first() is some(top) and top.date is none {
      entries.size == at - first and every i, entry in entries { entry.line == first + i + 1 }
    }
}

// The other lines are headings, or blank.
proof fn no_reading_lies_outside_the_days(lines: [Str], days: Span) {
  require span_of_days(lines) == some(days)
  claim every at in days.to..lines.size { rain_line.is_blank(lines[at]) }
  claim lines[..days.from].count(gives_rain) == 0
  claim lines[..days.from].count(gives_date) == 0
  claim lines[..days.to].count(gives_rain) == lines.count(gives_rain)
  claim lines[..days.to].count(gives_date) == lines.count(gives_date)

  prove every at in days.to..lines.size { not gives_rain(lines[at]) }
  prove every at in days.to..lines.size { not gives_date(lines[at]) }
}

proof fn the_entries_look_as_the_lines_do(lines: [Str]) {
  require entries_in(lines) succeeds

  spec entries = entries_in(lines)
  claim are_monthly(entries) == looks_monthly(lines)

  prove every at, line in lines {
    if gives_date(line) {
      any entry in entries { entry.line == at + 1 }
    }
  }

  prove share_a_month(entries) == any later in 0..lines.size {
    any earlier in 0..later { is_one_month(date_on(lines[earlier]), date_on(lines[later])) }
  }
}

// What `share_a_month` gives.
spec fn has_two_in_a_month(entries: [Entry]) -> Bool {
  any later in 0..entries.size {
    any earlier in 0..later { is_one_month(entries[earlier].date, entries[later].date) }
  }
}

// `months` has the months of these entries, and nothing else.
spec fn are_the_months_of(months: Set<(Int, Int)>, entries: [Entry]) -> Bool {
  (every done in entries {
    if done.date is some(day) { months.has((day.year, day.month)) }
  })
    and every month in months {
      any done in entries { done.date is some(day) and month == (day.year, day.month) }
    }
}

// What `from_dated` gives.
spec fn has_each_on_its_date(record: Record, entries: [Entry]) -> Bool {
  record.missing_days == record.rain.size - entries.count(entry => entry.rain is not none)
    and (every entry in entries {
      entry.date is some(date)
        and record.rain.get(time.days_between(record.first_date, date)) == some(entry.rain else 0)
    })
    and (every place, rain in record.rain {
      rain == 0 or any entry in entries {
        entry.rain == some(rain)
          and entry.date is some(date)
          and time.days_between(record.first_date, date) == place
      }
    })
    and every place in 0..record.rain.size {
      record.is_in_gap(place) != any entry in entries {
        entry.rain is not none
          and entry.date is some(date)
          and time.days_between(record.first_date, date) == place
      }
    }
}

// `by_day` has these entries, and nothing else.
spec fn is_the_rain_of(by_day: Map<Int, Rain?>, entries: [Entry]) -> Bool {
  (every done in entries {
    done.date is some(day) and by_day.get(day.day_number()) == some(done.rain)
  })
    and (every number, rain in by_day {
      any done in entries {
        done.date is some(day) and day.day_number() == number and done.rain == rain
      }
    })
    and by_day.values().count(rain => rain is not none)
      == entries.count(done => done.rain is not none)
}

// What `in_order` gives.
spec fn is_laid_out(readings: [Rain?], by_day: Map<Int, Rain?>, first: Int, last: Int) -> Bool {
  readings.size == last - first + 1
    and (every at, rain in readings { rain == (by_day.get(first + at) else none) })
    and readings.count(rain => rain is not none) == by_day.values().count(rain => rain is not none)
}

// What it has, while the days in `rest` are still to be placed.
spec fn is_laid_out_but_for(
  readings: [Rain?],
  by_day: Map<Int, Rain?>,
  first: Int,
  rest: SpecMap<Int, Rain?>,
) -> Bool {
  (every at, placed in readings {
    placed == if rest.has(first + at) { none } else { by_day.get(first + at) else none }
  })
    and readings.count(placed => placed is not none)
        + rest.entry_list().count(left => left.value is not none)
      == by_day.values().count(given => given is not none)
}

// What `record_of` gives.
spec fn is_made_of(record: Record, readings: [Rain?]) -> Bool {
  record.rain.size == readings.size
    and record.missing_days == readings.count(rain => rain is none)
    and every at, rain in readings {
      record.rain[at] == (rain else 0) and record.is_in_gap(at) == (rain is none)
    }
}

proof fn each_entry_lands_on_its_date(
  record: Record,
  readings: [Rain?],
  by_day: Map<Int, Rain?>,
  entries: [Entry],
  first: Int,
  last: Int,
) {
  require is_the_rain_of(by_day, entries) and by_day.has(first)
  require every number, _ in by_day { first <= number <= last }
  require is_laid_out(readings, by_day, first, last)
  require is_made_of(record, readings) and record.first_date == Date.from_day_number(first)
  claim has_each_on_its_date(record, entries)

  time.date_round_trip_from_day(first)
  prove record.first_date.day_number() == first
  prove every entry in entries {
    entry.date is some(date)
      and time.days_between(record.first_date, date) == date.day_number() - first
      and first <= date.day_number() <= last
      and readings[date.day_number() - first] == entry.rain
  }

  prove every place, rain in readings {
    rain is none or any entry in entries {
      entry.rain == rain
        and entry.date is some(date)
        and time.days_between(record.first_date, date) == place
    }
  }
}

// Each line that gives rain is an entry, and each entry is a line.
proof fn dated_lines_keep_their_dates(
  record: Record,
  lines: [Str],
  entries: [Entry],
  first_date: Date,
) {
  require entries.size > 0 and are_the_entries_of(entries, lines)
  require has_each_on_its_date(record, entries)
  claim has_dates(lines)
  claim has_every_reading(record, lines, first_date)
  claim has_no_other_rain(record, lines, first_date)
  claim has_exact_gaps(record, lines, first_date)

  prove every entry in entries {
    1 <= entry.line <= lines.size
      and entry.date is some(date)
      and rain_line.try_read(lines[entry.line - 1]) is some(reading)
      and reading.rain == entry.rain
      and reading.date == entry.date
      and place_for(record, lines, entry.line - 1, reading, first_date)
        == time.days_between(record.first_date, date)
  }

  prove every at, line in lines {
    if gives_rain(line) {
      any entry in entries { entry.line == at + 1 }
    }
  }
}

// Entry by entry, a bare column is the lines from its first day on.
proof fn a_bare_column_keeps_its_places(record: Record, lines: [Str], entries: [Entry]) {
  spec first = first_day_in(lines)

  require record.rain.size == entries.size
  require every place, entry in entries {
    is_from(entry, lines)
      and entry.date is none
      and entry.line == first + place + 1
      and record.rain[place] == (entry.rain else 0)
      and record.is_in_gap(place) == (entry.rain is none)
  }

  require every at, line in lines {
    if gives_rain(line) { first <= at < first + entries.size }
  }

  claim has_every_reading(record, lines, record.first_date)
  claim has_no_other_rain(record, lines, record.first_date)
  claim has_exact_gaps(record, lines, record.first_date)

  prove every place in 0..entries.size {
    rain_line.try_read(lines[first + place]) is some(reading)
      and place_for(record, lines, first + place, reading, record.first_date) == place
      and record.rain[place] == (reading.rain else 0)
      and record.is_in_gap(place) == (reading.rain is none)
  }
}
