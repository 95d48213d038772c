part of pasted

// The terms that `read`'s claims are stated in. They're written from the lines alone, and share
// nothing with the reader but `rain_line`.

spec fn first_day_in(lines: [Str]) -> Int {
  lines.find_where(line => rain_line.looks_like_a_day(line)) else lines.size
}

// Where a line's rain belongs: on its date, or else as many days after `first_date` as the line
// is below the first day's.
spec fn place_for(
  record: Record,
  lines: [Str],
  at: Int,
  reading: Reading,
  first_date: Date,
) -> Int {
  match reading.date {
    some(date) => time.days_between(record.first_date, date)
    none => time.days_between(record.first_date, first_date) + at - first_day_in(lines)
  }
}

spec fn has_every_reading(record: Record, lines: [Str], first_date: Date) -> Bool {
  every at, line in lines {
    if rain_line.try_read(line) is some(reading) and reading.rain is some(rain) {
      place = place_for(record, lines, at, reading, first_date)
      0 <= place < record.rain.size and record.rain[place] == rain
    }
  }
}

spec fn has_no_other_rain(record: Record, lines: [Str], first_date: Date) -> Bool {
  every place, rain in record.rain {
    rain == 0 or any at, line in lines {
      rain_line.try_read(line) is some(reading)
        and reading.rain == some(rain)
        and place_for(record, lines, at, reading, first_date) == place
    }
  }
}

// A day is in a gap just when no line gives its rain.
spec fn has_exact_gaps(record: Record, lines: [Str], first_date: Date) -> Bool {
  every place in 0..record.rain.size {
    record.is_in_gap(place) != any at, line in lines {
      rain_line.try_read(line) is some(reading)
        and reading.rain is not none
        and place_for(record, lines, at, reading, first_date) == place
    }
  }
}

spec fn skips_only_headings(lines: [Str]) -> Bool {
  every at in first_day_in(lines)..lines.size {
    rain_line.is_blank(lines[at]) or rain_line.try_read(lines[at]) is not none
  }
}

spec fn has_dates(lines: [Str]) -> Bool {
  any line in lines { rain_line.try_read(line)?.date is not none }
}

spec fn date_on(line: Str) -> Date? { rain_line.try_read(line)?.date }

spec fn gives_date(line: Str) -> Bool { date_on(line) is not none }

spec fn is_one_month(first: Date?, second: Date?) -> Bool {
  first is some(one)
    and second is some(other)
    and one.year == other.year
    and one.month == other.month
}

// The middle one of three columns is read as the day of the year.
spec fn looks_monthly(lines: [Str]) -> Bool {
  opaque

  is_year_and_month = every line in lines {
    if rain_line.try_read(line) is some(reading) and reading.date is some(date) {
      reading.columns == 3 and date.day_of_year() <= 12
    }
  }

  shares_a_month = any later in 0..lines.size {
    any earlier in 0..later { is_one_month(date_on(lines[earlier]), date_on(lines[later])) }
  }

  lines.count(gives_date) >= 12 and (is_year_and_month or not shares_a_month)
}

spec fn gives_rain(line: Str) -> Bool { rain_line.try_read(line)?.rain is not none }
