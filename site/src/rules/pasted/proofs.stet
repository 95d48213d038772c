part of pasted

// The working for the claims on `read`, in the order of the reader's steps. Nothing here is needed
// to follow the reader, or to see what it promises.

spec fn is_from(entry: Entry, lines: [Str]) -> Bool {
  1 <= entry.line <= lines.size
    and rain_line.try_read(lines[entry.line - 1])
      == some(Reading { date: entry.date, rain: entry.rain, columns: entry.columns })
}

spec fn are_in_line_order(entries: [Entry]) -> Bool {
  every later in 0..entries.size {
    every earlier in 0..later { entries[earlier].line < entries[later].line }
  }
}

proof fn the_entries_look_as_the_lines_do(lines: [Str]) {
  require entries_in(lines) succeeds

  spec entries = entries_in(lines)
  claim are_monthly(entries) == looks_monthly(lines)

  prove every at, line in lines {
    if gives_date(line) {
      any entry in entries { entry.line == at + 1 }
    }
  }

  prove share_a_month(entries) == any later in 0..lines.size {
    any earlier in 0..later { is_one_month(date_on(lines[earlier]), date_on(lines[later])) }
  }
}

// Entry by entry, a bare column is the lines from its first day on.
proof fn a_bare_column_keeps_its_places(record: Record, lines: [Str], entries: [Entry]) {
  spec first = first_day_in(lines)

  require record.rain.size == entries.size
  require every place, entry in entries {
    is_from(entry, lines)
      and entry.date is none
      and entry.line == first + place + 1
      and record.rain[place] == (entry.rain else 0)
      and record.is_in_gap(place) == (entry.rain is none)
  }

  require every at, line in lines {
    if gives_rain(line) { first <= at < first + entries.size }
  }

  claim has_every_reading(record, lines, record.first_date)
  claim has_no_other_rain(record, lines, record.first_date)
  claim has_exact_gaps(record, lines, record.first_date)

  prove every place in 0..entries.size {
    rain_line.try_read(lines[first + place]) is some(reading)
      and place_for(record, lines, first + place, reading, record.first_date) == place
      and record.rain[place] == (reading.rain else 0)
      and record.is_in_gap(place) == (reading.rain is none)
  }
}
