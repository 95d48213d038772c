fn labels(from: Size, to: Size) -> Text {
  record = Record {
    first_date: Date { year: 1991, month: 1, day: 1 },
    rain: List.filled(10_958, 0),
  }

  ticks(record, Span { from, to }).map(tick => "{tick.at} {tick.label}").join(", ")
}

expect labels(0, 10_958) == "1461 1995, 3287 2000, 5114 2005, 6940 2010, 8766 2015, 10592 2020"
expect labels(300, 420) == "304 Nov, 334 Dec, 365 1992, 396 Feb"
expect labels(29, 33) == "29 30 Jan, 30 31 Jan, 31 1 Feb, 32 2 Feb"
