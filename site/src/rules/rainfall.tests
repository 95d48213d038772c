test "a record's years include parts at each end, and a leap day" {
  record = Record {
    first_date: Date { year: 2019, month: 12, day: 30 },
    rain: List.filled(371, 150),
  }

  expect record.years() == [
    Year { number: 2019, span: Span { from: 0, to: 2 } },
    Year { number: 2020, span: Span { from: 2, to: 368 } },
    Year { number: 2021, span: Span { from: 368, to: 371 } },
  ]
  expect record.millimeters_in(Span { from: 0, to: 3 }) == 4.5
}

test "four years' total is scaled to one" {
  expect Record { first_date: undated_start, rain: List.filled(1461, 0) }.per_year(403) == 101
}

expect Record { first_date: undated_start, rain: List.filled(1461, 0) }.per_year(400_000) == 100_000
