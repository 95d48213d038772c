test "a record's years include parts at each end, and a leap day" {
  record = Record {
    first_date: Date { year: 2019, month: 12, day: 30 },
    rain: List.filled(371, 150),
  }

  expect record.years() == [
    Year { number: 2019, span: Span { from: 0, to: 2 } },
    Year { number: 2020, span: Span { from: 2, to: 368 } },
    Year { number: 2021, span: Span { from: 368, to: 371 } },
  ]
  expect record.millimeters_in(Span { from: 0, to: 3 }) == 4.5
}

test "four years' total is scaled to one" {
  expect Record { first_date: undated_start, rain: List.filled(1461, 0) }.per_year(403) == 101
}

expect Record { first_date: undated_start, rain: List.filled(1461, 0) }.per_year(400_000) == 100_000

const saved_rain = `"first_date": "2001-01-01", "rain": [5, 0, 0, 0]`

test "a record that was saved with only a count of its missing days still loads" {
  record = json.decode<Record>("\{{saved_rain}, \"missing_days\": 2}")
  expect record.rain == [5, 0, 0, 0] and record.missing_days == 2 and record.has_unplaced_days()
  expect not json.decode<Record>("\{{saved_rain}, \"missing_days\": 0}").has_unplaced_days()
}

test "saved gaps have to be dry days of the record, in order, that add up to the count" {
  (gaps, is_read) = each(
    (`{"from": 1, "to": 3}`, true),
    (`{"from": 1, "to": 2}`, false),
    (`{"from": 0, "to": 2}`, false),
    (`{"from": 3, "to": 5}`, false),
    (`{"from": 3, "to": 4}, {"from": 1, "to": 2}`, false),
  )

  saved = "\{{saved_rain}, \"missing_days\": 2, \"gaps\": [{gaps}]}"
  expect (json.try_decode<Record>(saved) is not none) == is_read
}
