fn on(month: time.Month, day: time.Day) -> Date { Date { year: 2020, month, day } }

test "a holiday includes its first and last days" {
  april = kenyan[0]
  expect [on(4, 4), on(4, 5), on(4, 27), on(4, 28)].map(date => april.has(date))
    == [false, true, true, false]
}

test "a holiday can run over the New Year" {
  dates = [on(10, 24), on(10, 25), on(12, 31), on(1, 4), on(1, 5)]
  expect dates.map(date => kenyan[2].has(date)) == [false, true, true, true, false]
}

expect days_a_year(kenyan) == 23 + 23 + 72
expect days_a_year([kenyan[0], kenyan[0]]) == 23
expect days_a_year([Holiday { first: DayOfYear(3, 1), last: DayOfYear(3, 1) }]) == 1
expect DayOfYear(2, 31) == DayOfYear { month: 2, day: 29 }

test "a holiday on 29 February is passed over in the years that don't have it" {
  leap_day = Holiday { first: DayOfYear(2, 29), last: DayOfYear(2, 29) }
  expect leap_day.has(on(2, 29)) and days_a_year([leap_day]) == 0
}

expect days_a_year([Holiday { first: DayOfYear(3, 2), last: DayOfYear(3, 1) }]) == 365
