import time { Date }
import ./tank { Day, Tank }

test "a run over the New Year is one run, and spoils two years" {
  record = Record { first_date: Date { year: 2020, month: 12, day: 28 }, rain: List.filled(8, 0) }
  days = [0, 30, 0, 0, 0, 30, 0, 30].map(collected => Day { collected, wanted: 30 })
  runs = [10, 30, 90].map(capacity => tank.simulate(days, Tank { capacity, start: :full, tap: 0 }))
  found = summarize(record, runs)
  expect found.map(size => size.empty_days) == [8, 4, 2]
  expect found.map(size => size.days_saved) == [none, some(4), some(2)]
  expect found.map(size => size.longest_run) == [8, 3, 1]
  expect found.map(size => size.failed_years) == [2, 2, 1]
  expect found.map(size => size.jerrycans) == [10, 6, 3]
}
