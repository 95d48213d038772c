import ./tank { Day, Tank }

test "empty runs and spills are found at both ends of the record" {
  days = [0, 0, 200, 90, 0, 0, 0, 5].map(collected => Day { collected, wanted: 40 })
  run = tank.simulate(days, Tank { capacity: 100, start: :empty, tap: 0 })
  expect empty_runs(run) == [Span { from: 0, to: 2 }, Span { from: 5, to: 8 }]
  expect spills(run) == [Span { from: 2, to: 4 }]
  expect shortfall(run, Span { from: 5, to: 8 }) == 20 + 40 + 35
}

expect runs_of([false, false]).is_empty()
