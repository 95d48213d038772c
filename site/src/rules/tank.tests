fn day(collected: Liters, wanted: Liters) -> Day { Day { collected, wanted } }

test "rain spills before the family draws any" {
  expect pass_day(90, 100, day(50, 30))
    == Outcome { collected: 50, used: 30, spilled: 40, short: 0, level: 70 }
}

test "a family gets what's left, and goes short of the rest" {
  expect pass_day(10, 100, day(5, 40))
    == Outcome { collected: 5, used: 15, spilled: 0, short: 25, level: 0 }
}

test "giving the last liter isn't a failure, but being one short is" {
  days = [day(0, 50), day(0, 50)]
  expect simulate(days, Tank { capacity: 100, start: :full }).is_sufficient()
  expect not simulate(days, Tank { capacity: 99, start: :full }).is_sufficient()
}

test "a tank that starts empty waits for rain" {
  run = simulate([day(0, 10), day(25, 10), day(0, 10), day(0, 10)], Tank {
    capacity: 100,
    start: :empty,
  })

  expect run.outcomes.map(outcome => outcome.level) == [0, 15, 5, 0]
  expect run.empty_days == 2
}

test "a tank agrees with one that's filled and drawn a liter at a time" (
  pairs: List<(u8, u8)>,
  room: u8,
  start: Start,
) {
  capacity = Int(room) + 1
  run = simulate(pairs.map(((rain, wanted)) => day(rain, wanted)), Tank { capacity, start })
  var level = if start == :full { capacity } else { 0 }
  for at, (rain, wanted) in pairs {
    var spilled = 0, short = 0
    for _ in 0..rain {
      if level < capacity { level += 1 } else { spilled += 1 }
    }

    for _ in 0..wanted {
      if level > 0 { level -= 1 } else { short += 1 }
    }

    outcome = run.outcomes[at]
    expect (outcome.level, outcome.spilled, outcome.short) == (level, spilled, short)
  }
}
