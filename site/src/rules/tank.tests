fn day(collected: Liters, wanted: Liters) -> Day { Day { collected, wanted } }

fn tapped(capacity: Capacity, tap: Tap) -> Tank { Tank { capacity, start: :full, tap } }

test "rain spills before the family draws any" {
  expect pass_day(90, tapped(100, 0), day(50, 30))
    == Outcome { collected: 50, used: 30, spilled: 40, short: 0, level: 70 }
}

test "a family gets what's left, and goes short of the rest" {
  expect pass_day(10, tapped(100, 0), day(5, 40))
    == Outcome { collected: 5, used: 15, spilled: 0, short: 25, level: 0 }
}

test "giving the last liter isn't a failure, but being one short is" {
  days = [day(0, 50), day(0, 50)]
  expect simulate(days, Tank { capacity: 100, start: :full, tap: 0 }).is_sufficient()
  expect not simulate(days, Tank { capacity: 99, start: :full, tap: 0 }).is_sufficient()
}

test "a tank that starts empty waits for rain" {
  run = simulate([day(0, 10), day(25, 10), day(0, 10), day(0, 10)], Tank {
    capacity: 100,
    start: :empty,
    tap: 0,
  })

  expect run.outcomes.map(outcome => outcome.level) == [0, 15, 5, 0]
  expect run.empty_days == 2
}

test "the family gets what's above the tap, and the tank still spills at its full size" {
  expect pass_day(100, tapped(700, 10), day(0, 100))
    == Outcome { collected: 0, used: 30, spilled: 0, short: 70, level: 70 }
  expect pass_day(70, tapped(700, 10), day(1000, 100))
    == Outcome { collected: 1000, used: 100, spilled: 370, short: 0, level: 600 }
}

expect tapped(779, 10).below_tap() == 77 and tapped(3, 25).below_tap() == 0

// 779 L and 780 L both have 702 above the tap.
expect size_to_hold(702, 10) == 779 and size_to_hold(703, 10) == 781
expect size_to_hold(1, 25) == 1 and size_to_hold(700, 0) == 700

test "a large tank that starts empty gives its first rain as soon as a small one does" {
  capacity = each(200, 2000)
  expect simulate([day(150, 100)], Tank { capacity, start: :empty, tap: 10 }).is_sufficient()
}

test "a tank agrees with one that's filled and drawn a liter at a time" (
  pairs: List<(u8, u8)>,
  room: u8,
  start: Start,
  tap: Tap,
) {
  capacity = Int(room) + 1
  run = simulate(pairs.map(((rain, wanted)) => day(rain, wanted)), Tank { capacity, start, tap })
  tap_level = capacity * tap / 100
  var level = if start == :full { capacity } else { tap_level }
  for at, (rain, wanted) in pairs {
    var spilled = 0, short = 0
    for _ in 0..rain {
      if level < capacity { level += 1 } else { spilled += 1 }
    }

    for _ in 0..wanted {
      if level > tap_level { level -= 1 } else { short += 1 }
    }

    outcome = run.outcomes[at]
    expect (outcome.level, outcome.spilled, outcome.short) == (level, spilled, short)
  }
}
