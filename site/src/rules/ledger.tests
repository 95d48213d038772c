import ./tank { Day, Tank }

fn example() -> Run {
  days = [0, 90, 0, 0, 0, 20].map(collected => Day { collected, wanted: 30 })
  tank.simulate(days, Tank { capacity: 100, start: :full, tap: 0 })
}

test "the whole record's account" {
  expect account_for(example(), Span { from: 0, to: 6 })
    == Ledger { starting: 100, collected: 110, used: 150, spilled: 60, remaining: 0 }
}

test "an account for some days starts with what the evening before left" {
  expect account_for(example(), Span { from: 1, to: 3 })
    == Ledger { starting: 70, collected: 90, used: 60, spilled: 60, remaining: 40 }
}
