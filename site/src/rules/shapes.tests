import ./tank { Day, Tank }

test "a day of empty tank still shows among ten thousand" {
  var days = List.filled(10_000, Day { collected: 100, wanted: 10 })
  days[5004] = Day { collected: 0, wanted: 500 }
  run = tank.simulate(days, Tank { capacity: 100, start: :full })
  whole = Span { from: 0, to: 10_000 }
  expect low_water(run, whole).contains("V10H5000V100H5010V10H5020")
  expect bands([Span { from: 5004, to: 5005 }], whole) == "M5004 0h1v1h-1Z"
}

test "bands are cut off at the edges of the view" {
  spans = [Span { from: 0, to: 5 }, Span { from: 8, to: 12 }, Span { from: 19, to: 30 }]
  expect bands(spans, Span { from: 10, to: 20 }) == "M0 0h2v1h-2ZM9 0h1v1h-1Z"
}

test "the columns cover each day in view once" (from: u16, length: u16) {
  shown = Span { from, to: Int(from) + length }
  var next = shown.from
  for column in columns_of(shown) {
    expect column.from == next and column.length() > 0
    next = column.to
  }

  expect next == shown.to
}
