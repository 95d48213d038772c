import ./drought
import ./rainfall
import ./tank { Day, Tank }

test "a day of empty tank still shows among ten thousand" {
  var days = List.filled(10_000, Day { collected: 100, wanted: 10 })
  days[5004] = Day { collected: 0, wanted: 500 }
  run = tank.simulate(days, Tank { capacity: 100, start: :full, tap: 0 })
  whole = Span { from: 0, to: 10_000 }
  expect low_water(run, whole).contains("V10H5000V100H5010V10H5020")
  expect bands([Span { from: 5004, to: 5005 }], whole) == "M5004 0h1v1h-1Z"
}

test "bands are cut off at the edges of the view" {
  spans = [Span { from: 0, to: 5 }, Span { from: 8, to: 12 }, Span { from: 19, to: 30 }]
  expect bands(spans, Span { from: 10, to: 20 }) == "M0 0h2v1h-2ZM9 0h1v1h-1Z"
}

test "the columns cover each day in view once" (from: u16, length: u16) {
  shown = Span { from, to: Int(from) + length }
  var next = shown.from
  for column in columns_of(shown) {
    expect column.from == next and column.length() > 0
    next = column.to
  }

  expect next == shown.to
}

// In each of these, a column is two days wide.
test "a column shows the most that a tank held in it, and all of its rain" {
  days = List.filled_by(2000, at => Day { collected: if at % 2 == 0 { 0 } else { 60 }, wanted: 30 })
  run = tank.simulate(days, Tank { capacity: 100, start: :empty, tap: 0 })
  whole = Span { from: 0, to: 2000 }
  expect high_water(run, whole).starts_with("M0 100V40H2V40H4")

  var rain: List<rainfall.Rain> = List.filled(2000, 0)
  (rain[0], rain[1], rain[3]) = (10, 20, 5)
  bars = rain_bars(Record { first_date: rainfall.undated_start, rain }, whole)
  expect bars.tallest == 30 and bars.path.starts_with("M0 30V0H2V25H4V30H6")
}

test "a long drought's running totals end at the figures in its sum" {
  days = List.filled(2000, Day { collected: 1, wanted: 3 })
  totals = running_totals(days, drought.worst_drought(days))
  expect totals.wanted.ends_with("V0H2000V6000Z")
  expect totals.collected.ends_with("V4001H2000V6000Z")
}
