fn days_of(rain: [u8], wanted: u8) -> List<Day> { rain.map(collected => Day { collected, wanted }) }

test "two dry spells with too little rain between them count as one drought" {
  // The longest time without rain is the first, but the tank is full again after it.
  days = days_of([0, 0, 0, 0, 200, 0, 0, 15, 0, 0, 200], 10)
  expect worst_drought(days)
    == Drought { span: Span { from: 4, to: 10 }, wanted: 60, collected: 15 }
}

test "of two equal droughts, the first is given" {
  expect worst_drought(days_of([99, 0, 99, 0], 10)).span == Span { from: 0, to: 2 }
}

test "with rain every day, a tank still has to hold one day's use" {
  expect worst_drought(days_of([50, 50, 50], 10)).storage() == 10
}

// Trying every size takes time by the square of the days, so this stops at a year of them.
type UpToAYear = List<u8> where it.size <= 365

test "the storage is the first size that works, trying them one by one" (
  first: u8,
  rain: UpToAYear,
) {
  days = days_of([first] + rain, 40)
  var capacity = 1
  while not tank.simulate(days, Tank { capacity, start: :full, tap: 0 }).is_sufficient() {
    capacity += 1
  }

  expect worst_drought(days).storage() == capacity
}

test "in a record of any length, the storage works and a liter less doesn't" (
  first: u8,
  rain: List<u8>,
) {
  days = days_of([first] + rain, 40)
  storage = worst_drought(days).storage()
  for (capacity, works) in [(storage, true), (storage - 1, false)] {
    expect tank.simulate(days, Tank { capacity, start: :full, tap: 0 }).is_sufficient() == works
  }
}
