fn days_of(rain: [u8]) -> List<Day> { rain.map(collected => Day { collected, wanted: 10 }) }

test "a drought in the middle of the record sets the size, with nothing to warn of" {
  found = judge(days_of([50, 50, 0, 0, 50]), :empty, 0)
  expect found.least_size == some(30)
  expect not (found.needs_first_filling or found.is_cut_off or found.is_roof_too_small())
}

test "no size is sufficient for a tank that starts empty on a dry day" {
  expect judge(days_of([0, 90, 0, 0, 50]), :empty, 0).least_size is none
  expect judge(days_of([0, 90, 0, 0, 50]), :full, 0).least_size == some(30)
}

test "a tank that lives off its first filling is found out" {
  found = judge(days_of([5, 5, 5, 5]), :full, 0)
  expect found.least_size == some(25)
  expect found.needs_first_filling and found.is_cut_off and found.is_roof_too_small()
}

test "a drought too deep for any tank has no size" {
  expect judge(List.filled(101, Day { collected: 0, wanted: 10_000 }), :full, 0).least_size is none
}

test "a tank that rain fills just to the brim doesn't need its first filling, but a liter less does" {
  expect not judge(days_of([30, 0, 0, 90]), :full, 0).needs_first_filling
  expect judge(days_of([29, 0, 0, 90]), :full, 0).needs_first_filling
}

test "a roof that collects exactly what's used isn't too small" {
  expect not judge(days_of([20, 0]), :full, 0).is_roof_too_small()
  expect judge(days_of([19, 0]), :full, 0).is_roof_too_small()
}

test "a drought that the largest tank just holds has a size" {
  days = List.filled(100, Day { collected: 0, wanted: 10_000 })
  expect judge(days, :full, 0).least_size == some(tank.max_capacity)
}

test "a drought isn't over after a light shower, or because an equal one came before it" {
  rain: List<u8> = each([90, 0, 0, 11], [90, 0, 0, 90, 0, 0])
  found = judge(days_of(rain), :full, 0)
  expect found.least_size == some(30) and found.is_cut_off
}

test "a drought is over once rain brings the tank to its brim, and not a liter before" {
  expect not judge(days_of([90, 0, 0, 30, 0]), :full, 0).is_cut_off
  expect judge(days_of([90, 0, 0, 29, 0]), :full, 0).is_cut_off
}

test "the size is the least that has the drought's storage above its tap" {
  found = judge(days_of([50, 50, 0, 0, 50]), each(Start.full, Start.empty), 25)
  expect found.drought.storage() == 30 and found.least_size == some(39) and found.below_tap() == 9
  expect not (found.needs_first_filling or found.is_cut_off)
}

test "a tap can put a drought beyond the largest tank" {
  days = List.filled(75, Day { collected: 0, wanted: 10_000 })
  expect judge(days, :full, 25).least_size == some(999_999)
  found = judge(days + [Day { collected: 0, wanted: 1 }], :full, 25)
  expect found.least_size is none and found.drought_size == 1_000_001
}

test "the warnings go by the water above the tap" {
  expect not judge(days_of([30, 0, 0, 90]), :full, 25).needs_first_filling
  expect judge(days_of([29, 0, 0, 90]), :full, 25).needs_first_filling
  expect not judge(days_of([90, 0, 0, 30, 0]), :full, 25).is_cut_off
  expect judge(days_of([90, 0, 0, 29, 0]), :full, 25).is_cut_off
}
