const small_roof = Roof { area: 10, caught_percent: 100 }
const small_tank = Tank { capacity: 100, start: :empty, tap: 0 }

// Days on which the family wants 10 liters.
fn weather(millimeters: [u8]) -> List<Conditions> {
  millimeters.map(rain => Conditions { rain: Int(rain) * 100, wanted: 10 })
}

// One shower and then nine dry days.
fn shower(millimeters: u8) -> List<Conditions> { weather([millimeters, 0, 0, 0, 0, 0, 0, 0, 0, 0]) }

test "a tank that never fills wants more roof" {
  found = compare(shower(4), small_roof, small_tank, 20, 200)
  expect found == Comparison { as_it_is: 6, with_more_tank: 6, with_more_roof: 2 }
  expect found.better() == :roof
}

test "a tank that spills wants more tank" {
  found = compare(shower(50), small_roof, Tank { ..small_tank, capacity: 30 }, 20, 80)
  expect found == Comparison { as_it_is: 7, with_more_tank: 2, with_more_roof: 7 }
  expect found.better() == :tank
}

test "neither is sold where there's no rain, or no need" {
  expect compare(shower(0), small_roof, small_tank, 20, 200).better() == :neither_helps
  expect compare(shower(50), small_roof, small_tank, 20, 200).better() == :no_need
}

expect Comparison { as_it_is: 5, with_more_tank: 2, with_more_roof: 2 }.better() == :both_the_same

test "the least roof is found to the square meter" {
  expect least_roof(shower(4), small_roof, small_tank, 0, 500) == some(25)
  expect least_roof(shower(4), small_roof, small_tank, 2, 500) == some(20)
  expect least_roof(shower(4), small_roof, small_tank, 0, 24) is none
}

// Each square meter brings 4 liters, and the ten days take 100.
test "the roof to add beats a tank that fails, and matches one that doesn't" {
  expect roof_to_add(shower(4), small_roof, small_tank, 3, 500) == some(10)
  expect roof_to_add(shower(4), small_roof, small_tank, 1, 500) == some(15)
  expect roof_to_add(shower(4), small_roof, small_tank, 0, 500) == some(15)
  expect roof_to_add(shower(4), small_roof, small_tank, 0, 24) is none
}
