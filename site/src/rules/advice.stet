// Whether a family would do better with more roof or with more tank.
import ./household { Area, Conditions, Roof, empty_days_with }
import ./tank { Capacity, Tank }

pub type Better = no_need | roof | tank | both_the_same | neither_helps

// The empty days as things are, and after each of the two changes.
pub data Comparison { as_it_is: Size, with_more_tank: Size, with_more_roof: Size }

pub fn compare(
  conditions: [Conditions],
  roof: Roof,
  chosen: Tank,
  larger_area: Area,
  larger_capacity: Capacity,
) -> Comparison {
  Comparison {
    as_it_is: empty_days_with(roof, chosen, conditions),
    with_more_tank: empty_days_with(roof, Tank { ..chosen, capacity: larger_capacity }, conditions),
    with_more_roof: empty_days_with(Roof { ..roof, area: larger_area }, chosen, conditions),
  }
}

pub fn Comparison.better(self) -> Better {
  // Nobody is told to buy something that leaves as many empty days as the other choice, or as now.
  claim (result == :roof) == (@with_more_roof < min(@with_more_tank, @as_it_is))
  claim (result == :tank) == (@with_more_tank < min(@with_more_roof, @as_it_is))
  claim (result == :no_need) == (@as_it_is == 0)

  if @as_it_is == 0 { return :no_need }
  if min(@with_more_roof, @with_more_tank) >= @as_it_is { return :neither_helps }
  if @with_more_roof == @with_more_tank { return :both_the_same }
  if @with_more_roof < @with_more_tank { :roof } else { :tank }
}

// The smallest roof that leaves a tank no more than `allowed` empty days, or none if even
// `largest` leaves it more.
pub fn least_roof(
  conditions: [Conditions],
  roof: Roof,
  chosen: Tank,
  allowed: Int,
  largest: Area,
) -> Area? {
  claim if result is some(area) {
    area <= largest and is_enough(conditions, roof, chosen, allowed, area)
  }

  claim every area in 1..(result else largest + 1) {
    not is_enough(conditions, roof, chosen, allowed, area)
  }

  var low = 1, high = largest + 1
  while low < high {
    // Every roof below `low` is too small, and `high` is enough unless it's past the largest.
    invariant every area in 1..low { not is_enough(conditions, roof, chosen, allowed, area) }
    invariant high > largest or is_enough(conditions, roof, chosen, allowed, high)

    middle = (low + high) / 2
    if is_enough(conditions, roof, chosen, allowed, middle) {
      high = middle
    } else {
      prove every area in 1..=middle { not is_enough(conditions, roof, chosen, allowed, area) } by {
        household.a_larger_roof_is_never_worse(
          conditions,
          chosen,
          Roof { ..roof, area },
          Roof { ..roof, area: middle },
        )
      }

      low = middle + 1
    }
  }

  if high > largest { none } else { high }
}

fn is_enough(conditions: [Conditions], roof: Roof, chosen: Tank, allowed: Int, area: Area) -> Bool {
  empty_days_with(Roof { ..roof, area }, chosen, conditions) <= allowed
}
