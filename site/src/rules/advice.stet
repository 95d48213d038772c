// Whether a family would do better with more roof or with more tank.
import ./daily_water { Area, Conditions, Roof, empty_days_with }
import ./tank { Capacity, Tank }

pub type Better = no_need | roof | tank | both_the_same | neither_helps

// The empty days as things are, and after each of the two changes.
pub data Comparison { as_it_is: Size, with_more_tank: Size, with_more_roof: Size }

pub fn compare(
  conditions: [Conditions],
  roof: Roof,
  chosen: Tank,
  larger_area: Area,
  larger_capacity: Capacity,
) -> Comparison {
  spec days = daily_water.days_under(roof, conditions)
  spec wider = Roof { area: larger_area, caught_percent: roof.caught_percent }
  spec bigger = Tank { capacity: larger_capacity, start: chosen.start, tap: chosen.tap }

  // Each choice changes one thing, and leaves the other as it is.
  claim result.as_it_is == tank.empty_days_in(days, chosen, days.size)
  claim result.with_more_tank == tank.empty_days_in(days, bigger, days.size)
  claim result.with_more_roof
    == tank.empty_days_in(daily_water.days_under(wider, conditions), chosen, days.size)

  // Buying more is never shown to cost the family a day.
  claim if larger_capacity >= chosen.capacity { result.with_more_tank <= result.as_it_is } by {
    tank.a_larger_tank_is_never_worse(days, chosen, bigger)
  }

  claim if larger_area >= roof.area { result.with_more_roof <= result.as_it_is } by {
    daily_water.a_larger_roof_is_never_worse(conditions, chosen, roof, wider)
  }

  Comparison {
    as_it_is: empty_days_with(roof, chosen, conditions),
    with_more_tank: empty_days_with(roof, Tank { ..chosen, capacity: larger_capacity }, conditions),
    with_more_roof: empty_days_with(Roof { ..roof, area: larger_area }, chosen, conditions),
  }
}

pub fn Comparison.better(self) -> Better {
  // Nobody is told to buy something that leaves as many empty days as the other choice, or as now.
  claim (result == :roof) == (@with_more_roof < min(@with_more_tank, @as_it_is))
  claim (result == :tank) == (@with_more_tank < min(@with_more_roof, @as_it_is))
  claim (result == :no_need) == (@as_it_is == 0)
  claim (result == :both_the_same)
    == (@with_more_roof == @with_more_tank and @with_more_tank < @as_it_is)
  claim (result == :neither_helps) == (0 < @as_it_is <= min(@with_more_roof, @with_more_tank))

  if @as_it_is == 0 { return :no_need }
  if min(@with_more_roof, @with_more_tank) >= @as_it_is { return :neither_helps }
  if @with_more_roof == @with_more_tank { return :both_the_same }
  if @with_more_roof < @with_more_tank { :roof } else { :tank }
}

// The square meters to add, for the roof to beat a tank that has `to_beat` empty days. A tank that
// never fails can only be matched. This is none if even a roof of `largest` wouldn't do.
pub fn roof_to_add(
  conditions: [Conditions],
  roof: Roof,
  chosen: Tank,
  to_beat: Size,
  largest: Area,
) -> Int? {
  claim if result is some(extra) { 1 <= roof.area + extra <= largest }
  claim every area in 1..=largest {
    left = empty_days_with(Roof { ..roof, area }, chosen, conditions)
    (left < to_beat or left == 0) == (result is some(extra) and area >= roof.area + extra)
  }

  least = try least_roof(conditions, roof, chosen, max(to_beat - 1, 0), largest)
  prove every area in least..=largest {
    is_enough(conditions, roof, chosen, max(to_beat - 1, 0), area)
  } by {
    daily_water.a_larger_roof_is_never_worse(
      conditions,
      chosen,
      Roof { ..roof, area: least },
      Roof { ..roof, area },
    )
  }

  least - roof.area
}

// The two sentences of the advice agree, and the roof to add is never nothing or less.
pub proof fn the_roof_to_add_tips_the_advice(
  conditions: [Conditions],
  roof: Roof,
  chosen: Tank,
  larger_area: Area,
  larger_capacity: Capacity,
  largest: Area,
) {
  require roof.area <= larger_area <= largest and chosen.capacity <= larger_capacity

  spec found = compare(conditions, roof, chosen, larger_area, larger_capacity)
  spec needed = roof_to_add(conditions, roof, chosen, found.with_more_tank, largest)
  claim if found.as_it_is > 0 and needed is some(extra) { extra > 0 }
  claim if found.with_more_tank > 0 {
    (found.better() == :roof) == (needed is some(extra) and roof.area + extra <= larger_area)
  }
}

// The smallest roof that leaves a tank no more than `allowed` empty days, or none if even
// `largest` leaves it more.
pub fn least_roof(
  conditions: [Conditions],
  roof: Roof,
  chosen: Tank,
  allowed: Int,
  largest: Area,
) -> Area? {
  claim if result is some(area) {
    area <= largest and is_enough(conditions, roof, chosen, allowed, area)
  }

  claim every area in 1..(result else largest + 1) {
    not is_enough(conditions, roof, chosen, allowed, area)
  }

  var low = 1, high = largest + 1
  while low < high {
    // Every roof below `low` is too small.
    invariant every area in 1..low { not is_enough(conditions, roof, chosen, allowed, area) }

    // `high` is enough, unless it's past the largest.
    invariant high > largest or is_enough(conditions, roof, chosen, allowed, high)

    middle = (low + high) / 2
    if is_enough(conditions, roof, chosen, allowed, middle) {
      high = middle
    } else {
      prove every area in 1..=middle { not is_enough(conditions, roof, chosen, allowed, area) } by {
        daily_water.a_larger_roof_is_never_worse(
          conditions,
          chosen,
          Roof { ..roof, area },
          Roof { ..roof, area: middle },
        )
      }

      low = middle + 1
    }
  }

  if high > largest { none } else { high }
}

fn is_enough(conditions: [Conditions], roof: Roof, chosen: Tank, allowed: Int, area: Area) -> Bool {
  empty_days_with(Roof { ..roof, area }, chosen, conditions) <= allowed
}
