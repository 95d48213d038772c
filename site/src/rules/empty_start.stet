// A larger tank that starts full is given more water, which a new one isn't. These find where that
// flatters it. Each takes what's shown, and the same thing for tanks that start empty.
import ./advice { Comparison }
import ./daily_water { Area, Conditions, Roof, empty_days_with }
import ./money { Shillings }
import ./payback { Costs }
import ./rainfall { Record }
import ./sizes { Sizes }
import ./summary { Summary }
import ./tank { Capacity, Day, Start, Tank, Tap }

// The days that a step would buy, if that's fewer than it's shown to.
pub fn fewer_days(shown: Summary, unfilled: Summary) -> Int? {
  days = try unfilled.days_saved
  if days < (try shown.days_saved) { days } else { none }
}

// The shillings that a step would save, if it's shown to pay for itself and wouldn't.
pub fn too_small_a_saving(shown: Costs, unfilled: Costs) -> Int? {
  step = try unfilled.step
  if (try shown.step).payback is :pays(_) and step.payback == :does_not_pay {
    step.saved
  } else {
    none
  }
}

// Whether more tank is shown to help more, and wouldn't.
pub fn overturns(shown: Comparison, unfilled: Comparison) -> Bool {
  shown.better() == :tank and unfilled.better() != :tank
}

// The empty days that the step up to the size in place `at` saves.
spec fn bought(days: [Day], compared: Sizes, start: Start, tap: Tap, at: Int) -> Int {
  require 1 <= at < compared.all.size

  tank.empty_days_in(days, Tank { capacity: compared.all[at - 1], start, tap }, days.size)
    - tank.empty_days_in(days, Tank { capacity: compared.all[at], start, tap }, days.size)
}

pub proof fn a_step_owns_up_to_its_starting_water(
  record: Record,
  days: [Day],
  compared: Sizes,
  start: Start,
  tap: Tap,
  at: Int,
) {
  require days.size == record.rain.size and 1 <= at < compared.all.size

  spec shown = summary.summarize(record, compared.simulate(days, start, tap))[at]
  spec unfilled = summary.summarize(record, compared.simulate(days, :empty, tap))[at]
  spec as_chosen = bought(days, compared, start, tap, at)
  spec when_new = bought(days, compared, :empty, tap, at)
  claim shown.days_saved == some(as_chosen)
  claim fewer_days(shown, unfilled) == if when_new < as_chosen { some(when_new) } else { none }

  // If a new tank of the smaller size would never spill, the larger catches no extra rain. Then
  // the family is always told that the step buys nothing.
  spec smaller = Tank { capacity: compared.all[at - 1], start: :empty, tap }
  spec larger = Tank { capacity: compared.all[at], start: :empty, tap }
  spec never_spills = every day in 0..days.size { tank.outcome_on(days, smaller, day).spilled == 0 }
  claim if never_spills {
    shown.days_saved == some(0) or fewer_days(shown, unfilled) == some(0)
  }

  tank.a_larger_tank_is_never_worse(days, Tank { ..smaller, start }, Tank { ..larger, start })
  if never_spills {
    prove every count in 0..=days.size {
      tank.level_after(days, smaller, count) - smaller.below_tap()
          == tank.level_after(days, larger, count) - larger.below_tap()
        and tank.empty_days_in(days, smaller, count) == tank.empty_days_in(days, larger, count)
    }
  }
}

// A step that's said to pay has a note just if a new tank wouldn't save its extra price.
pub proof fn a_saving_owns_up_to_its_starting_water(
  record: Record,
  days: [Day],
  compared: Sizes,
  start: Start,
  tap: Tap,
  wanted: Int,
  jerrycan_price: Shillings?,
  at: Int,
) {
  require days.size == record.rain.size and 0 <= at < compared.all.size

  spec rows = summary.summarize(record, compared.simulate(days, start, tap))
  spec new_rows = summary.summarize(record, compared.simulate(days, :empty, tap))
  spec shown = payback.costs_of(record, rows, wanted, compared, jerrycan_price)[at]
  spec unfilled = payback.costs_of(record, new_rows, wanted, compared, jerrycan_price)[at]
  claim if shown.step is some(step) and step.payback is :pays(_) {
    unfilled.step is some(when_new)
      and when_new.from == step.from
      and too_small_a_saving(shown, unfilled)
        == if when_new.saved < step.extra_price { some(when_new.saved) } else { none }
  } else {
    too_small_a_saving(shown, unfilled) is none
  }

  // Both tables have the same sizes, so each step is from the same one.
  prove rows.size == compared.all.size and new_rows.size == compared.all.size
  prove every place, capacity in compared.all {
    rows[place].capacity == capacity and new_rows[place].capacity == capacity
  }

  prove rows[..at].last_where(row => compared.prices.has(row.capacity))?.capacity
    == new_rows[..at].last_where(row => compared.prices.has(row.capacity))?.capacity
}

// More tank is never advised without a note, unless a new one would beat both the roof and doing
// nothing.
pub proof fn the_advice_owns_up_to_its_starting_water(
  conditions: [Conditions],
  roof: Roof,
  chosen: Tank,
  larger_area: Area,
  larger_capacity: Capacity,
) {
  spec new = Tank { ..chosen, start: :empty }
  spec shown = advice.compare(conditions, roof, chosen, larger_area, larger_capacity)
  spec unfilled = advice.compare(conditions, roof, new, larger_area, larger_capacity)
  spec with_new_tank = empty_days_with(roof, Tank { ..new, capacity: larger_capacity }, conditions)
  spec would_win = with_new_tank < empty_days_with(roof, new, conditions)
    and with_new_tank < empty_days_with(Roof { ..roof, area: larger_area }, new, conditions)
  claim overturns(shown, unfilled) == (shown.better() == :tank and not would_win)
}
