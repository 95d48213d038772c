// A larger tank that starts full is given more water, which a new one isn't. So a figure is paired
// with the same figure from an empty start, and the page has a note where that tells another story.
import fields
import ./advice { Comparison }
import ./daily_water { Area, Conditions, Roof, empty_days_with }
import ./money { Shillings }
import ./payback { Costs }
import ./rainfall { Record }
import ./sizes { Sizes }
import ./summary { Summary }
import ./tank { Capacity, Day, Start, Tank, Tap }

// `from_empty` is none where it would add nothing: if the tanks start empty anyway, or if one of
// the rules below finds that no note is due.
pub data Paired<T> { shown: T, from_empty: T? }

pub Paired<T: fields.Fields> is fields.Fields

pub fn pair<T>(start: Start, figure_for: fn(Start) -> T) -> Paired<T> {
  Paired {
    shown: figure_for(start),
    from_empty: if start == :full { some(figure_for(:empty)) } else { none },
  }
}

// Works out a further figure, in the same way for both starts.
pub fn Paired.map<T, Further>(self, work_out: fn(T) -> Further) -> Paired<Further> {
  Paired {
    shown: work_out(@shown),
    from_empty: if @from_empty is some(figure) { some(work_out(figure)) } else { none },
  }
}

// One row of two tables that have the same sizes, in the same order.
fn row_of<T: Copy>(tables: Paired<List<T>>, at: Int) -> Paired<T> {
  Paired {
    shown: tables.shown[at],
    from_empty: if tables.from_empty is some(rows) { some(rows[at]) } else { none },
  }
}

fn noted_if<T: Copy>(figures: Paired<T>, is_due: fn(T, T) -> Bool) -> Paired<T> {
  if figures.from_empty is some(from_empty) and is_due(figures.shown, from_empty) { return figures }
  Paired { shown: figures.shown, from_empty: none }
}

// A step has a note if it would buy fewer days.
pub fn with_notes_on_days(tables: Paired<List<Summary>>) -> List<Paired<Summary>> {
  require if tables.from_empty is some(rows) { rows.size == tables.shown.size }

  List.filled_by(tables.shown.size, at => noted_if(row_of(tables, at), buys_fewer_days))
}

fn buys_fewer_days(shown: Summary, from_empty: Summary) -> Bool {
  shown.days_saved is some(days) and from_empty.days_saved is some(fewer) and fewer < days
}

// A step has a note if it's shown to pay for itself, and wouldn't.
pub fn with_notes_on_savings(tables: Paired<List<Costs>>) -> List<Paired<Costs>> {
  require if tables.from_empty is some(rows) { rows.size == tables.shown.size }

  List.filled_by(tables.shown.size, at => noted_if(row_of(tables, at), no_longer_pays))
}

fn no_longer_pays(shown: Costs, from_empty: Costs) -> Bool {
  shown.step?.payback is some(:pays(_)) and from_empty.step?.payback is some(:does_not_pay)
}

// The advice has a note if more tank is shown to help more, and wouldn't.
pub fn with_note_on_advice(compared: Paired<Comparison>) -> Paired<Comparison> {
  noted_if(
    compared,
    (shown, from_empty) => shown.better() == :tank and from_empty.better() != :tank,
  )
}

// A sufficient tank that starts full always has a note, with the empty days that it would have.
pub fn note_on_sufficient(conditions: [Conditions], roof: Roof, offered: Tank) -> Size? {
  claim result
    == if offered.start == :full and empty_days_with(roof, offered, conditions) == 0 {
      some(empty_days_with(roof, Tank { ..offered, start: :empty }, conditions))
    } else {
      none
    }

  counts =
    pair(offered.start, start => empty_days_with(roof, Tank { ..offered, start }, conditions))
  noted_if(counts, (shown, _) => shown == 0).from_empty
}

// What `pair` gives, if these are the figures for the two starts.
spec fn paired<T: Copy>(start: Start, shown: T, from_empty: T) -> Paired<T> {
  Paired { shown, from_empty: if start == :full { some(from_empty) } else { none } }
}

// The empty days that the step up to the size in place `at` saves.
spec fn bought(days: [Day], compared: Sizes, start: Start, tap: Tap, at: Int) -> Int {
  require 1 <= at < compared.all.size

  tank.empty_days_in(days, Tank { capacity: compared.all[at - 1], start, tap }, days.size)
    - tank.empty_days_in(days, Tank { capacity: compared.all[at], start, tap }, days.size)
}

pub proof fn a_step_owns_up_to_its_starting_water(
  record: Record,
  days: [Day],
  compared: Sizes,
  start: Start,
  tap: Tap,
  at: Int,
) {
  require days.size == record.rain.size and 1 <= at < compared.all.size

  spec rows = summary.summarize(record, compared.simulate(days, start, tap))
  spec new_rows = summary.summarize(record, compared.simulate(days, :empty, tap))
  spec row = with_notes_on_days(paired(start, rows, new_rows))[at]
  spec as_chosen = bought(days, compared, start, tap, at)
  spec when_new = bought(days, compared, :empty, tap, at)
  claim row.shown == rows[at]
  claim row.shown.days_saved == some(as_chosen)
  claim row.from_empty?.days_saved == if when_new < as_chosen { some(when_new) } else { none }

  // If a new tank of the smaller size would never spill, the larger catches no extra rain. Then
  // the family is always told that the step buys nothing.
  spec smaller = Tank { capacity: compared.all[at - 1], start: :empty, tap }
  spec larger = Tank { capacity: compared.all[at], start: :empty, tap }
  spec never_spills = every day in 0..days.size { tank.outcome_on(days, smaller, day).spilled == 0 }
  claim if never_spills {
    row.shown.days_saved == some(0) or row.from_empty?.days_saved == some(0)
  }

  tank.a_larger_tank_is_never_worse(days, Tank { ..smaller, start }, Tank { ..larger, start })
  if never_spills {
    prove every count in 0..=days.size {
      tank.level_after(days, smaller, count) - smaller.below_tap()
          == tank.level_after(days, larger, count) - larger.below_tap()
        and tank.empty_days_in(days, smaller, count) == tank.empty_days_in(days, larger, count)
    }
  }
}

// A step that's said to pay has a note just if a new tank wouldn't save its extra price.
pub proof fn a_saving_owns_up_to_its_starting_water(
  record: Record,
  days: [Day],
  compared: Sizes,
  start: Start,
  tap: Tap,
  wanted: Int,
  jerrycan_price: Shillings?,
  at: Int,
) {
  require days.size == record.rain.size and 0 <= at < compared.all.size

  spec rows = summary.summarize(record, compared.simulate(days, start, tap))
  spec new_rows = summary.summarize(record, compared.simulate(days, :empty, tap))
  spec costs = payback.costs_of(record, rows, wanted, compared, jerrycan_price)
  spec new_costs = payback.costs_of(record, new_rows, wanted, compared, jerrycan_price)
  spec shown = costs[at]
  spec from_empty = new_costs[at]
  spec row = with_notes_on_savings(paired(start, costs, new_costs))[at]
  claim row.shown == shown
  claim if shown.step is some(step) and step.payback is :pays(_) {
    from_empty.step is some(when_new)
      and when_new.from == step.from
      and row.from_empty == if when_new.saved < step.extra_price { some(from_empty) } else { none }
  } else {
    row.from_empty is none
  }

  // Both tables have the same sizes, so each step is from the same one.
  prove rows.size == compared.all.size and new_rows.size == compared.all.size
  prove every place, capacity in compared.all {
    rows[place].capacity == capacity and new_rows[place].capacity == capacity
  }

  prove rows[..at].last_where(below => compared.prices.has(below.capacity))?.capacity
    == new_rows[..at].last_where(below => compared.prices.has(below.capacity))?.capacity
}

// More tank is never advised without a note, unless a new one would beat both the roof and doing
// nothing.
pub proof fn the_advice_owns_up_to_its_starting_water(
  conditions: [Conditions],
  roof: Roof,
  chosen: Tank,
  larger_area: Area,
  larger_capacity: Capacity,
) {
  spec new = Tank { ..chosen, start: :empty }
  spec shown = advice.compare(conditions, roof, chosen, larger_area, larger_capacity)
  spec from_empty = advice.compare(conditions, roof, new, larger_area, larger_capacity)
  spec noted = with_note_on_advice(pair(chosen.start, start => {
    advice.compare(conditions, roof, Tank { ..chosen, start }, larger_area, larger_capacity)
  }))

  spec with_new_tank = empty_days_with(roof, Tank { ..new, capacity: larger_capacity }, conditions)
  spec would_win = with_new_tank < empty_days_with(roof, new, conditions)
    and with_new_tank < empty_days_with(Roof { ..roof, area: larger_area }, new, conditions)
  claim noted.shown == shown
  claim noted.from_empty
    == if shown.better() == :tank and not would_win { some(from_empty) } else { none }
}
