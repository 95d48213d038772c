// The size that a family needs, and the reasons not to trust that figure too far.
import ./drought { Drought }
import ./tank { Capacity, Day, Start, Tank, Tap }

// `drought_size` is the size to buy, to have the drought's storage above the tap. It's also
// `least_size`, unless no tank is that large or the start lets it down.
pub data Verdict {
  drought: Drought,
  drought_size: Int,
  least_size: Capacity?,
  collected: Int,
  wanted: Int,
  needs_first_filling: Bool,  // Rain alone wouldn't have filled the tank before the drought.
  is_cut_off: Bool,           // The record ends before the size named has refilled from its tap.
}

// No tank can make up for a roof that collects less than is used. It can only put off the day.
pub fn Verdict.is_roof_too_small(self) -> Bool { @collected < @wanted }

// The liters of `drought_size` that can't be drawn.
pub fn Verdict.below_tap(self) -> Int { @drought_size - @drought.storage() }

pub fn judge(days: [Day], start: Start, tap: Tap) -> Verdict {
  require days.size > 0
  claim result.least_size == least_sufficient_size(days, start, tap)
  claim result.drought == drought.worst_drought(days)
  claim result.drought_size == tank.size_to_hold(max(result.drought.storage(), 1), tap)
  claim if result.least_size is some(size) { size == result.drought_size }
  claim if result.drought.storage() > 0 { result.below_tap() == result.drought_size * tap / 100 }
  claim result.collected == days.sum(day => day.collected)
  claim result.wanted == days.sum(day => day.wanted)
  claim result.is_roof_too_small() == (days.sum(day => day.collected) < days.sum(day => day.wanted))

  worst = drought.worst_drought(days)
  least_size = least_sufficient_size(days, start, tap)
  Verdict {
    drought: worst,
    drought_size: size_for(worst, tap),
    least_size,
    collected: days.sum(day => day.collected),
    wanted: days.sum(day => day.wanted),
    needs_first_filling: not fills_by_itself(days, worst, tap),
    is_cut_off: least_size is some(capacity)
      and ends_unrefilled(days, Tank { capacity, start, tap }),
  }
}

fn size_for(worst: Drought, tap: Tap) -> Int { tank.size_to_hold(max(worst.storage(), 1), tap) }

// This is none if no size is sufficient, as when a tank starts empty in the dry season.
fn least_sufficient_size(days: [Day], start: Start, tap: Tap) -> Capacity? {
  require days.size > 0

  capacity = try Capacity.of(size_for(drought.worst_drought(days), tap))
  if tank.simulate(days, Tank { capacity, start, tap }).is_sufficient() { capacity } else { none }
}

fn fills_by_itself(days: [Day], worst: Drought, tap: Tap) -> Bool {
  require worst.span.from < days.size
  claim result
    == (Capacity.of(size_for(worst, tap)) is some(capacity)
      and tank.is_brim_full_on(days, Tank { capacity, start: :empty, tap }, worst.span.from))

  capacity = Capacity.of(size_for(worst, tap)) else return false
  run = tank.simulate(days[..=worst.span.from], Tank { capacity, start: :empty, tap })
  first_day = run.outcomes[worst.span.from]
  first_day.level + first_day.used == capacity
}

// Whenever the tank is drained to its tap, rain later brings it back to the brim.
spec fn always_refills(days: [Day], named: Tank) -> Bool {
  every evening in 0..days.size {
    if tank.outcome_on(days, named, evening).level == named.below_tap() {
      any later in evening + 1..days.size { tank.is_brim_full_on(days, named, later) }
    }
  }
}

fn ends_unrefilled(days: [Day], named: Tank) -> Bool {
  claim result == not always_refills(days, named)

  outcomes = tank.simulate(days, named).outcomes

  // What's left and what was drawn are what the tank held after the day's rain.
  prove every at, day in outcomes {
    (day.level + day.used == named.capacity) == tank.is_brim_full_on(days, named, at)
  }

  drained = outcomes.find_last_where(day => day.level == named.below_tap()) else return false
  not outcomes[drained + 1..].any(day => day.level + day.used == named.capacity)
}

// Every tank of the size that's named or larger never fails, and every other tank does.
pub proof fn the_size_is_exact(days: [Day], offered: Tank) {
  require days.size > 0
  claim tank.simulate(days, offered).is_sufficient()
    == (judge(days, offered.start, offered.tap).least_size is some(least)
      and offered.capacity >= least)

  if Capacity.of(size_for(drought.worst_drought(days), offered.tap)) is some(capacity)
      and capacity <= offered.capacity {
    exact = Tank { ..offered, capacity }
    tank.a_larger_tank_is_never_worse(days, exact, offered)
    if tank.simulate(days, offered).is_sufficient() {
      drought.more_room_is_never_needed(days, exact, offered)
    }
  } else {
    drought.less_room_always_fails(days, offered)
  }
}

// The sum that the page shows for the drought is the sum of its days, and no stretch has a larger.
pub proof fn no_stretch_beats_the_drought_shown(
  days: [Day],
  start: Start,
  tap: Tap,
  from: Int,
  to: Int,
) {
  require 0 <= from < to <= days.size

  spec shown = judge(days, start, tap).drought
  claim shown.span.from < shown.span.to <= days.size
  claim shown.storage() == drought.storage_for(days, shown.span.from, shown.span.to)
  claim drought.storage_for(days, from, to) <= shown.storage()

  // The drought that's shown is `worst_drought`'s.
  drought.no_stretch_demands_more(days, from, to)
}

// The drought really sets the size: the tank that's named goes from brim full to its tap in it.
pub proof fn the_drought_drains_the_size_named(days: [Day], named: Tank) {
  require days.size > 0 and days.all(day => day.wanted > 0)
  require judge(days, named.start, named.tap).least_size == some(named.capacity)

  spec stretch = judge(days, named.start, named.tap).drought.span
  claim tank.is_brim_full_on(days, named, stretch.from)
  claim tank.level_after(days, named, stretch.to) == named.below_tap()

  drought.a_stretch_takes_its_storage(days, named, stretch.from, stretch.to)
}

// The warning about the first filling is given just when the size named, if it started empty,
// would fail in the drought or after it. So it's never given for tanks that do start empty.
pub proof fn the_first_filling_is_warned_of(days: [Day], start: Start, tap: Tap, size: Capacity) {
  require days.size > 0 and days.all(day => day.wanted > 0)

  spec found = judge(days, start, tap)
  spec from_empty = Tank { capacity: size, start: :empty, tap }

  require found.least_size == some(size)

  claim found.needs_first_filling
    == not tank.is_brim_full_on(days, from_empty, found.drought.span.from)
  claim found.needs_first_filling == any at in found.drought.span.from..days.size {
    tank.outcome_on(days, from_empty, at).short > 0
  }

  claim if start == :empty { not found.needs_first_filling }

  stretch = found.drought.span
  if not found.needs_first_filling {
    drought.a_full_tank_of_that_size_lasts(days, Tank { capacity: size, start: :full, tap })
    tank.a_filled_tank_forgets_its_start(days, size, tap, stretch.from)
  } else if every at in stretch.from..stretch.to {
    tank.outcome_on(days, from_empty, at).short == 0
  } {
    drought.a_stretch_takes_its_storage(days, from_empty, stretch.from, stretch.to)
  }
}

// A size goes without the warning just when the record sees its tank recover.
pub proof fn an_unfinished_drought_is_warned_of(days: [Day], named: Tank) {
  require days.size > 0 and days.all(day => day.wanted > 0)

  spec found = judge(days, named.start, named.tap)

  require found.least_size == some(named.capacity)

  claim found.is_cut_off == not always_refills(days, named)
  claim if found.drought.span.has(days.size - 1) { found.is_cut_off } by {
    the_drought_drains_the_size_named(days, named)
  }
}

// Under a roof that's too small, a tank only lasts by ending with less than it started with.
pub proof fn a_small_roof_drains_any_tank(days: [Day], offered: Tank) {
  require days.size > 0 and judge(days, offered.start, offered.tap).is_roof_too_small()
  require tank.simulate(days, offered).is_sufficient()
  claim tank.level_after(days, offered, days.size) < offered.starting_water()
  claim offered.start == :full

  prove every count in 0..=days.size {
    tank.level_after(days, offered, count) + days[..count].sum(day => day.wanted)
      <= offered.starting_water() + days[..count].sum(day => day.collected)
  }
}

// If no size is named for a drought that a tank could hold, the empty start is to blame.
pub proof fn a_full_start_has_a_size(days: [Day], tap: Tap) {
  require days.size > 0

  spec found = judge(days, :full, tap)
  claim (found.least_size is none) == (found.drought_size > tank.max_capacity)

  if Capacity.of(found.drought_size) is some(capacity) {
    drought.a_full_tank_of_that_size_lasts(days, Tank { capacity, start: :full, tap })
  }
}
