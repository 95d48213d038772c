// One tank, a day at a time. Everything is counted in whole liters, so nothing is lost to rounding.

pub const max_capacity = 1_000_000

// This is far above a record day's rain on the largest roof that the page accepts.
pub const max_liters = 100_000_000

pub type Liters = Int where 0 <= it <= max_liters

pub type Capacity = Int where 1 <= it <= max_capacity

pub type Start = full | empty

pub const max_tap = 25

// The percent of a tank's size that lies below its tap.
pub type Tap = Int where 0 <= it <= max_tap

pub data Tank { capacity: Capacity, start: Start, tap: Tap }

// What a day brings, whichever tank is there.
pub data Day { collected: Liters, wanted: Liters }

// What became of a day's water. `short` is what the family wanted and didn't get, and `level` is
// what's left in the evening.
pub data Outcome { collected: Liters, used: Liters, spilled: Liters, short: Liters, level: Liters }

// The liters that can't be drawn.
pub fn Tank.below_tap(self) -> Liters {
  claim result * 100 <= @capacity * @tap < (result + 1) * 100
  claim result < @capacity

  @capacity * @tap / 100
}

// The most that the tank can hold for the family.
pub spec fn Tank.above_tap(self) -> Int { @capacity - @below_tap() }

// The least size that has `liters` above its tap. It may be larger than any tank.
pub fn size_to_hold(liters: Int, tap: Tap) -> Int {
  require liters >= 1
  claim result - result * tap / 100 == liters
  claim every size in 0..result { size - size * tap / 100 < liters }

  (liters - 1) * 100 / (100 - tap) + 1
}

// An empty tank has water up to its tap. If it began dry, a larger tank would wait longer for its
// first drop, and could have more empty days than a smaller one.
pub fn Tank.starting_water(self) -> Liters {
  claim (@start == :full and result == @capacity) or (@start == :empty and result == @below_tap())

  if @start == :full { @capacity } else { @below_tap() }
}

// A tank that's drawn down to its tap by a family who needed no more hasn't failed them.
pub fn Outcome.is_empty_day(self) -> Bool { @short > 0 }

// The rain comes first, and whatever doesn't fit spills before the family draws any. Of the two
// possible orders, that's the one that never flatters a tank.
pub fn pass_day(level: Liters, tank: Tank, day: Day) -> Outcome {
  require level >= tank.below_tap()
  claim level + day.collected == result.used + result.spilled + result.level
  claim result.collected == day.collected and result.used + result.short == day.wanted
  claim result.level + result.used <= tank.capacity and result.level >= tank.below_tap()

  // Water spills only from a full tank, and the family goes short only with an empty one.
  claim result.spilled == 0 or result.level + result.used == tank.capacity
  claim result.short == 0 or result.level == tank.below_tap()

  held = min(level + day.collected, tank.capacity)
  used = min(held - tank.below_tap(), day.wanted)

  Outcome {
    collected: day.collected,
    used,
    spilled: level + day.collected - held,
    short: day.wanted - used,
    level: held - used,
  }
}

// What the tank holds once the first `count` days have passed.
pub spec fn level_after(days: [Day], tank: Tank, count: Int) -> Liters {
  require 0 <= count <= days.size
  claim tank.below_tap() <= result <= tank.capacity
  decreases count

  if count == 0 { return tank.starting_water() }
  pass_day(level_after(days, tank, count - 1), tank, days[count - 1]).level
}

pub spec fn outcome_on(days: [Day], tank: Tank, at: Int) -> Outcome {
  require 0 <= at < days.size

  pass_day(level_after(days, tank, at), tank, days[at])
}

// Whether the day's rain brings the water to the brim, before the family draws any.
pub spec fn is_brim_full_on(days: [Day], tank: Tank, at: Int) -> Bool {
  require 0 <= at < days.size

  level_after(days, tank, at) + days[at].collected >= tank.capacity
}

pub spec fn empty_days_in(days: [Day], tank: Tank, count: Int) -> Int {
  require 0 <= count <= days.size
  claim 0 <= result <= count
  claim (result == 0) == every at in 0..count { outcome_on(days, tank, at).short == 0 }
  decreases count

  if count == 0 { return 0 }
  empty_days_in(days, tank, count - 1)
    + if outcome_on(days, tank, count - 1).short > 0 { 1 } else { 0 }
}

// A tank's whole history.
pub type Run {
  pub readonly tank: Tank,
  pub readonly outcomes: List<Outcome>,
  pub readonly empty_days: Size,
}
  // Each day's water is accounted for.
  claim every at, day in @outcomes {
    opening = if at == 0 { @tank.starting_water() } else { @outcomes[at - 1].level }
    opening + day.collected == day.used + day.spilled + day.level
  }
  // The family never draws water from below the tap.
  claim every day in @outcomes { day.level >= @tank.below_tap() }
  claim @empty_days == @outcomes.count(day => day.short > 0)

pub fn simulate(days: [Day], tank: Tank) -> Run {
  claim result.tank == tank and result.outcomes.size == days.size
  claim every at in 0..days.size { result.outcomes[at] == outcome_on(days, tank, at) }
  claim result.empty_days == empty_days_in(days, tank, days.size)

  var outcomes = List<Outcome>(), level = tank.starting_water(), empty_days = 0
  for at, day in days {
    invariant level == level_after(days, tank, at) and outcomes.size == at

    outcome = pass_day(level, tank, day)
    if outcome.is_empty_day() { empty_days += 1 }
    level = outcome.level
    outcomes.push(outcome)
  }

  Run { tank, outcomes, empty_days }
}

// The page calls a size sufficient only where this says so.
pub fn Run.is_sufficient(self) -> Bool {
  claim result == every day in @outcomes { day.short == 0 }

  @empty_days == 0
}

// A larger tank is never empty on a day when a smaller one isn't, so it has no more empty days.
pub proof fn a_larger_tank_is_never_worse(days: [Day], smaller: Tank, larger: Tank) {
  require smaller.capacity <= larger.capacity and smaller.start == larger.start
  require smaller.tap == larger.tap
  claim simulate(days, larger).empty_days <= simulate(days, smaller).empty_days
  claim every at in 0..days.size {
    simulate(days, larger).outcomes[at].short <= simulate(days, smaller).outcomes[at].short
  }

  // The larger tank has at least as much above its tap every evening, and the rest follows.
  prove every count in 0..=days.size {
    level_after(days, smaller, count) - smaller.below_tap()
      <= level_after(days, larger, count) - larger.below_tap()
  }
}

// Up to any day, the family has had no more than the rain and what began above the tap.
pub proof fn nothing_is_drawn_from_below_the_tap(days: [Day], tank: Tank, count: Int) {
  require 0 <= count <= days.size

  spec so_far = simulate(days, tank).outcomes[..count]
  spec at_first = if tank.start == :full {
    tank.capacity - tank.capacity * tank.tap / 100
  } else {
    0
  }

  claim so_far.sum(day => day.used + day.spilled) <= at_first + so_far.sum(day => day.collected)

  prove every end in 0..=count {
    level_after(days, tank, end) + so_far[..end].sum(day => day.used + day.spilled)
      == tank.starting_water() + so_far[..end].sum(day => day.collected)
  }
}

// Leaving more below the tap never makes a tank look better.
pub proof fn a_higher_tap_is_never_better(days: [Day], lower: Tank, higher: Tank) {
  require lower.capacity == higher.capacity and lower.start == higher.start
  require lower.tap <= higher.tap
  claim simulate(days, lower).empty_days <= simulate(days, higher).empty_days

  prove every count in 0..=days.size {
    level_after(days, higher, count) - higher.below_tap()
      <= level_after(days, lower, count) - lower.below_tap()
  }
}

// Once rain has filled a tank, it no longer matters how it started.
pub proof fn a_filled_tank_forgets_its_start(days: [Day], capacity: Capacity, tap: Tap, from: Int) {
  spec from_empty = Tank { capacity, start: :empty, tap }
  spec full = Tank { capacity, start: :full, tap }

  require 0 <= from < days.size and is_brim_full_on(days, from_empty, from)

  claim every at in from..days.size {
    outcome_on(days, from_empty, at).short == outcome_on(days, full, at).short
  }

  prove every count in 0..=days.size {
    level_after(days, from_empty, count) <= level_after(days, full, count)
  }

  prove every count in from + 1..=days.size {
    level_after(days, from_empty, count) == level_after(days, full, count)
  }
}
