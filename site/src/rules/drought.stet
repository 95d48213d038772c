// The stretch of days that demands the most storage, which is what sets the size of tank needed.
// Engineers know the method as the sequent peak.
import ./span { Span }
import ./tank { Day, Tank }

// The tank is brim full on the stretch's first day, and lowest on its last. `collected` leaves out
// that first day's rain, which only tops the tank up.
pub data Drought { span: Span, wanted: Int, collected: Int }

pub fn Drought.storage(self) -> Int { @wanted - @collected }

// The water that has to be in store on day `from`, for the family to get through to day `to`.
pub spec fn storage_for(days: [Day], from: Int, to: Int) -> Int {
  require 0 <= from < to <= days.size

  days[from..to].sum(day => day.wanted) - days[from + 1..to].sum(day => day.collected)
}

// How far below its brim a bottomless tank would be, once `count` days have passed.
spec fn depth_after(days: [Day], count: Int) -> Int {
  require 0 <= count <= days.size
  claim result >= 0
  decreases count

  if count == 0 { return 0 }
  max(depth_after(days, count - 1) - days[count - 1].collected, 0) + days[count - 1].wanted
}

// Of two stretches that demand the same, this gives the earlier.
pub fn worst_drought(days: [Day]) -> Drought {
  require days.size > 0
  spec from = result.span.from
  spec to = result.span.to
  claim from < to <= days.size
  claim result.wanted == days[from..to].sum(day => day.wanted)
  claim result.collected == days[from + 1..to].sum(day => day.collected)
  claim result.storage() == storage_for(days, from, to)
  claim result.storage() == depth_after(days, to)
  claim every count in 0..=days.size { depth_after(days, count) <= result.storage() }
  claim every count in 1..to { depth_after(days, count) < result.storage() }

  // The rain has made up for all earlier use on the first day, and never does so after that.
  claim days[from].collected >= depth_after(days, from)
  claim every at in from + 1..to { days[at].collected < storage_for(days, from, at) }

  var current = beginning_on(0, days[0])
  var worst = current
  for at in 1..days.size {
    // `current` runs from when the tank was last full, and no day so far was deeper than `worst`.
    invariant current.span.to == at and describes(current, days)
    invariant every count in 0..=at { depth_after(days, count) <= worst.storage() }

    day = days[at]
    if day.collected >= current.storage() {
      current = beginning_on(at, day)
    } else {
      current = Drought {
        span: Span { from: current.span.from, to: at + 1 },
        wanted: current.wanted + day.wanted,
        collected: current.collected + day.collected,
      }
    }

    if current.storage() > worst.storage() { worst = current }
  }

  worst
}

fn beginning_on(at: Size, day: Day) -> Drought {
  Drought { span: Span { from: at, to: at + 1 }, wanted: day.wanted, collected: 0 }
}

spec fn describes(drought: Drought, days: [Day]) -> Bool {
  (from, to) = (drought.span.from, drought.span.to)
  from < to <= days.size
    and drought.wanted == days[from..to].sum(day => day.wanted)
    and drought.collected == days[from + 1..to].sum(day => day.collected)
    and drought.storage() == depth_after(days, to)
}

pub proof fn no_stretch_demands_more(days: [Day], from: Int, to: Int) {
  require 0 <= from < to <= days.size
  claim storage_for(days, from, to) <= worst_drought(days).storage()

  prove every end in from + 1..=to { storage_for(days, from, end) <= depth_after(days, end) }
}

// A tank that starts full never fails if it has the drought's storage above its tap.
pub proof fn a_full_tank_of_that_size_lasts(days: [Day], full: Tank) {
  require days.size > 0 and full.start == :full
  require full.above_tap() >= worst_drought(days).storage()
  claim tank.simulate(days, full).is_sufficient()

  prove every count in 0..=days.size {
    tank.level_after(days, full, count) == full.capacity - depth_after(days, count)
  }
}

// With a liter less than that it fails, however it starts.
pub proof fn less_room_always_fails(days: [Day], small: Tank) {
  require days.size > 0 and small.above_tap() < worst_drought(days).storage()
  claim not tank.simulate(days, small).is_sufficient()

  if tank.simulate(days, small).is_sufficient() {
    prove every count in 0..=days.size {
      tank.level_after(days, small, count) <= small.capacity - depth_after(days, count)
    }
  }
}

// If a tank with the drought's storage fails, it's for lack of water, and a larger one fails too.
pub proof fn more_room_is_never_needed(days: [Day], exact: Tank, larger: Tank) {
  require days.size > 0 and exact.start == larger.start
  require worst_drought(days).storage() <= exact.above_tap() <= larger.above_tap()
  require tank.simulate(days, larger).is_sufficient()
  claim tank.simulate(days, exact).is_sufficient()

  prove every count in 0..=days.size {
    tank.level_after(days, exact, count) - exact.below_tap() == min(
      tank.level_after(days, larger, count) - larger.below_tap(),
      exact.above_tap() - depth_after(days, count),
    )
  }

  prove every at in 0..days.size { tank.outcome_on(days, exact, at).short == 0 } by {
    prove depth_after(days, at + 1) <= exact.above_tap()
  }
}

// A tank that gets through a stretch has given up at least the storage that the stretch demands.
pub proof fn a_stretch_takes_its_storage(days: [Day], chosen: Tank, from: Int, to: Int) {
  require 0 <= from < to <= days.size
  require every at in from..to { tank.outcome_on(days, chosen, at).short == 0 }

  spec held = min(tank.level_after(days, chosen, from) + days[from].collected, chosen.capacity)
  claim tank.level_after(days, chosen, to) <= held - storage_for(days, from, to)

  if to > from + 1 { a_stretch_takes_its_storage(days, chosen, from, to - 1) }
}
