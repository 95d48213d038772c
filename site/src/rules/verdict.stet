// The size that a family needs, and the reasons not to trust that figure too far.
import ./drought { Drought }
import ./tank { Capacity, Day, Start, Tank }

pub data Verdict {
  drought: Drought,
  least_size: Capacity?,
  collected: Int,
  wanted: Int,
  needs_first_filling: Bool,  // Rain alone wouldn't have filled the tank before the drought.
  is_cut_off: Bool,           // The record ends before the drought does.
}

// No tank can make up for a roof that collects less than is used. It can only put off the day.
pub fn Verdict.is_roof_too_small(self) -> Bool { @collected < @wanted }

pub fn judge(days: [Day], start: Start) -> Verdict {
  require days.size > 0
  claim result.least_size == least_sufficient_size(days, start)

  worst = drought.worst_drought(days)
  Verdict {
    drought: worst,
    least_size: least_sufficient_size(days, start),
    collected: days.sum(day => day.collected),
    wanted: days.sum(day => day.wanted),
    needs_first_filling: not fills_by_itself(days, worst),
    is_cut_off: worst.span.to == days.size,
  }
}

// This is none if no size is sufficient, as when a tank starts empty in the dry season.
fn least_sufficient_size(days: [Day], start: Start) -> Capacity? {
  require days.size > 0

  capacity = try Capacity.of(max(drought.worst_drought(days).storage(), 1))
  if tank.simulate(days, Tank { capacity, start }).is_sufficient() { capacity } else { none }
}

fn fills_by_itself(days: [Day], worst: Drought) -> Bool {
  capacity = Capacity.of(worst.storage()) else return false
  run = tank.simulate(days[..=worst.span.from], Tank { capacity, start: :empty })
  first_day = run.outcomes[worst.span.from]
  first_day.level + first_day.used == capacity
}

// Every tank of the size that's named or larger never fails, and every other tank does.
pub proof fn the_size_is_exact(days: [Day], offered: Tank) {
  require days.size > 0
  claim tank.simulate(days, offered).is_sufficient()
    == (judge(days, offered.start).least_size is some(least) and offered.capacity >= least)

  if Capacity.of(max(drought.worst_drought(days).storage(), 1)) is some(capacity)
      and capacity <= offered.capacity {
    exact = Tank { capacity, start: offered.start }
    tank.a_larger_tank_is_never_worse(days, exact, offered)
    if tank.simulate(days, offered).is_sufficient() {
      drought.more_room_is_never_needed(days, exact, offered)
    }
  } else {
    drought.less_room_always_fails(days, offered)
  }
}
