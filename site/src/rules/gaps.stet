// The days with no reading, and how much of the answer rests on them.
import ./daily_water { Habits, Roof }
import ./rainfall { Record }
import ./span { Span }
import ./tank { Capacity, Day, Tank }
import ./verdict

// Whether each day of the record is in a gap.
fn marks(record: Record) -> List<Bool> {
  claim result.size == record.rain.size
  claim every at, is_marked in result { is_marked == record.is_in_gap(at) }

  var found = List.filled(record.rain.size, false)
  for gap in record.gaps {
    for at in gap.from..gap.to { found[at] = true }
  }

  found
}

pub fn missing_days_in(record: Record, span: Span) -> Size {
  require span.to <= record.rain.size
  claim result == range_list(span.from, span.to).count(at => record.is_in_gap(at))

  marks(record)[span.from..span.to].count(is_marked => is_marked)
}

// Of two that are as long, the earlier comes first.
pub fn longest_first(record: Record) -> List<Span> {
  claim is_permutation(result, record.gaps)
  claim every i in 1..result.size {
    (above, below) = (result[i - 1], result[i])
    above.length() > below.length()
      or (above.length() == below.length() and above.from <= below.from)
  }

  record.gaps.sorted_by(gap => (-gap.length(), gap.from))
}

// The same days, but each one with no reading brings enough to fill any tank.
fn with_gaps_flooded(record: Record, days: [Day]) -> List<Day> {
  require days.size == record.rain.size
  claim result.size == days.size
  claim every at, day in result {
    day.wanted == days[at].wanted
      and day.collected == if record.is_in_gap(at) { tank.max_liters } else { days[at].collected }
  }

  is_missing = marks(record)
  List.filled_by(days.size, at => {
    if is_missing[at] { Day { ..days[at], collected: tank.max_liters } } else { days[at] }
  })
}

// As much of the size named as the readings show a need for. It's none if they show all of it.
pub fn smaller_size(record: Record, days: [Day], named: Tank) -> Capacity? {
  require days.size == record.rain.size
  claim if result is some(size) { size < named.capacity }

  if record.gaps.is_empty() { return none }
  size = try verdict.judge(with_gaps_flooded(record, days), named.start, named.tap).least_size
  if size < named.capacity { size } else { none }
}

// If each day with no reading filled the tank to the brim, then just those tanks would last that
// are as large as the smaller figure, or as the size named where there's no such figure.
pub proof fn the_smaller_size_is_exact(record: Record, days: [Day], named: Tank, offered: Tank) {
  require days.size == record.rain.size
    and offered.start == named.start
    and offered.tap == named.tap
  require verdict.judge(days, named.start, named.tap).least_size == some(named.capacity)

  spec flooded = with_gaps_flooded(record, days)
  claim every at in 0..days.size {
    if record.is_in_gap(at) {
      tank.is_brim_full_on(flooded, offered, at)
    } else {
      flooded[at] == days[at]
    }
  }

  claim tank.simulate(flooded, offered).is_sufficient()
    == (offered.capacity >= (smaller_size(record, days, named) else named.capacity))

  more_water_needs_no_more_room(days, flooded, named)
  verdict.the_size_is_exact(flooded, offered)
  if record.gaps.is_empty() { prove flooded == days }
}

// Whatever really fell on the days with no reading, the size that it takes is between the two.
pub proof fn the_real_need_is_between(
  record: Record,
  real: Record,
  roof: Roof,
  habits: Habits,
  named: Tank,
) {
  require real.first_date == record.first_date and real.rain.size == record.rain.size
  require every at, rain in real.rain { record.is_in_gap(at) or rain == record.rain[at] }

  spec days = daily_water.days_under(roof, daily_water.daily_conditions(record, habits))
  spec real_days = daily_water.days_under(roof, daily_water.daily_conditions(real, habits))

  require verdict.judge(days, named.start, named.tap).least_size == some(named.capacity)

  claim verdict.judge(real_days, named.start, named.tap).least_size is some(needed)
    and (smaller_size(record, days, named) else named.capacity) <= needed <= named.capacity

  prove every at, rain in record.rain {
    if record.is_in_gap(at) { rain == 0 }
  }

  prove every at, day in real_days {
    day.wanted == days[at].wanted
      and if record.is_in_gap(at) {
        days[at].collected == 0
      } else {
        day.collected == days[at].collected
      }
  }

  more_water_needs_no_more_room(days, real_days, named)
  if verdict.judge(real_days, named.start, named.tap).least_size is some(capacity) {
    needed = Tank { ..named, capacity }
    verdict.the_size_is_exact(real_days, needed)
    daily_water.more_water_is_never_worse(needed, real_days, with_gaps_flooded(record, days))
    the_smaller_size_is_exact(record, days, named, needed)
  }
}

proof fn more_water_needs_no_more_room(less: [Day], more: [Day], named: Tank) {
  require less.size == more.size and less.size > 0
  require every at, day in less {
    day.collected <= more[at].collected and day.wanted == more[at].wanted
  }

  require verdict.judge(less, named.start, named.tap).least_size == some(named.capacity)
  claim verdict.judge(more, named.start, named.tap).least_size is some(size)
    and size <= named.capacity

  verdict.the_size_is_exact(less, named)
  daily_water.more_water_is_never_worse(named, less, more)
}
