// Turns rain on a roof, and the people under it, into liters collected and wanted.
import ./holidays { Holiday }
import ./rainfall { Rain, Record }
import ./tank { Day, Liters, Tank }

pub const max_use = 10_000

// Square meters. This leaves room above what can be entered, for trying larger roofs.
pub const max_area = 10_000

pub type Area = Int where 1 <= it <= max_area

pub type Percent = Int where 1 <= it <= 100
pub type DailyUse = Int where 1 <= it <= max_use

// The rest of the rain splashes off, dries up, or is let go to wash the roof.
pub data Roof { area: Area, caught_percent: Percent }

pub data Habits { term_use: DailyUse, holiday_use: DailyUse, holidays: List<Holiday> }

// A day's rain and thirst, before any roof or tank is chosen.
pub data Conditions { rain: Rain, wanted: Liters, is_holiday: Bool = false }

// A millimeter on a square meter is a liter. A part of a liter is dropped, and never rounded up.
pub fn Roof.collect(self, rain: Rain) -> Liters {
  spec exact_times_10_000 = rain * @area * @caught_percent
  claim result * 10_000 <= exact_times_10_000 < (result + 1) * 10_000

  rain * @area * @caught_percent / 10_000
}

pub fn daily_conditions(record: Record, habits: Habits) -> List<Conditions> {
  claim result.size == record.rain.size
  claim every at, day in result {
    day.rain == record.rain[at]
      and day.is_holiday == (any holiday in habits.holidays { holiday.covers(record.date_of(at)) })
      and day.wanted == if day.is_holiday { habits.holiday_use } else { habits.term_use }
  }

  List.filled_by(record.rain.size, at => {
    date = record.date_of(at)
    is_holiday = habits.holidays.any(holiday => holiday.has(date))
    Conditions {
      rain: record.rain[at],
      wanted: if is_holiday { habits.holiday_use } else { habits.term_use },
      is_holiday,
    }
  })
}

pub fn days_under(roof: Roof, conditions: [Conditions]) -> List<Day> {
  claim result.size == conditions.size
  claim every at, day in result {
    day.wanted == conditions[at].wanted
      and day.collected == conditions[at].rain * roof.area * roof.caught_percent / 10_000
  }

  conditions.map(day => Day { collected: roof.collect(day.rain), wanted: day.wanted })
}

// The search for a plan asks this up to a thousand times, so it keeps no history.
pub fn empty_days_with(roof: Roof, chosen: Tank, conditions: [Conditions]) -> Size {
  spec days = days_under(roof, conditions)
  claim result == tank.empty_days_in(days, chosen, days.size)

  below_tap = chosen.below_tap()
  room = chosen.capacity - below_tap
  var drawable = chosen.starting_water() - below_tap, empty_days = 0
  for at, day in conditions {
    invariant drawable + below_tap == tank.level_after(days, chosen, at)

    if day.rain > 0 { drawable = min(drawable + roof.collect(day.rain), room) }
    if drawable < day.wanted { empty_days += 1 }
    drawable = max(drawable - day.wanted, 0)
  }

  empty_days
}

pub proof fn a_larger_roof_is_never_worse(
  conditions: [Conditions],
  chosen: Tank,
  smaller: Roof,
  larger: Roof,
) {
  require smaller.area <= larger.area and smaller.caught_percent == larger.caught_percent
  claim empty_days_with(larger, chosen, conditions) <= empty_days_with(smaller, chosen, conditions)

  more_water_is_never_worse(chosen, days_under(smaller, conditions), days_under(larger, conditions))
}

// A day that's counted as dry for want of a reading can't make a tank look better than it is.
pub proof fn less_rain_is_never_better(
  roof: Roof,
  chosen: Tank,
  recorded: [Conditions],
  real: [Conditions],
) {
  require recorded.size == real.size
  require every at, day in recorded { day.rain <= real[at].rain and day.wanted == real[at].wanted }
  claim empty_days_with(roof, chosen, real) <= empty_days_with(roof, chosen, recorded)

  more_water_is_never_worse(chosen, days_under(roof, recorded), days_under(roof, real))
}

pub proof fn more_water_is_never_worse(chosen: Tank, less: [Day], more: [Day]) {
  require less.size == more.size
  require every at, day in less {
    day.collected <= more[at].collected and day.wanted == more[at].wanted
  }

  claim tank.empty_days_in(more, chosen, more.size) <= tank.empty_days_in(less, chosen, less.size)

  prove every count in 0..=less.size {
    tank.level_after(less, chosen, count) <= tank.level_after(more, chosen, count)
  }
}
