// What the agent enters about the household, which is kept in the browser.
import json { Json }
import storage
import ./rules/holidays { Holiday }
import ./rules/household { DailyUse, Habits, Percent, Roof }
import ./rules/tank { Start }

pub const max_roof = 2000

pub type RoofArea = Int where 1 <= it <= max_roof

// The defaults are a family of five, under iron sheets.
data Home {
  roof_area: RoofArea = 80,
  caught_percent: Percent = 85,
  term_use: DailyUse = 80,
  holiday_use: DailyUse = 120,
  holidays: List<Holiday> = holidays.kenyan,
  start: Start = :full,
}

Home is Json

live home = storage.slot("home", Home {})

pub live roof_area = @home.value.roof_area
pub live roof = Roof { area: @roof_area, caught_percent: @home.value.caught_percent }
pub live start = @home.value.start

pub live habits = Habits {
  term_use: @home.value.term_use,
  holiday_use: @home.value.holiday_use,
  holidays: @home.value.holidays,
}

pub fn set_roof_area(area: RoofArea) { @home.change(it => it.roof_area = area) }
pub fn set_caught_percent(percent: Percent) { @home.change(it => it.caught_percent = percent) }
pub fn set_term_use(liters: DailyUse) { @home.change(it => it.term_use = liters) }
pub fn set_holiday_use(liters: DailyUse) { @home.change(it => it.holiday_use = liters) }
pub fn set_start(choice: Start) { @home.change(it => it.start = choice) }
