// What the agent enters about the household, which is kept in the browser.
import json { Json }
import storage
import widgets/toasts
import ./rules/daily_water { DailyUse, Habits, Percent, Roof }
import ./rules/holidays { DayOfYear, Holiday }
import ./rules/money { Shillings }
import ./rules/sizes { Sizes }
import ./rules/tank { Capacity, Start, Tap }

pub const max_roof = 2000

pub type RoofArea = Int where 1 <= it <= max_roof
pub type SpareRoof = Int where 0 <= it <= max_roof

// The defaults are a family of five, under iron sheets.
data Household {
  roof_area: RoofArea = 80,
  spare_roof: SpareRoof = 20,
  caught_percent: Percent = 85,
  term_use: DailyUse = 80,
  holiday_use: DailyUse = 120,
  holidays: List<Holiday> = holidays.kenyan,
  start: Start = :full,
  tap: Tap = 0,
  sizes: Sizes = Sizes(),
  roof_price: Shillings? = none,
  jerrycan_price: Shillings? = none,
  budget: Shillings? = none,
}

Household is Json

// The next family is offered the same tanks at the same prices, and a size's price goes with the
// list of sizes.
fn Household.started_over(self) -> Household {
  Household {
    sizes: if @sizes.prices.is_empty() { Sizes() } else { @sizes },
    roof_price: @roof_price,
    jerrycan_price: @jerrycan_price,
    tap: @tap,
  }
}

// Households are already saved under this key, so it has to stay.
live saved = storage.slot("home", Household {})

pub live is_untouched = @saved.value == @saved.value.started_over()
pub live roof_area = @saved.value.roof_area
pub live spare_roof = @saved.value.spare_roof
pub live roof = Roof { area: @roof_area, caught_percent: @saved.value.caught_percent }
pub live sizes = @saved.value.sizes
pub live start = @saved.value.start
pub live tap = @saved.value.tap
pub live roof_price = @saved.value.roof_price
pub live jerrycan_price = @saved.value.jerrycan_price
pub live budget = @saved.value.budget

pub live habits = Habits {
  term_use: @saved.value.term_use,
  holiday_use: @saved.value.holiday_use,
  holidays: @saved.value.holidays,
}

pub fn set_roof_area(area: RoofArea) { @saved.change(it => it.roof_area = area) }
pub fn set_spare_roof(area: SpareRoof) { @saved.change(it => it.spare_roof = area) }
pub fn set_caught_percent(percent: Percent) { @saved.change(it => it.caught_percent = percent) }
pub fn set_term_use(liters: DailyUse) { @saved.change(it => it.term_use = liters) }
pub fn set_holiday_use(liters: DailyUse) { @saved.change(it => it.holiday_use = liters) }
pub fn set_start(choice: Start) { @saved.change(it => it.start = choice) }
pub fn set_tap(percent: Tap) { @saved.change(it => it.tap = percent) }

pub fn add_size(capacity: Capacity) { @saved.change(it => it.sizes.add(capacity)) }
pub fn remove_size(capacity: Capacity) { @saved.change(it => it.sizes.remove(capacity)) }
pub fn choose_size(capacity: Capacity) { @saved.change(it => it.sizes.choose(capacity)) }

pub fn set_size_price(capacity: Capacity, price: Shillings?) {
  @saved.change(it => it.sizes.set_price(capacity, price))
}

pub fn set_roof_price(price: Shillings?) { @saved.change(it => it.roof_price = price) }
pub fn set_jerrycan_price(price: Shillings?) { @saved.change(it => it.jerrycan_price = price) }
pub fn set_budget(amount: Shillings?) { @saved.change(it => it.budget = amount) }

// It starts as a half-term break.
pub fn add_holiday() {
  @saved.change(it => it.holidays.push(Holiday { first: DayOfYear(6, 24), last: DayOfYear(6, 28) }))
}

// Another tab may have removed the holiday since it was drawn.
pub fn set_holiday(at: Size, holiday: Holiday) {
  @saved.change(it => if at < it.holidays.size { it.holidays[at] = holiday })
}

pub fn remove_holiday(at: Size) {
  @saved.change(it => if at < it.holidays.size { _ = it.holidays.remove(at) })
}

// What Start over last left, which is all that Undo may replace.
var cleared: Household? = none

// The rain is kept, since the next family is likely to be a neighbor.
pub action start_over() {
  restart if running

  before = @saved.change(it => replace(edit it, it.started_over()))
  after = before.started_over()
  @cleared = after
  if await toasts.show_with_button("The household is back to the example.", "Undo") {
    // Another tab may have saved something that this one hasn't heard of yet.
    @saved.change(it => if it == after { it = before })
  }
}

// Once anything else is entered, Undo would erase it.
task withdraw_undo {
  restart on @saved.value

  if @cleared != @saved.value { start_over.stop() }
}
