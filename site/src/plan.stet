// What the agent enters about the household, which is kept in the browser.
import json { Json }
import storage
import widgets/toasts
import ./rules/holidays { DayOfYear, Holiday }
import ./rules/household { DailyUse, Habits, Percent, Roof }
import ./rules/money { Shillings }
import ./rules/sizes { Sizes }
import ./rules/tank { Capacity, Start, Tap }

pub const max_roof = 2000

pub type RoofArea = Int where 1 <= it <= max_roof
pub type SpareRoof = Int where 0 <= it <= max_roof

// The defaults are a family of five, under iron sheets.
data Home {
  roof_area: RoofArea = 80,
  spare_roof: SpareRoof = 20,
  caught_percent: Percent = 85,
  term_use: DailyUse = 80,
  holiday_use: DailyUse = 120,
  holidays: List<Holiday> = holidays.kenyan,
  start: Start = :full,
  tap: Tap = 0,
  sizes: Sizes = Sizes(),
  roof_price: Shillings? = none,
  jerrycan_price: Shillings? = none,
  budget: Shillings? = none,
}

Home is Json

// The next family is offered the same tanks at the same prices, and a size's price goes with the
// list of sizes.
fn Home.started_over(self) -> Home {
  Home {
    sizes: if @sizes.prices.is_empty() { Sizes() } else { @sizes },
    roof_price: @roof_price,
    jerrycan_price: @jerrycan_price,
    tap: @tap,
  }
}

live home = storage.slot("home", Home {})

pub live is_untouched = @home.value == @home.value.started_over()
pub live roof_area = @home.value.roof_area
pub live spare_roof = @home.value.spare_roof
pub live roof = Roof { area: @roof_area, caught_percent: @home.value.caught_percent }
pub live sizes = @home.value.sizes
pub live start = @home.value.start
pub live tap = @home.value.tap
pub live roof_price = @home.value.roof_price
pub live jerrycan_price = @home.value.jerrycan_price
pub live budget = @home.value.budget

pub live habits = Habits {
  term_use: @home.value.term_use,
  holiday_use: @home.value.holiday_use,
  holidays: @home.value.holidays,
}

pub fn set_roof_area(area: RoofArea) { @home.change(it => it.roof_area = area) }
pub fn set_spare_roof(area: SpareRoof) { @home.change(it => it.spare_roof = area) }
pub fn set_caught_percent(percent: Percent) { @home.change(it => it.caught_percent = percent) }
pub fn set_term_use(liters: DailyUse) { @home.change(it => it.term_use = liters) }
pub fn set_holiday_use(liters: DailyUse) { @home.change(it => it.holiday_use = liters) }
pub fn set_start(choice: Start) { @home.change(it => it.start = choice) }
pub fn set_tap(percent: Tap) { @home.change(it => it.tap = percent) }

pub fn add_size(capacity: Capacity) { @home.change(it => it.sizes.add(capacity)) }
pub fn remove_size(capacity: Capacity) { @home.change(it => it.sizes.remove(capacity)) }
pub fn choose_size(capacity: Capacity) { @home.change(it => it.sizes.choose(capacity)) }

pub fn set_size_price(capacity: Capacity, price: Shillings?) {
  @home.change(it => it.sizes.set_price(capacity, price))
}

pub fn set_roof_price(price: Shillings?) { @home.change(it => it.roof_price = price) }
pub fn set_jerrycan_price(price: Shillings?) { @home.change(it => it.jerrycan_price = price) }
pub fn set_budget(amount: Shillings?) { @home.change(it => it.budget = amount) }

// It starts as a half-term break.
pub fn add_holiday() {
  @home.change(it => it.holidays.push(Holiday { first: DayOfYear(6, 24), last: DayOfYear(6, 28) }))
}

// Another tab may have removed the holiday since it was drawn.
pub fn set_holiday(at: Size, holiday: Holiday) {
  @home.change(it => if at < it.holidays.size { it.holidays[at] = holiday })
}

pub fn remove_holiday(at: Size) {
  @home.change(it => if at < it.holidays.size { _ = it.holidays.remove(at) })
}

// What Start over last left, which is all that Undo may replace.
var cleared: Home? = none

// The rain is kept, since the next family is likely to be a neighbor.
pub action start_over() {
  restart if running

  before = @home.change(it => replace(edit it, it.started_over()))
  after = before.started_over()
  @cleared = after
  if await toasts.show_with_button("The household is back to the example.", "Undo") {
    // Another tab may have saved something that this one hasn't heard of yet.
    @home.change(it => if it == after { it = before })
  }
}

// Once anything else is entered, Undo would erase it.
task withdraw_undo {
  restart on @home.value

  if @cleared != @home.value { start_over.stop() }
}
