// What each size costs, and whether the step up to it pays for itself in jerrycans.
import ./jerrycan
import ./money { Shillings }
import ./rainfall { Record }
import ./sizes { Sizes }
import ./summary { Summary }

// `years` is none for a record of under a year.
pub type Payback = costs_no_more | pays(years: Int?) | does_not_pay

// `from` is the next smaller priced size, or none for fetching all the water. `saved` is the
// shillings that the step saves on jerrycans within the record.
pub data Step { from: Int?, extra_price: Int, saved: Int, payback: Payback }

// Whatever needs a price that's blank is none.
pub data Costs { capacity: Int, price: Shillings?, fetching: Int?, step: Step? }

// The rows go from the smallest size to the largest, and `wanted` is all that the family uses.
pub fn costs_of(
  record: Record,
  rows: [Summary],
  wanted: Int,
  compared: Sizes,
  jerrycan_price: Shillings?,
) -> List<Costs> {
  claim result.size == rows.size
  claim every at, costs in result {
    costs.capacity == rows[at].capacity and costs.price == compared.prices.get(costs.capacity)
  }

  claim every at, costs in result {
    if jerrycan_price is some(each_can) {
      costs.fetching == some(rows[at].jerrycans * each_can)
        and costs.step == step_to(record, rows[at], rows[..at], wanted, compared, each_can)
    } else {
      costs.fetching is none and costs.step is none
    }
  }

  List.filled_by(rows.size, at => {
    row = rows[at]
    price = compared.prices.get(row.capacity)
    each_can = jerrycan_price
      else return Costs { capacity: row.capacity, price, fetching: none, step: none }
    step = step_to(record, row, rows[..at], wanted, compared, each_can)
    Costs { capacity: row.capacity, price, fetching: row.jerrycans * each_can, step }
  })
}

fn step_to(
  record: Record,
  row: Summary,
  smaller: [Summary],
  wanted: Int,
  compared: Sizes,
  jerrycan_price: Shillings,
) -> Step? {
  spec prices = compared.prices
  claim (result is none) == not prices.has(row.capacity)
  claim if result is some(step) {
    step.payback == payback(record, step.extra_price, step.saved)
      and if smaller.last_where(other => prices.has(other.capacity)) is some(below) {
        step.from == some(below.capacity)
          and step.extra_price == prices[row.capacity] - prices[below.capacity]
          and step.saved == (below.jerrycans - row.jerrycans) * jerrycan_price
      } else {
        step.from is none
          and step.extra_price == prices[row.capacity]
          and step.saved == (jerrycan.count_for(wanted) - row.jerrycans) * jerrycan_price
      }
  }

  price = try compared.prices.get(row.capacity)
  below = smaller.last_where(other => compared.prices.has(other.capacity))
  (paid, fetched) = match below {
    some(other) => (Int(compared.prices[other.capacity]), other.jerrycans)
    none => (0, jerrycan.count_for(wanted))
  }

  (extra_price, saved) = (price - paid, (fetched - row.jerrycans) * jerrycan_price)
  Step { from: below?.capacity, extra_price, saved, payback: payback(record, extra_price, saved) }
}

fn payback(record: Record, extra_price: Int, saved: Int) -> Payback {
  spec days = record.rain.size
  claim (result == :costs_no_more) == (extra_price <= 0)
  claim (result == :does_not_pay) == (extra_price > 0 and saved < extra_price)
  claim if result is :pays(years) { (years is none) == (days < 365) }

  // That many years of the average saving cover the price, and a year fewer wouldn't.
  claim if result is :pays(some(years)) {
    saved * (years - 1) * 36_525 < extra_price * days * 100 <= saved * years * 36_525
  }

  if extra_price <= 0 { return :costs_no_more }
  if saved < extra_price { return :does_not_pay }
  if not record.has_every_season() { return :pays(none) }

  // Rounding up twice gives the same as once, and keeps the numbers small.
  days_to_pay_times_100 = (extra_price * record.rain.size * 100).ceil_div(saved)
  :pays(days_to_pay_times_100.ceil_div(36_525))
}
