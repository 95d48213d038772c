// What each size costs, and whether the step up to it pays for itself in jerrycans.
import ./money { Shillings }
import ./rainfall { Record }
import ./sizes { Sizes }
import ./summary { Summary }
import ./words

// `years` is none for a record of under a year.
pub type Payback = costs_no_more | pays(years: Int?) | does_not_pay

// `from` is the next smaller priced size, or none for fetching all the water. `saved` is the
// shillings that the step saves on jerrycans within the record.
pub data Step { from: Int?, extra_price: Int, saved: Int, payback: Payback }

// Whatever needs a price that's blank is none.
pub data Costs { capacity: Int, price: Shillings?, fetching: Int?, step: Step? }

// A way to get the family's water, which is a priced size or no tank at all.
data Choice { capacity: Int?, price: Shillings, jerrycans: Int }

// The rows go from the smallest size to the largest, and `wanted` is all that the family uses.
pub fn costs_of(
  record: Record,
  rows: [Summary],
  wanted: Int,
  compared: Sizes,
  jerrycan_price: Shillings?,
) -> List<Costs> {
  var found = List<Costs>()
  var below = Choice { capacity: none, price: 0, jerrycans: words.jerrycans(wanted) }
  for row in rows {
    price = compared.prices.get(row.capacity)
    var step: Step? = none
    if price is some(known) and jerrycan_price is some(each_can) {
      this = Choice { capacity: row.capacity, price: known, jerrycans: row.jerrycans }
      step = step_between(record, below, this, each_can)
      below = this
    }

    fetching = jerrycan_price.map(each_can => row.jerrycans * each_can)
    found.push(Costs { capacity: row.capacity, price, fetching, step })
  }

  found
}

fn step_between(record: Record, below: Choice, above: Choice, jerrycan_price: Shillings) -> Step {
  extra_price = above.price - below.price
  saved = (below.jerrycans - above.jerrycans) * jerrycan_price
  Step { from: below.capacity, extra_price, saved, payback: payback(record, extra_price, saved) }
}

fn payback(record: Record, extra_price: Int, saved: Int) -> Payback {
  spec days = record.rain.size
  claim (result == :costs_no_more) == (extra_price <= 0)
  claim (result == :does_not_pay) == (extra_price > 0 and saved < extra_price)
  claim if result is :pays(years) { (years is none) == (days < 365) }

  // That many years of the average saving cover the price, and a year fewer wouldn't.
  claim if result is :pays(some(years)) {
    saved * (years - 1) * 36_525 < extra_price * days * 100 <= saved * years * 36_525
  }

  if extra_price <= 0 { return :costs_no_more }
  if saved < extra_price { return :does_not_pay }
  if not record.has_every_season() { return :pays(none) }

  // Rounding up twice gives the same as once, and keeps the numbers small.
  days_to_pay_times_100 = (extra_price * record.rain.size * 100).ceil_div(saved)
  :pays(days_to_pay_times_100.ceil_div(36_525))
}
