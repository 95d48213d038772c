// The search for the plan that leaves a family the fewest empty days.
import ./advice
import ./household
import ./money { Shillings }
import ./purchases { PricedTank, Purchase, Shop, Site }
import ./tank

pub data Found { bought: Purchase, price: Int, empty_days: Size }

// The lower rank is the better plan.
fn Found.rank(self) -> (Int, Int, Int, Int, Int) {
  (@empty_days, @price, @bought.tanks.size, @bought.added_roof, -@bought.liters())
}

// With no budget this is the cheapest sufficient plan, if any is sufficient. It's none if no plan
// fits the budget.
pub fn best(site: Site, shop: Shop, budget: Shillings?) -> Found? {
  // More roof is never worse, so some tanks do best under all the roof that the money buys.
  widest = tank_sets(shop.tanks).filter_map(tanks => with_most_roof(site, shop, budget, tanks))
  fewest = try widest.map(found => found.empty_days).min()
  leaders = widest.filter(found => found.empty_days == fewest)
  leaders.map(found => with_least_roof(site, shop, found)).min_by(found => found.rank())
}

// Every choice of up to three tanks, each in one order.
fn tank_sets(offered: [PricedTank]) -> List<List<PricedTank>> {
  var sets = List<List<PricedTank>>()
  for first in 0..offered.size {
    sets.push([offered[first]])
    for second in first..offered.size {
      sets.push([offered[first], offered[second]])
      for third in second..offered.size {
        sets.push([offered[first], offered[second], offered[third]])
      }
    }
  }

  sets
}

// This is none if the tanks hold too much, or if they alone are beyond the budget.
fn with_most_roof(site: Site, shop: Shop, budget: Shillings?, tanks: List<PricedTank>) -> Found? {
  bare = Purchase { tanks, added_roof: 0 }
  if bare.liters() > tank.max_capacity { return none }
  bought = Purchase { tanks, added_roof: try most_roof(shop, budget, bare) }
  empty_days =
    household.empty_days_with(site.roof_with(bought), site.tank_with(bought), site.conditions)
  Found { bought, price: shop.price_of(bought), empty_days }
}

// The same tanks, less any roof that doesn't save a day.
fn with_least_roof(site: Site, shop: Shop, wide: Found) -> Found {
  (joined, largest) = (site.tank_with(wide.bought), site.roof_with(wide.bought).area)
  area = advice.least_roof(site.conditions, site.roof, joined, wide.empty_days, largest)
    else panic("a roof does as well as itself")
  bought = Purchase { tanks: wide.bought.tanks, added_roof: max(area - site.roof.area, 0) }
  Found { bought, price: shop.price_of(bought), empty_days: wide.empty_days }
}

// The most roof that can be had with some tanks, or none if they alone are beyond the budget.
fn most_roof(shop: Shop, budget: Shillings?, bare: Purchase) -> Size? {
  left = budget.map(amount => amount - shop.price_of(bare))
  if left is some(amount) and amount < 0 { return none }
  each_meter = shop.roof_price else return 0
  if left is some(amount) and each_meter > 0 {
    min(amount / each_meter, shop.spare_roof)
  } else {
    shop.spare_roof
  }
}
