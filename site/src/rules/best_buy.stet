// The search for the plan that leaves a family the fewest empty days.
import ./advice
import ./household
import ./money { Shillings }
import ./purchases { PricedTank, Purchase, Shop, Site }
import ./tank

pub data Found { bought: Purchase, price: Int, empty_days: Size }

// The lower rank is the better plan.
fn Found.rank(self) -> (Int, Int, Int, Int, Int) {
  (@empty_days, @price, @bought.tanks.size, @bought.added_roof, -@bought.liters())
}

// With no budget this is the cheapest sufficient plan, if any is sufficient. It's none if no plan
// fits the budget.
pub fn best(site: Site, shop: Shop, budget: Shillings?) -> Found? {
  var leader: Found? = none
  for tanks in tank_sets(shop.tanks) {
    found = best_with(site, shop, budget, tanks) else continue
    if leader is some(earlier) and earlier.rank() <= found.rank() { continue }
    leader = found
  }

  leader
}

// Every choice of up to three tanks, each in one order.
fn tank_sets(offered: [PricedTank]) -> List<List<PricedTank>> {
  var sets = List<List<PricedTank>>()
  for first in 0..offered.size {
    sets.push([offered[first]])
    for second in first..offered.size {
      sets.push([offered[first], offered[second]])
      for third in second..offered.size {
        sets.push([offered[first], offered[second], offered[third]])
      }
    }
  }

  sets
}

// More roof is never worse. So these tanks do best under all the roof that the money buys, and
// what's left to find is the least roof that does as well.
fn best_with(site: Site, shop: Shop, budget: Shillings?, tanks: List<PricedTank>) -> Found? {
  bare = Purchase { tanks, added_roof: 0 }
  if bare.liters() > tank.max_capacity { return none }
  widest = site.roof_with(Purchase { tanks, added_roof: try most_roof(shop, budget, bare) })
  joined = site.tank_with(bare)
  empty_days = household.empty_days_with(widest, joined, site.conditions)
  area = advice.least_roof(site.conditions, site.roof, joined, empty_days, widest.area)
    else panic("the widest roof does as well as itself")

  bought = Purchase { tanks, added_roof: max(area - site.roof.area, 0) }
  Found { bought, price: shop.price_of(bought), empty_days }
}

// The most roof that can be had with some tanks, or none if they alone are beyond the budget.
fn most_roof(shop: Shop, budget: Shillings?, bare: Purchase) -> Size? {
  left = budget.map(amount => amount - shop.price_of(bare))
  if left is some(amount) and amount < 0 { return none }
  each_meter = shop.roof_price else return 0
  if left is some(amount) and each_meter > 0 {
    min(amount / each_meter, shop.spare_roof)
  } else {
    shop.spare_roof
  }
}
