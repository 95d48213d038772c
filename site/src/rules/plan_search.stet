// The search for the plan that leaves a family the fewest empty days.
import ./advice
import ./daily_water { Roof }
import ./money { Shillings }
import ./plans { AddedRoof, PricedTank, Plan, Shop, Site, cost, is_sold }
import ./tank

// A plan, with the two figures that it's first ranked by.
pub data ScoredPlan { plan: Plan, price: Int, empty_days: Size }

// The lower rank is the better plan.
fn ScoredPlan.rank(self) -> (Int, Int, Int, Int, Int) {
  (@empty_days, @price, @plan.tanks.size, @plan.added_roof, -@plan.liters())
}

pub spec fn fits(shop: Shop, budget: Shillings?, plan: Plan) -> Bool {
  is_sold(shop, plan) and if budget is some(amount) { cost(shop, plan) <= amount }
}

// It's a plan within the budget, and its figures are its own.
pub spec fn is_true(site: Site, shop: Shop, budget: Shillings?, scored: ScoredPlan) -> Bool {
  site.has_room_for(shop.spare_roof)
    and fits(shop, budget, scored.plan)
    and scored.price == cost(shop, scored.plan)
    and scored.empty_days == site.empty_days_with(scored.plan)
}

// Fewer empty days win. Ties go to the lower price, then fewer tanks, then less roof, then more
// liters.
pub spec fn is_as_good_as(site: Site, shop: Shop, scored: ScoredPlan, other: Plan) -> Bool {
  require site.has_room_for(shop.spare_roof) and is_sold(shop, other)

  (mine, empty_days, price) = (scored.plan, site.empty_days_with(other), cost(shop, other))
  if scored.empty_days != empty_days { return scored.empty_days < empty_days }
  if scored.price != price { return scored.price < price }
  if mine.tanks.size != other.tanks.size { return mine.tanks.size < other.tanks.size }
  if mine.added_roof != other.added_roof { return mine.added_roof < other.added_roof }
  mine.liters() >= other.liters()
}

// With no budget this is the cheapest sufficient plan, if any is sufficient. It's none if no plan
// fits the budget.
pub fn best(site: Site, shop: Shop, budget: Shillings?) -> ScoredPlan? {
  require site.has_room_for(shop.spare_roof)
  claim if result is some(scored) { is_true(site, shop, budget, scored) }
  claim every other: Plan {
    if fits(shop, budget, other) {
      result is some(scored) and is_as_good_as(site, shop, scored, other)
    }
  }

  // More roof is never worse, so some tanks do best under all the roof that the money buys.
  widest = widest_plans(site, shop, budget)
  fewest = try widest.map(scored => scored.empty_days).min()
  leaders = widest.filter(scored => scored.empty_days == fewest)
  trimmed = leaders.map(scored => with_least_roof(site, shop, scored))
  winner = try trimmed.min_by(scored => scored.rank())

  // Any other plan has more empty days than the leaders, or is no better than one that's trimmed.
  prove every other: Plan {
    if fits(shop, budget, other) { is_as_good_as(site, shop, winner, other) }
  } by {
    if widest.first_where(wide => widens(wide.plan, other)) is some(wide) {
      more_roof_is_never_worse(site, wide.plan, other)
      prove winner.empty_days == fewest
      if leaders.find(wide) is some(at) {
        prove winner.rank() <= trimmed[at].rank()
        trimming_is_as_good(site, shop, wide, trimmed[at], other)
      }
    }
  }

  winner
}

// Each choice of tanks that fits the budget, with as much roof as does.
fn widest_plans(site: Site, shop: Shop, budget: Shillings?) -> List<ScoredPlan> {
  require site.has_room_for(shop.spare_roof)
  claim every wide in result { is_true(site, shop, budget, wide) }
  claim every other: Plan {
    if fits(shop, budget, other) {
      any wide in result { widens(wide.plan, other) }
    }
  }

  sets = tank_sets(shop.tanks)
  widest = sets.filter_map(tanks => with_most_roof(site, shop, budget, tanks))
  prove every other: Plan {
    if fits(shop, budget, other) {
      any wide in widest { widens(wide.plan, other) }
    }
  } by {
    no_choice_is_left_out(shop.tanks, sets, other)
  }

  widest
}

// Every choice of up to three tanks, each in one order.
fn tank_sets(offered: [PricedTank]) -> List<List<PricedTank>> {
  claim every tanks in result {
    1 <= tanks.size <= 3 and every part in tanks { offered.has(part) }
  }

  claim has_every_choice(result, offered)

  var sets = List<List<PricedTank>>()
  for first in 0..offered.size {
    sets.push([offered[first]])
    for second in first..offered.size {
      sets.push([offered[first], offered[second]])
      for third in second..offered.size {
        sets.push([offered[first], offered[second], offered[third]])
      }
    }
  }

  sets
}

// This is none if the tanks hold too much, or if they alone are beyond the budget.
fn with_most_roof(
  site: Site,
  shop: Shop,
  budget: Shillings?,
  tanks: List<PricedTank>,
) -> ScoredPlan? {
  require site.has_room_for(shop.spare_roof)
  require 1 <= tanks.size <= 3 and tanks.all(part => shop.tanks.has(part))
  claim if result is some(scored) {
    scored.plan.tanks == tanks and is_true(site, shop, budget, scored)
  }

  claim every added_roof: AddedRoof {
    if fits(shop, budget, Plan { tanks, added_roof }) {
      result is some(scored) and added_roof <= scored.plan.added_roof
    }
  }

  bare = Plan { tanks, added_roof: 0 }
  if bare.liters() > tank.max_capacity { return none }
  plan = Plan { tanks, added_roof: try most_roof(shop, budget, shop.price_of(bare)) }
  ScoredPlan { plan, price: shop.price_of(plan), empty_days: site.empty_days_with(plan) }
}

// The same tanks, less any roof that doesn't save a day.
fn with_least_roof(site: Site, shop: Shop, wide: ScoredPlan) -> ScoredPlan {
  proved require is_true(site, shop, none, wide)
  claim is_trimmed(site, shop, wide, result) and result.price <= wide.price

  (joined, widest) = (site.tank_with(wide.plan), site.roof_with(wide.plan))
  area = advice.least_roof(site.conditions, site.roof, joined, wide.empty_days, widest.area)
    else panic("a roof does as well as itself")
  plan = Plan { tanks: wide.plan.tanks, added_roof: max(area - site.roof.area, 0) }
  proof daily_water.a_larger_roof_is_never_worse(
    site.conditions,
    joined,
    Roof { ..site.roof, area },
    site.roof_with(plan),
  )
  proof daily_water.a_larger_roof_is_never_worse(
    site.conditions,
    joined,
    site.roof_with(plan),
    widest,
  )
  ScoredPlan { plan, price: shop.price_of(plan), empty_days: wide.empty_days }
}

// The most roof that can be had after paying for some tanks, or none if they're beyond the budget.
fn most_roof(shop: Shop, budget: Shillings?, spent: Int) -> AddedRoof? {
  left = budget.map(amount => amount - spent)
  if left is some(amount) and amount < 0 { return none }
  each_meter = shop.roof_price else return 0
  if left is some(amount) and each_meter > 0 {
    min(amount / each_meter, shop.spare_roof)
  } else {
    shop.spare_roof
  }
}

pub proof fn more_money_never_shows_more_empty_days(
  site: Site,
  shop: Shop,
  less: Shillings,
  more: Shillings?,
) {
  require site.has_room_for(shop.spare_roof) and less <= (more else less)
  claim if best(site, shop, less) returns some(poorer) and best(site, shop, more) returns outcome {
    outcome is some(richer) and richer.empty_days <= poorer.empty_days
  }
}

// So the page can show such a plan once, under both names.
pub proof fn a_sufficient_best_plan_is_the_cheapest(
  site: Site,
  shop: Shop,
  budget: Shillings,
  other: Plan,
) {
  require site.has_room_for(shop.spare_roof) and is_sold(shop, other)
  claim if best(site, shop, budget) is some(scored) and scored.empty_days == 0 {
    is_as_good_as(site, shop, scored, other)
  }
}

// The rest of this file is the working for `best`'s proof.

// Two choices of tanks that no rule can tell apart, such as the same ones in another order.
spec fn are_alike(these: [PricedTank], those: [PricedTank]) -> Bool {
  these.size == those.size
    and these.sum(part => part.capacity) == those.sum(part => part.capacity)
    and these.sum(part => part.price) == those.sum(part => part.price)
}

// The tanks are alike, and there's at least as much roof.
spec fn widens(wide: Plan, other: Plan) -> Bool {
  are_alike(wide.tanks, other.tanks) and wide.added_roof >= other.added_roof
}

spec fn has_every_choice(sets: [List<PricedTank>], offered: [PricedTank]) -> Bool {
  every a in 0..offered.size {
    sets.has([offered[a]]) and every b in a..offered.size {
      sets.has([offered[a], offered[b]])
        and every c in b..offered.size { sets.has([offered[a], offered[b], offered[c]]) }
    }
  }
}

proof fn no_choice_is_left_out(offered: [PricedTank], sets: [List<PricedTank>], other: Plan) {
  require has_every_choice(sets, offered) and every part in other.tanks { offered.has(part) }
  claim any tanks in sets { are_alike(tanks, other.tanks) }

  a = offered.find(other.tanks[0]) else return
  if other.tanks.size == 1 {
    prove are_alike([offered[a]], other.tanks)
    return
  }

  b = offered.find(other.tanks[1]) else return
  (low, high) = (min(a, b), max(a, b))
  if other.tanks.size == 2 {
    prove are_alike([offered[low], offered[high]], other.tanks)
    return
  }

  c = offered.find(other.tanks[2]) else return
  in_order: List<PricedTank> = [
    offered[min(low, c)],
    offered[c.clamp(low, high)],
    offered[max(high, c)],
  ]
  prove sets.has(in_order)
  prove are_alike(in_order, other.tanks)
}

proof fn more_roof_is_never_worse(site: Site, wide: Plan, other: Plan) {
  require widens(wide, other)
  require site.has_room_for(wide.added_roof) and wide.liters() <= tank.max_capacity
  claim site.empty_days_with(wide) <= site.empty_days_with(other)

  daily_water.a_larger_roof_is_never_worse(
    site.conditions,
    site.tank_with(wide),
    site.roof_with(other),
    site.roof_with(wide),
  )
}

// The same tanks and empty days, with the least roof that gives them.
spec fn is_trimmed(site: Site, shop: Shop, wide: ScoredPlan, narrow: ScoredPlan) -> Bool {
  is_true(site, shop, none, narrow)
    and narrow.plan.tanks == wide.plan.tanks
    and narrow.empty_days == wide.empty_days
    and every added_roof in 0..narrow.plan.added_roof {
      site.empty_days_with(Plan { tanks: wide.plan.tanks, added_roof }) > wide.empty_days
    }
}

proof fn trimming_is_as_good(
  site: Site,
  shop: Shop,
  wide: ScoredPlan,
  narrow: ScoredPlan,
  other: Plan,
) {
  require is_true(site, shop, none, wide) and is_trimmed(site, shop, wide, narrow)
  require is_sold(shop, other) and widens(wide.plan, other)
  claim is_as_good_as(site, shop, narrow, other)

  more_roof_is_never_worse(site, wide.plan, other)
}
