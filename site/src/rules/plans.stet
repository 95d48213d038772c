// A plan is what a family could buy: a few tanks that are joined, and some more roof.
import ./daily_water { Conditions, Roof }
import ./money { Shillings }
import ./sizes { Sizes }
import ./tank { Capacity, Start, Tank, Tap }

pub data PricedTank { capacity: Capacity, price: Shillings }

// Square meters.
pub type AddedRoof = Int where 0 <= it <= daily_water.max_area

pub data Shop { tanks: List<PricedTank>, roof_price: Shillings?, spare_roof: AddedRoof }

// The household before it buys anything.
pub data Site { conditions: List<Conditions>, roof: Roof, start: Start, tap: Tap }

pub data Plan { tanks: List<PricedTank>, added_roof: AddedRoof } where 1 <= tanks.size <= 3

// A size with no price isn't for sale.
pub fn priced_tanks(compared: Sizes) -> List<PricedTank> {
  claim every offered in result { compared.prices.get(offered.capacity) == some(offered.price) }
  claim every capacity, price in compared.prices { result.has(PricedTank { capacity, price }) }

  compared.all.filter_map(capacity => {
    compared.prices.get(capacity).map(price => PricedTank { capacity, price })
  })
}

// Whether the shop sells a plan at all. Its tanks may be in any order, and may repeat a size.
pub spec fn is_sold(shop: Shop, plan: Plan) -> Bool {
  (every part in plan.tanks { shop.tanks.has(part) })
    and plan.tanks.sum(part => part.capacity) <= 1_000_000
    and plan.added_roof <= if shop.roof_price is none { 0 } else { shop.spare_roof }
}

pub spec fn cost(shop: Shop, plan: Plan) -> Int {
  plan.tanks.sum(part => part.price) + plan.added_roof * (shop.roof_price else 0)
}

// A roof that's added to as far as it can be is still one that the rules can work with.
pub fn Site.has_room_for(self, added_roof: AddedRoof) -> Bool {
  @roof.area + added_roof <= daily_water.max_area
}

pub fn Plan.liters(self) -> Int {
  claim result == @tanks.sum(part => part.capacity) and result >= 1

  @tanks.sum(part => part.capacity)
}

pub fn Shop.price_of(self, plan: Plan) -> Int {
  // Roof with no price is never given away.
  require plan.added_roof == 0 or @roof_price is not none
  claim result == cost(self, plan)

  tanks = plan.tanks.sum(part => part.price)
  if @roof_price is some(each_meter) { tanks + plan.added_roof * each_meter } else { tanks }
}

// The cheapest plan is the cheapest tank by itself.
pub fn Shop.lowest_price(self) -> Shillings? {
  claim (result is none) == @tanks.is_empty()
  claim if result is some(lowest) {
    any part in @tanks {
      alone = Plan { tanks: [part], added_roof: 0 }
      is_sold(self, alone) and cost(self, alone) == lowest
    }
  }

  claim every plan: Plan {
    if is_sold(self, plan) { result is some(lowest) and lowest <= cost(self, plan) }
  }

  @tanks.map(part => part.price).min()
}

pub fn Site.roof_with(self, plan: Plan) -> Roof {
  require @has_room_for(plan.added_roof)
  claim result.area == @roof.area + plan.added_roof
  claim result.caught_percent == @roof.caught_percent

  Roof { ..@roof, area: @roof.area + plan.added_roof }
}

// The share below the tap is of the plan's total, and isn't rounded tank by tank.
pub fn Site.tank_with(self, plan: Plan) -> Tank {
  require plan.liters() <= tank.max_capacity
  claim result.capacity == plan.tanks.sum(part => part.capacity) and result.start == @start
  claim result.tap == @tap

  Tank { capacity: plan.liters(), start: @start, tap: @tap }
}

pub fn Site.empty_days_with(self, plan: Plan) -> Size {
  require @has_room_for(plan.added_roof) and plan.liters() <= tank.max_capacity
  spec days = daily_water.days_under(@roof_with(plan), @conditions)
  claim result == tank.empty_days_in(days, @tank_with(plan), days.size)

  daily_water.empty_days_with(@roof_with(plan), @tank_with(plan), @conditions)
}
