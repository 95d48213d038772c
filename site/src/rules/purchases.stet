// What a family could buy: a few tanks that are joined, and some more roof. The page calls that a plan.
import ./household { Conditions, Roof }
import ./money { Shillings }
import ./sizes { Sizes }
import ./tank { Capacity, Start, Tank }

pub const max_tanks = 3

pub data PricedTank { capacity: Capacity, price: Shillings }

// `spare_roof` is the square meters that could be added.
pub data Shop { tanks: List<PricedTank>, roof_price: Shillings?, spare_roof: Size }

// The household before it buys anything.
pub data Site { conditions: List<Conditions>, roof: Roof, start: Start }

pub data Purchase { tanks: List<PricedTank>, added_roof: Size }

// A size with no price isn't for sale.
pub fn priced_tanks(compared: Sizes) -> List<PricedTank> {
  claim every offered in result { compared.prices.get(offered.capacity) == some(offered.price) }
  claim every capacity, price in compared.prices { result.has(PricedTank { capacity, price }) }

  compared.all.filter_map(capacity => {
    compared.prices.get(capacity).map(price => PricedTank { capacity, price })
  })
}

pub fn Purchase.liters(self) -> Int { @tanks.sum(part => part.capacity) }

pub fn Shop.price_of(self, bought: Purchase) -> Int {
  bought.tanks.sum(part => part.price) + match @roof_price {
    some(each_meter) => bought.added_roof * each_meter
    none => 0  // Then no roof is sold.
  }
}

// The cheapest plan is the cheapest tank by itself.
pub fn Shop.lowest_price(self) -> Shillings? { @tanks.map(part => part.price).min() }

pub fn Site.roof_with(self, bought: Purchase) -> Roof {
  Roof { ..@roof, area: @roof.area + bought.added_roof }
}

pub fn Site.tank_with(self, bought: Purchase) -> Tank {
  Tank { capacity: bought.liters(), start: @start }
}
