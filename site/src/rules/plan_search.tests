import ./daily_water { Conditions, Roof }
import ./tank { Start, Tap }

// A millimeter brings 100 liters, which is a day's use.
fn round_site(millimeters: [Int]) -> Site {
  Site {
    conditions: millimeters.map(rain => Conditions { rain: rain * 100, wanted: 100 }),
    roof: Roof { area: 100, caught_percent: 100 },
    start: :full,
    tap: 0,
  }
}

const two_dry_spells = round_site([10, 0, 0, 0, 0, 0, 5, 0, 0, 0, 0, 0, 10])

fn selling(tanks: [(Int, Int)], roof_price: Shillings? = none) -> Shop {
  Shop {
    tanks: tanks.map(((capacity, price)) => PricedTank { capacity, price }),
    roof_price,
    spare_roof: 20,
  }
}

fn told(outcome: ScoredPlan?) -> Text {
  scored = outcome else return "nothing"
  tanks = scored.plan.tanks.map(part => "{part.capacity}").join("+")
  "{tanks} and {scored.plan.added_roof} for {scored.price}, {scored.empty_days} empty"
}

test "a shilling short of the roof that helps, no roof is sold at all" {
  shop = selling([(200, 1000), (300, 1400), (700, 4000)], roof_price: 10)
  expect told(best(two_dry_spells, shop, none)) == "300+300 and 20 for 3000, 0 empty"
  expect told(best(two_dry_spells, shop, 3000)) == "300+300 and 20 for 3000, 0 empty"
  expect told(best(two_dry_spells, shop, 2999)) == "300+300 and 0 for 2800, 1 empty"
  expect told(best(two_dry_spells, shop, 1000)) == "200 and 0 for 1000, 8 empty"
  expect told(best(two_dry_spells, shop, 999)) == "nothing"
}

test "ties go to fewer tanks, then less roof, then more liters, then the smallest tank" {
  site = two_dry_spells
  expect told(best(site, selling([(350, 0), (600, 0)], roof_price: 0), 0))
    == "600 and 20 for 0, 0 empty"
  expect told(best(site, selling([(600, 800), (700, 1000)], roof_price: 10), none))
    == "700 and 0 for 1000, 0 empty"
  expect told(best(site, selling([(700, 5), (900, 5)]), none)) == "900 and 0 for 5, 0 empty"
  expect told(best(site, selling([(300, 30), (350, 35), (400, 40)]), none))
    == "300+400 and 0 for 70, 0 empty"
}

test "joined tanks may come to a million liters, and no more" {
  var site = round_site([])
  site.conditions = List.filled(101, Conditions { rain: 0, wanted: 10_000 })
  expect told(best(site, selling([(500_000, 1)]), none)) == "500000+500000 and 0 for 2, 1 empty"
  expect told(best(site, selling([(500_001, 1)]), none)) == "500001 and 0 for 1, 51 empty"
}

expect best(two_dry_spells, selling([], roof_price: 0), none) is none

// Everything is small, so that there are many ties.
type Few = Int where 0 <= it <= 6
type RoofPrice = Int where 0 <= it <= 2
type Budget = Int where 0 <= it <= 20

data Trial {
  millimeters: [Few; 12],
  wanted: Int where 1 <= it <= 9,
  start: Start,
  tap: Tap,
  steps: [Few; 3],
  prices: [Few?; 3],
  roof_price: RoofPrice?,
  spare_roof: Few,
  budget: Budget?,
}

// The rank of every plan that fits. The roof is 2 m², and catches half of the rain.
fn Trial.ranks(self, offered: [(Int, Int)]) -> List<(Int, Int, Int, Int, Int)> {
  var ranks = List<(Int, Int, Int, Int, Int)>()
  slots = offered.map(part => part) + [(0, 0)]
  for a in offered {
    for b in slots {
      for c in slots {
        for roof in 0..=if @roof_price is none { 0 } else { @spare_roof } {
          (liters, price) = (a.0 + b.0 + c.0, a.1 + b.1 + c.1 + roof * (@roof_price else 0))
          if price > (@budget else price) { continue }
          count = [a, b, c].count(part => part.0 > 0)
          ranks.push((@empty_days(liters, 2 + roof), price, count, roof, -liters))
        }
      }
    }
  }

  ranks
}

fn Trial.empty_days(self, liters: Int, area: Int) -> Int {
  tap_level = liters * @tap / 100
  var level = if @start == :full { liters } else { tap_level }, count = 0
  for rain in @millimeters {
    level = min(level + rain * area / 2, liters) - @wanted
    if level < tap_level { (level, count) = (tap_level, count + 1) }
  }

  count
}

test "the search finds what trying every plan does" (trial: Trial) {
  var offered = List<(Int, Int)>()
  for at, price in trial.prices {
    if price is some(known) { offered.push((trial.steps[..=at].sum() + at + 1, known)) }
  }

  site = Site {
    conditions: trial.millimeters.map(rain => Conditions {
      rain: rain * 100,
      wanted: trial.wanted,
    }),
    roof: Roof { area: 2, caught_percent: 50 },
    start: trial.start,
    tap: trial.tap,
  }

  shop = Shop { ..selling(offered, roof_price: trial.roof_price), spare_roof: trial.spare_roof }
  expect best(site, shop, trial.budget)?.rank() == trial.ranks(offered).min()
}
