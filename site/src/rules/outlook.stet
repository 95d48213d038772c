// How a family would have fared with a plan, over the whole record.
import ./best_buy { Found }
import ./household
import ./purchases { Purchase, Site }
import ./rainfall { Record }
import ./summary { Summary }
import ./tank { Run, Tank }

// `if_started_empty` is a count of empty days, and is only for a sufficient plan that starts full.
pub data Outlook {
  bought: Purchase,
  price: Int,
  run: Run,
  figures: Summary,
  if_started_empty: Size?,
  collected: Int,
  wanted: Int,
}

pub fn Outlook.is_roof_too_small(self) -> Bool { @collected < @wanted }

pub fn outlook_for(record: Record, site: Site, found: Found) -> Outlook {
  days = household.days_under(site.roof_with(found.bought), site.conditions)
  joined = site.tank_with(found.bought)
  run = tank.simulate(days, joined)
  Outlook {
    bought: found.bought,
    price: found.price,
    run,
    figures: summary.summarize(record, [run])[0],
    if_started_empty: if run.is_sufficient() and joined.start == :full {
      tank.simulate(days, Tank { ..joined, start: :empty }).empty_days
    } else {
      none
    },
    collected: days.sum(day => day.collected),
    wanted: days.sum(day => day.wanted),
  }
}
