// How a family would have fared with a plan, over the whole record.
import ./daily_water
import ./empty_start
import ./plan_search { ScoredPlan }
import ./plans { Plan, Site }
import ./rainfall { Record }
import ./summary { Summary }
import ./tank { Run, Tank }

// `empty_days_from_empty` is only for a sufficient plan that starts full.
pub data PlanOutlook {
  plan: Plan,
  price: Int,
  run: Run,
  figures: Summary,
  empty_days_from_empty: Size?,
  collected: Int,
  wanted: Int,
}

pub fn PlanOutlook.is_roof_too_small(self) -> Bool { @collected < @wanted }

pub fn outlook_for(record: Record, site: Site, scored: ScoredPlan) -> PlanOutlook {
  require site.conditions.size == record.rain.size
  require site.has_room_for(scored.plan.added_roof) and scored.plan.liters() <= tank.max_capacity
  spec own_days = daily_water.days_under(site.roof_with(scored.plan), site.conditions)
  spec own_tank = site.tank_with(scored.plan)

  // Every figure is of the plan's own tanks, under its own roof.
  claim result.plan == scored.plan and result.price == scored.price
  claim result.run == tank.simulate(own_days, own_tank)
  claim result.figures == summary.summarize(record, [result.run])[0]
  claim result.figures.empty_days == site.empty_days_with(scored.plan)
  claim result.figures.is_sufficient
    == every at in 0..own_days.size { tank.outcome_on(own_days, own_tank, at).short == 0 }

  claim result.empty_days_from_empty
    == if result.figures.is_sufficient and site.start == :full {
      some(tank.empty_days_in(own_days, Tank { ..own_tank, start: :empty }, own_days.size))
    } else {
      none
    }

  claim result.is_roof_too_small()
    == (own_days.sum(day => day.collected) < own_days.sum(day => day.wanted))

  (roof, joined) = (site.roof_with(scored.plan), site.tank_with(scored.plan))
  days = daily_water.days_under(roof, site.conditions)
  run = tank.simulate(days, joined)
  PlanOutlook {
    plan: scored.plan,
    price: scored.price,
    run,
    figures: summary.summarize(record, [run])[0],
    empty_days_from_empty: empty_start.note_on_sufficient(site.conditions, roof, joined),
    collected: days.sum(day => day.collected),
    wanted: days.sum(day => day.wanted),
  }
}
