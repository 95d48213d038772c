// What follows from the household and its rain. Every view reads these, so no two of them can
// disagree.
import ./household
import ./rain_source
import ./rules/plan_search
import ./rules/daily_water
import ./rules/money { Shillings }
import ./rules/outlook { PlanOutlook }
import ./rules/plans as purchases { Shop, Site }
import ./rules/spells
import ./rules/tank { Tank }
import ./rules/verdict

pub live conditions = daily_water.daily_conditions(rain_source.record, household.habits)
pub live days = daily_water.days_under(household.roof, @conditions)
pub live findings = verdict.judge(@days, household.start, household.tap)
pub live holiday_spans = spells.runs_of(@conditions.map(day => day.is_holiday))

// These go from the smallest tank to the largest.
pub live runs = household.sizes.simulate(@days, household.start, household.tap)

// The same sizes, as they'd do if they started empty.
pub live unfilled_runs = if household.start == :empty {
  @runs
} else {
  household.sizes.simulate(@days, :empty, household.tap)
}

pub live chosen_run = tank.simulate(@days, Tank {
  capacity: household.sizes.chosen,
  start: household.start,
  tap: household.tap,
})

live site = Site {
  conditions: @conditions,
  roof: household.roof,
  start: household.start,
  tap: household.tap,
}

pub live shop = Shop {
  tanks: purchases.priced_tanks(household.sizes),
  roof_price: household.roof_price,
  spare_roof: household.spare_roof,
}

// This is none if there's no budget, or if no plan fits it.
pub live best_plan = if household.budget is some(budget) { plan_within(budget) } else { none }

// The best plan at any price, which is the cheapest sufficient one if there's such a plan.
pub live most_reliable_plan = plan_within(none)

fn plan_within(budget: Shillings?) -> PlanOutlook? {
  outlook.outlook_for(rain_source.record, @site, try plan_search.best(@site, @shop, budget))
}

// The proofs take the verdict and the runs to be of the same days, start and tap. Every page test
// looks for a sign that they aren't, after each event.
tested claim @runs.all(run => {
  run.is_sufficient() == (@findings.least_size is some(least) and run.tank.capacity >= least)
})

tested claim @runs.any(
  run => run.tank == @chosen_run.tank and run.empty_days == @chosen_run.empty_days
)
