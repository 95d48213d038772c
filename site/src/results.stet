// What follows from the household and its rain. Every view reads these, so no two of them can
// disagree.
import ./household
import ./rain_source
import ./rules/plan_search
import ./rules/advice
import ./rules/daily_water
import ./rules/empty_start
import ./rules/payback
import ./rules/money { Shillings }
import ./rules/outlook { PlanOutlook }
import ./rules/plans { Shop, Site }
import ./rules/spells
import ./rules/summary
import ./rules/tank { Capacity, Tank }
import ./rules/verdict

pub live conditions = daily_water.daily_conditions(rain_source.record, household.habits)
pub live days = daily_water.days_under(household.roof, @conditions)
pub live findings = verdict.judge(@days, household.start, household.tap)
pub live holiday_spans = spells.runs_of(@conditions.map(day => day.is_holiday))

fn tank_of(capacity: Capacity) -> Tank {
  Tank { capacity, start: household.start, tap: household.tap }
}

// The tank that the answer names, if it names one.
pub live named_tank = @findings.least_size.map(size => tank_of(size))

pub live named_empty_days_from_empty = if @named_tank is some(named) {
  empty_start.note_on_sufficient(@conditions, household.roof, named)
} else {
  none
}

// Each of these has a row for every listed size, from the smallest to the largest.
live paired_runs =
  empty_start.pair(household.start, start => household.sizes.simulate(@days, start, household.tap))

live paired_summaries = @paired_runs.map(all => summary.summarize(rain_source.record, all))

live paired_costs = @paired_summaries.map(rows => {
  payback.costs_of(
    rain_source.record, rows, @findings.wanted, household.sizes, household.jerrycan_price,
  )
})

pub live runs = @paired_runs.shown
pub live summaries = empty_start.with_notes_on_days(@paired_summaries)
pub live costs = empty_start.with_notes_on_savings(@paired_costs)

// The chosen size, and the two ways to improve on it.
live chosen_tank = tank_of(household.sizes.chosen)
live larger_area = household.roof_area + household.spare_roof
pub live larger_size = household.sizes.step_up()

live paired_comparison = empty_start.pair(household.start, start => {
  chosen = Tank { ..@chosen_tank, start }
  advice.compare(@conditions, household.roof, chosen, @larger_area, @larger_size)
})

pub live comparison = empty_start.with_note_on_advice(@paired_comparison)

// The search for a roof that would do as well stops at this many times the present one, unless
// the family could add more than that.
pub const furthest_growth = 5

// The square meters at which the advice tips over, or none if the search stops short of them.
pub live roof_to_add = advice.roof_to_add(
  @conditions,
  household.roof,
  @chosen_tank,
  @comparison.shown.with_more_tank,
  max(household.roof_area * furthest_growth, @larger_area),
)

pub live chosen_run = tank.simulate(@days, @chosen_tank)

live site = Site {
  conditions: @conditions,
  roof: household.roof,
  start: household.start,
  tap: household.tap,
}

pub live shop = Shop {
  tanks: plans.priced_tanks(household.sizes),
  roof_price: household.roof_price,
  spare_roof: household.spare_roof,
}

// This is none if there's no budget, or if no plan fits it.
pub live best_plan = if household.budget is some(budget) { plan_within(budget) } else { none }

// The best plan at any price, which is the cheapest sufficient one if there's such a plan.
pub live most_reliable_plan = plan_within(none)

fn plan_within(budget: Shillings?) -> PlanOutlook? {
  outlook.outlook_for(rain_source.record, @site, try plan_search.best(@site, @shop, budget))
}

// The proofs take the verdict and the runs to be of the same days, start and tap. Every page test
// looks for a sign that they aren't, after each event.
tested claim @runs.all(run => {
  run.is_sufficient() == (@findings.least_size is some(least) and run.tank.capacity >= least)
})

tested claim @runs.any(
  run => run.tank == @chosen_run.tank and run.empty_days == @chosen_run.empty_days
)
