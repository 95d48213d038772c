// What follows from the plan. Every view reads these, so no two of them can disagree.
import ./plan
import ./rain_source
import ./rules/best_buy
import ./rules/household
import ./rules/money { Shillings }
import ./rules/outlook { Outlook }
import ./rules/purchases { Shop, Site }
import ./rules/spells
import ./rules/tank { Tank }
import ./rules/verdict

pub live conditions = household.daily_conditions(rain_source.record, plan.habits)
pub live days = household.days_under(plan.roof, @conditions)
pub live findings = verdict.judge(@days, plan.start, plan.tap)
pub live holiday_spans = spells.runs_of(@conditions.map(day => day.is_holiday))

// These go from the smallest tank to the largest.
pub live runs = plan.sizes.simulate(@days, plan.start, plan.tap)

// The same sizes, as they'd do if they started empty.
pub live unfilled_runs = if plan.start == :empty {
  @runs
} else {
  plan.sizes.simulate(@days, :empty, plan.tap)
}

pub live chosen_run =
  tank.simulate(@days, Tank { capacity: plan.sizes.chosen, start: plan.start, tap: plan.tap })

live site = Site { conditions: @conditions, roof: plan.roof, start: plan.start, tap: plan.tap }

pub live shop = Shop {
  tanks: purchases.priced_tanks(plan.sizes),
  roof_price: plan.roof_price,
  spare_roof: plan.spare_roof,
}

// This is none if there's no budget, or if no plan fits it.
pub live best_plan = if plan.budget is some(budget) { plan_within(budget) } else { none }

// The best plan at any price, which is the cheapest sufficient one if there's such a plan.
pub live most_reliable_plan = plan_within(none)

fn plan_within(budget: Shillings?) -> Outlook? {
  outlook.outlook_for(rain_source.record, @site, try best_buy.best(@site, @shop, budget))
}

// The proofs take the verdict and the runs to be of the same days, start and tap. Every page test
// looks for a sign that they aren't, after each event.
tested claim @runs.all(run => {
  run.is_sufficient() == (@findings.least_size is some(least) and run.tank.capacity >= least)
})

tested claim @runs.any(
  run => run.tank == @chosen_run.tank and run.empty_days == @chosen_run.empty_days
)
