// What follows from the plan. Every view reads these, so no two of them can disagree.
import ./plan
import ./rain_source
import ./rules/household
import ./rules/verdict

pub live conditions = household.daily_conditions(rain_source.record, plan.habits)
pub live days = household.days_under(plan.roof, @conditions)
pub live findings = verdict.judge(@days, plan.start)
