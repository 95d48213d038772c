// What follows from the plan. Every view reads these, so no two of them can disagree.
import ./plan
import ./rain_source
import ./rules/household
import ./rules/spells
import ./rules/tank { Tank }
import ./rules/verdict

pub live conditions = household.daily_conditions(rain_source.record, plan.habits)
pub live days = household.days_under(plan.roof, @conditions)
pub live findings = verdict.judge(@days, plan.start)
pub live holiday_spans = spells.runs_of(@conditions.map(day => day.is_holiday))

// These go from the smallest tank to the largest.
pub live runs = plan.sizes.simulate(@days, plan.start)
pub live chosen_run = tank.simulate(@days, Tank { capacity: plan.sizes.chosen, start: plan.start })

// The proofs take the verdict and the runs to be of the same days and start. Every page test looks
// for a sign that they aren't, after each event.
tested claim @runs.all(run => {
  run.is_sufficient() == (@findings.least_size is some(least) and run.tank.capacity >= least)
})

tested claim @runs.any(
  run => run.tank == @chosen_run.tank and run.empty_days == @chosen_run.empty_days
)
