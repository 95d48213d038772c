// What follows from the household and its rain. Each figure for the whole record is worked out
// here, and the views word it and draw it, so no two of them can disagree. The chart's paths and
// the water account depend on the days in view, and are read off the runs that are here.
import fields
import ./household
import ./rain_source
import ./rules/advice
import ./rules/daily_water
import ./rules/empty_start
import ./rules/gaps
import ./rules/money { Shillings }
import ./rules/outlook { PlanOutlook }
import ./rules/payback
import ./rules/plan_search
import ./rules/plans { Shop, Site }
import ./rules/rainfall { Year }
import ./rules/span { Span }
import ./rules/spells
import ./rules/summary
import ./rules/tank { Capacity, Tank }
import ./rules/verdict

// The record, day by day.
pub live conditions = daily_water.daily_conditions(rain_source.record, household.habits)
pub live days = daily_water.days_under(household.roof, @conditions)
pub live holiday_spans = spells.runs_of(@conditions.map(day => day.is_holiday))
pub live years = rain_source.record.years()
pub live longest_gaps = gaps.longest_first(rain_source.record)

fn tank_of(capacity: Capacity) -> Tank {
  Tank { capacity, start: household.start, tap: household.tap }
}

// The answer, and the tank that it names, if it names one.
pub live findings = verdict.judge(@days, household.start, household.tap)
pub live named_tank = @findings.least_size.map(size => tank_of(size))

pub live named_empty_days_from_empty = if @named_tank is some(named) {
  empty_start.note_on_sufficient(@conditions, household.roof, named)
} else {
  none
}

pub live smaller_size = if @named_tank is some(named) {
  gaps.smaller_size(rain_source.record, @days, named)
} else {
  none
}

// The drought that sets the size. Its first day's rain is what fills the tank, so that's left out.
live worst_days = @findings.drought.span

pub live drought_millimeters =
  rain_source.record.millimeters_in(Span { from: @worst_days.from + 1, to: @worst_days.to })

pub live drought_missing_days = gaps.missing_days_in(rain_source.record, @worst_days)

// Each of these has a row for every listed size, from the smallest to the largest.
live paired_runs =
  empty_start.pair(household.start, start => household.sizes.simulate(@days, start, household.tap))

live paired_summaries = @paired_runs.map(all => summary.summarize(rain_source.record, all))

live paired_costs = @paired_summaries.map(rows => {
  payback.costs_of(
    rain_source.record, rows, @findings.wanted, household.sizes, household.jerrycan_price,
  )
})

pub live runs = @paired_runs.shown
pub live summaries = empty_start.with_notes_on_days(@paired_summaries)
pub live costs = empty_start.with_notes_on_savings(@paired_costs)

// The chosen size, and the two ways to improve on it.
live chosen_tank = tank_of(household.sizes.chosen)
live larger_area = household.roof_area + household.spare_roof
pub live larger_size = household.sizes.step_up()

live paired_comparison = empty_start.pair(household.start, start => {
  chosen = Tank { ..@chosen_tank, start }
  advice.compare(@conditions, household.roof, chosen, @larger_area, @larger_size)
})

pub live comparison = empty_start.with_note_on_advice(@paired_comparison)

// The search for a roof that would do as well stops at this many times the present one, unless
// the family could add more than that.
pub const furthest_growth = 5

// The square meters at which the advice tips over, or none if the search stops short of them.
pub live roof_to_add = advice.roof_to_add(
  @conditions,
  household.roof,
  @chosen_tank,
  @comparison.shown.with_more_tank,
  max(household.roof_area * furthest_growth, @larger_area),
)

// When the chosen size runs dry, and how each year goes for it.
pub data DrySpell { from: Size, days: Size, short: Int }
pub data YearFigures { year: Year, millimeters: F64, empty_days: Int }

pub DrySpell is fields.Fields

pub live chosen_run = tank.simulate(@days, @chosen_tank)
pub live empty_runs = spells.empty_runs(@chosen_run)

pub live dry_spells = @empty_runs.map(spell => DrySpell {
  from: spell.from,
  days: spell.length(),
  short: spells.shortfall(@chosen_run, spell),
})

pub live year_figures = @years.map(year => YearFigures {
  year,
  millimeters: rain_source.record.millimeters_in(year.span),
  empty_days: @empty_runs.sum(spell => spell.overlap(year.span)?.length() else 0),
})

// The plans, which start from the household as it is and from what's for sale.
live site = Site {
  conditions: @conditions,
  roof: household.roof,
  start: household.start,
  tap: household.tap,
}

live shop = Shop {
  tanks: plans.priced_tanks(household.sizes),
  roof_price: household.roof_price,
  spare_roof: household.spare_roof,
}

// This is none until a size has a price.
pub live lowest_price = @shop.lowest_price()

// This is none if there's no budget, or if no plan fits it.
pub live best_plan = if household.budget is some(budget) { plan_within(budget) } else { none }

// The best plan at any price, which is the cheapest sufficient one if there's such a plan.
pub live most_reliable_plan = plan_within(none)

fn plan_within(budget: Shillings?) -> PlanOutlook? {
  outlook.outlook_for(rain_source.record, @site, try plan_search.best(@site, @shop, budget))
}

// The proofs take the verdict and the runs to be of the same days, start and tap. Every page test
// looks for a sign that they aren't, after each event.
tested claim @runs.all(run => {
  run.is_sufficient() == (@findings.least_size is some(least) and run.tank.capacity >= least)
})

tested claim @runs.any(
  run => run.tank == @chosen_run.tank and run.empty_days == @chosen_run.empty_days
)
