// The chart's lanes: one for the rain, one for each tank, and one for the best plan. Each has a
// label and a plot.
import ../household
import ../rain_source
import ../results
import ../rules/outlook { PlanOutlook }
import ../rules/shapes
import ../rules/span { Span }
import ../rules/spells
import ../rules/tank { Outcome, Run }
import ../rules/words
import ./tank_picture { TankPicture }

pub view RainLabel(shown: Span, tallest: Int) {
  live width = shapes.days_per_column(shown)

  <div class="rain-label">
    <strong>"Rain"</strong>
    <small>
      "up to {(F64(tallest) / 100.0).to_fixed(0)} mm {if @width == 1 { "a day" } else { "in {@width} days" }}"
    </small>
  </div>
}

pub view RainPlot(shown: Span, bars: shapes.RainBars) {
  <div class="rain-plot">
    <svg
      class="rain"
      viewBox="0 0 {shown.length()} {max(bars.tallest, 1)}"
      preserveAspectRatio="none"
    >
      <path d={bars.path}/>
    </svg>
    <svg class="holidays" viewBox="0 0 {shown.length()} 1" preserveAspectRatio="none">
      <path d={shapes.bands(results.holiday_spans, shown)}/>
    </svg>
  </div>
}

pub view TankLabel(run: Run, at: Size) {
  live capacity = run.tank.capacity

  <button
    class="plain tank-label"
    aria-pressed={@capacity == household.sizes.chosen}
    on.click={household.choose_size(@capacity)}
  >
    <Fate run={run} at={at}><strong>{words.liters(@capacity)}</strong></Fate>
  </button>
}

// It isn't a listed size, so it can't be chosen.
pub view PlanLabel(best: PlanOutlook, at: Size) {
  <div class="tank-label plan-label">
    <Fate run={best.run} at={at}>
      <span class="plan-name">
        <strong>"Best plan"</strong>
        <small>{words.tank_and_roof(best.run.tank.capacity, best.plan.added_roof)}</small>
      </span>
    </Fate>
  </div>
}

// The tank as it is on the evening of day `at`, its name, and how it fares. A plan that's larger
// than every size is drawn at full size.
view Fate(run: Run, at: Size, children: view()) {
  live capacity = run.tank.capacity
  live largest = household.sizes.all.last() else @capacity
  live level = run.outcomes.get(at)?.level else 0

  <TankPicture capacity={@capacity} largest={max(@largest, @capacity)} level={@level}/>
  <span class="tank-words">
    children()
    if run.is_sufficient() {
      <span class="outcome is-sufficient">"Sufficient"</span>
    } else {
      <span class="outcome">{words.empty_days(run.empty_days)}</span>
    }
    if run.outcomes.get(at) is some(outcome) {
      <small class="level-now">{main_event(outcome)}</small>
    }
  </span>
}

fn main_event(day: Outcome) -> Text {
  if day.is_empty_day() { return "{words.liters(day.short)} short" }
  if day.spilled > 0 {
    "{words.liters(day.spilled)} spilled"
  } else {
    "{words.liters(day.level)} left"
  }
}

pub view TankPlot(run: Run, shown: Span, is_plan: Bool = false) {
  live spills = spells.spills(run)
  live empty_runs = spells.empty_runs(run)

  <div
    class="tank-plot"
    class.plan-plot={is_plan}
    data-capacity={if is_plan { none } else { some("{run.tank.capacity}") }}
  >
    <svg class="spills" viewBox="0 0 {shown.length()} 1" preserveAspectRatio="none">
      <path d={shapes.bands(@spills, shown)}/>
    </svg>
    <svg
      class="level"
      viewBox="0 0 {shown.length()} {run.tank.capacity}"
      preserveAspectRatio="none"
    >
      <path class="high" d={shapes.high_water(run, shown)}/>
      <path class="low" d={shapes.low_water(run, shown)}/>
      if run.tank.tap > 0 { <path class="tap" d={shapes.tap_line(run.tank, shown)}/> }
    </svg>
    <svg class="empty-runs" viewBox="0 0 {shown.length()} 1" preserveAspectRatio="none">
      <path d={shapes.bands(@empty_runs, shown)}/>
    </svg>
  </div>
}
