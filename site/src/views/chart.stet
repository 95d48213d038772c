// The water in every tank, over the days in view.
import ../focus
import ../household
import ../rain_source
import ../results
import ../rules/shapes
import ../rules/span { Span }
import ../rules/ticks
import ../rules/words
import ./chart_controls { Overview, Surface, ZoomButtons }
import ./lanes { PlanLabel, RainLabel, RainPlot, TankLabel, TankPlot }

pub view Chart() {
  live shown = focus.shown
  live bars = shapes.rain_bars(rain_source.record, @shown)

  <section class="sheet chart" id="chart" aria-label="Water levels">
    <header>
      <h2 id="days-in-view">{words.dates(rain_source.record, @shown)}</h2>
      <ZoomButtons/>
    </header>
    <Readout/>
    <div class="lanes">
      <div class="labels">
        <RainLabel shown={@shown} tallest={@bars.tallest}/>
        for run in results.runs key run.tank.capacity { <TankLabel run={run} at={focus.day}/> }
        if results.best_plan is some(best) { <PlanLabel best={best} at={focus.day}/> }
      </div>
      <Surface>
        <DroughtBand shown={@shown}/>
        <GapBands shown={@shown}/>
        <RainPlot shown={@shown} bars={@bars}/>
        for run in results.runs key run.tank.capacity { <TankPlot run={run} shown={@shown}/> }
        if results.best_plan is some(best) {
          <TankPlot run={best.run} shown={@shown} is_plan={true}/>
        }
        <Axis shown={@shown}/>
        <Cursor shown={@shown}/>
      </Surface>
      <p class="hint scope">"Empty days count the whole record."</p>
      <Overview/>
    </div>
    <Legend/>
  </section>
}

view Readout() {
  weather = results.conditions.get(focus.day) else return
  water = results.days.get(focus.day) else return

  <p class="readout" role="status">
    <strong>{words.date(rain_source.record.date_of(focus.day))}</strong>
    if rain_source.record.is_in_gap(focus.day) {
      ": no reading, so it's counted as dry."
    } else if weather.rain == 0 and rain_source.record.has_unplaced_days() {
      ": dry, or the gauge wasn't read."
    } else if weather.rain == 0 {
      ": no rain."
    } else {
      ": {words.millimeters(weather.rain)} of rain brings {words.liters(water.collected)}."
    }
    " The family needs {words.liters(water.wanted)}{if weather.is_holiday { ", in the holidays" } else { "" }}."
  </p>
}

view Cursor(shown: Span) {
  <div
    class="cursor"
    style.left="{shapes.percent_across(shown, focus.day).round_to(2)}%"
    style.width="{(100.0 / F64(shown.length())).round_to(2)}%"
  ></div>
}

view DroughtBand(shown: Span) {
  if results.findings.drought.span.overlap(shown) is some(part) {
    left = shapes.percent_across(shown, part.from)
    right = shapes.percent_across(shown, part.to)
    <div
      class="drought"
      class.is-late={left > 45.0}
      style.left="{left.round_to(2)}%"
      style.width="{(right - left).round_to(2)}%"
    >
      <span>"The drought that sets the size"</span>
    </div>
  }
}

// Hatching goes behind every lane. Water may hide that, so the rain's lane also has a bar.
view GapBands(shown: Span) {
  live path = shapes.bands(rain_source.record.gaps, shown)

  <svg class="gap-hatching" viewBox="0 0 {shown.length()} 1" preserveAspectRatio="none">
    <path d={@path}/>
  </svg>
  <svg class="gap-bars" viewBox="0 0 {shown.length()} 1" preserveAspectRatio="none">
    <path d={@path}/>
  </svg>
}

view Axis(shown: Span) {
  <div class="axis">
    for tick in ticks.ticks(rain_source.record, shown) {
      left = shapes.percent_across(shown, tick.at)
      if left < 95.0 { <span style.left="{left.round_to(2)}%">{tick.label}</span> }
    }
  </div>
}

view Legend() {
  <ul class="legend">
    if household.tap == 0 {
      <li class="key-water">"Water, from empty to each tank's brim"</li>
    } else {
      <li class="key-water">"Water, from each tank's floor to its brim"</li>
      <li class="key-tap">"The tap, with {household.tap}% below it"</li>
    }
    <li class="key-spill">"Spilling"</li>
    <li class="key-empty">"Empty"</li>
    <li class="key-holiday">"School holiday"</li>
    if not rain_source.record.gaps.is_empty() {
      <li class="key-gap">"No reading, counted as dry"</li>
    }
    <li class="how screen-only">"Drag to move. Pinch, double-click or Ctrl+scroll to zoom."</li>
  </ul>
}
