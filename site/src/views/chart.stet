// The water in every tank, over the days in view.
import ../rain_source
import ../results
import ../rules/shapes
import ../rules/span { Span }
import ../rules/ticks
import ./lanes { RainLabel, RainPlot, TankLabel, TankPlot }

pub view Chart() {
  live shown = rain_source.record.whole()
  live bars = shapes.rain_bars(rain_source.record, @shown)

  <section class="sheet chart" aria-label="Water levels">
    <div class="lanes">
      <div class="labels">
        <RainLabel shown={@shown} tallest={@bars.tallest}/>
        for run in results.runs key run.tank.capacity {
          <TankLabel run={run} at={results.findings.drought.span.to - 1}/>
        }
      </div>
      <div class="plots">
        <DroughtBand shown={@shown}/>
        <RainPlot shown={@shown} bars={@bars}/>
        for run in results.runs key run.tank.capacity { <TankPlot run={run} shown={@shown}/> }
        <Axis shown={@shown}/>
      </div>
    </div>
    <Legend/>
  </section>
}

view DroughtBand(shown: Span) {
  if results.findings.drought.span.overlap(shown) is some(part) {
    left = shapes.percent_across(shown, part.from)
    right = shapes.percent_across(shown, part.to)
    <div
      class="drought"
      class.is-late={left > 70.0}
      style.left="{left.round_to(2)}%"
      style.width="{(right - left).round_to(2)}%"
    >
      <span>"The drought that sets the size"</span>
    </div>
  }
}

view Axis(shown: Span) {
  <div class="axis">
    for tick in ticks.ticks(rain_source.record, shown) {
      left = shapes.percent_across(shown, tick.at)
      if left < 95.0 { <span style.left="{left.round_to(2)}%">{tick.label}</span> }
    }
  </div>
}

view Legend() {
  <ul class="legend">
    <li class="key-water">"Water, from empty to each tank's brim"</li>
    <li class="key-spill">"Spilling"</li>
    <li class="key-empty">"Empty"</li>
    <li class="key-holiday">"School holiday"</li>
  </ul>
}
