// Why the size is what it is: the sum for the stretch that demands the most storage.
import ../focus
import ../household
import ../rain_source
import ../results
import ../rules/shapes
import ../rules/sizes
import ../rules/tank
import ../rules/words
import ./missing_days { Consequence }

pub view DroughtStory() {
  live drought = results.findings.drought
  live record = rain_source.record

  <section class="sheet" id="drought">
    <h2>"The drought that sets the size"</h2>
    <p class="story">
      "Say the tank is brim full on {words.date(@record.date_of(@drought.span.from))}. "
      if @drought.span.length() == 1 {
        "No longer stretch falls further behind, so it only has to hold that one day's water."
      } else {
        "From then to {words.date(@record.date_of(@drought.span.to - 1))}, {results.drought_millimeters.to_fixed(0)} mm of rain falls, and it never catches up with what the family uses. No other stretch falls further behind."
      }
    </p>
    if results.drought_missing_days > 0 {
      <p class="alert warning">
        "This drought has {words.days(results.drought_missing_days)} with no reading. {Consequence.assumed_dry.sentence}"
      </p>
    }
    <RunningTotals/>
    <dl>
      <div class="needed">
        <dt>"Needed in {words.days(@drought.span.length())}"</dt>
        <dd>{words.liters(@drought.wanted)}</dd>
      </div>
      <div class="collected"><dt>"− Collected"</dt><dd>{words.liters(@drought.collected)}</dd></div>
      <div class="stored"><dt>"= To be stored"</dt><dd>{words.liters(@drought.storage())}</dd></div>
    </dl>
    if results.findings.below_tap() > 0 {
      <p class="tap-allowance">
        "To store that above its tap, a tank has to hold {results.findings.drought_size.with_commas()} liters, of which {words.below_tap(results.findings.below_tap())}."
      </p>
    }
    <div class="row screen-only">
      <button class="small" on.click={focus.visit(@drought.span)}>"See it in the chart"</button>
      if results.findings.least_size is some(size)
          and not household.sizes.all.has(size)
          and household.sizes.all.size < sizes.max_count {
        <button class="small" on.click={try_size(size)}>
          "Try a tank of {words.liters(size)}"
        </button>
      }
    </div>
  </section>
}

fn try_size(size: tank.Capacity) {
  // It's only refused if another tab has just added a size.
  household.add_size(size) catch _ { return }
  focus.visit(results.findings.drought.span)
}

// What's needed and what's collected. The difference is what the tank has had to give so far.
view RunningTotals() {
  live drought = results.findings.drought
  live totals = shapes.running_totals(results.days, @drought)

  <div
    class="running-totals"
    role="img"
    aria-label="Water needed and water collected, added up through the drought"
  >
    <svg viewBox="0 0 {@drought.span.length()} {@drought.wanted}" preserveAspectRatio="none">
      <path class="needed" d={@totals.wanted}/>
      <path class="collected" d={@totals.collected}/>
    </svg>
    <div class="bracket" style.height="{@drought.storage() * 100 / max(@drought.wanted, 1)}%">
      {words.liters(@drought.storage())}
    </div>
  </div>
}
