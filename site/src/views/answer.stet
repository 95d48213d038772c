// The size that's needed, in a sentence, and whatever a family should know before trusting it.
import ../household
import ../rain_source
import ../results
import ../rules/rainfall { Believable }
import ../rules/tank { Capacity, Tank }
import ../rules/words
import ./missing_days

// A record that's shorter than this has quite likely missed the area's bad droughts.
const trusted_days = 3652

pub view Answer() {
  live found = results.findings
  live length = words.length_of(rain_source.record)
  live has_missing_days = rain_source.record.has_missing_days()

  <section class="answer" aria-label="The answer">
    if @found.is_roof_too_small() {
      if @has_missing_days {
        <h2>
          "This roof can't keep up if the days with no reading were dry. "
          <em>"It then collects less than the family uses."</em>
        </h2>
      } else {
        <h2>"This roof can't keep up. " <em>"It collects less than the family uses."</em></h2>
      }
      <p class="lead">
        "In {@length} it collects {words.liters(@found.collected)}, and the family needs {words.liters(@found.wanted)}. "
        if @has_missing_days {
          "Rain on the days with no reading would narrow that gap, or close it. "
        } else {
          "Only more roof or less use closes that gap. "
        }
        if @found.least_size is some(size) {
          "A tank of {words.liters(size)} would last, but only by using up the water that it started with."
        } else {
          "No size is sufficient."
        }
      </p>
      if @found.least_size is not none { <BelowTap/> }
    } else if @found.least_size is some(size) {
      <h2>"It takes " <em>"{size.with_commas()} liters"</em> " to get through all {@length}."</h2>
      <p class="lead">
        "With a liter less, the tank fails at least once. One stretch sets that size: the {words.days(@found.drought.span.length())} from {words.dates(rain_source.record, @found.drought.span)}."
      </p>
      <BelowTap/>
    } else {
      <h2>"No size gets through all {@length}."</h2>
      <p class="lead">
        if @found.drought_size > tank.max_capacity {
          "The worst stretch calls for {words.liters(@found.drought_size)}, which is beyond any household tank."
        } else {
          "A tank that starts empty runs dry before enough rain has fallen, however large it is. Filled on the first day, it would take {words.liters(@found.drought_size)}."
        }
      </p>
      <BelowTap/>
    }
    if results.named_tank is some(named) {
      <ShownNeed size={named.capacity}/>
      <FullStart named={named}/>
    }
    <Caveats/>
  </section>
}

view BelowTap() {
  live found = results.findings

  if @found.below_tap() > 0 {
    <p class="below-tap">
      "Of those {@found.drought_size.with_commas()} liters, {words.below_tap(@found.below_tap())} and can't be drawn."
    </p>
  }
}

view ShownNeed(size: Capacity) {
  if results.smaller_size is some(least) {
    <p class="shown-need">
      "The readings only show a need for "
      <strong>{words.counted(least, "liter", "liters")}</strong>
      ". The rest of the {size.with_commas()} rests on days with no reading, which are counted as dry."
    </p>
  }
}

view FullStart(named: Tank) {
  if results.named_empty_days_from_empty is some(count) {
    <p class="full-start">
      "The tank of {words.liters(named.capacity)} starts full. {words.empty_start(count, named.below_tap(), "as a new one does")}"
    </p>
  }
}

view Caveats() {
  live found = results.findings

  <ul class="caveats">
    if rain_source.is_made_up {
      <li>"This rain is made up. Paste a local record before anyone buys a tank."</li>
    }
    if rain_source.record.rain.size < trusted_days {
      <li>"The record is under ten years long, so it may have missed the bad droughts."</li>
    }
    if missing_days.warning(rain_source.record, :assumed_dry) is some(text) { <li>{text}</li> }
    if rain_source.record.has_unplaced_days() {
      <li>
        "This page can't tell which days those are, since an earlier version saved the record. Paste it again."
      </li>
    }
    if rain_source.record.rain.any(rain => Believable.of(rain) is none) {
      <li>"The record has a day of 999 mm or more, which can't be rain. Paste it again."</li>
    }
    if household.start == :empty and household.tap > 0 {
      <li>"Each tank starts empty, with water up to its tap. {words.new_tank_warning}"</li>
    }
    if @found.least_size is not none and not @found.is_roof_too_small() {
      if @found.needs_first_filling {
        <li>
          "This counts on the tank being full at the start. Rain alone wouldn't have filled it before the drought."
        </li>
      }
      if @found.is_cut_off {
        <li>
          "The record ends before that tank has refilled from its lowest, so the drought may have gone on to demand more."
        </li>
      }
    }
  </ul>
}
