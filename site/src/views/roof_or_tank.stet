// Whether the next step for the chosen tank should be more roof, or a larger tank.
import ../household
import ../results
import ../rules/advice { Comparison }
import ../rules/words
import ./missing_days { MissingDaysCaveat }
import ./number_field { NumberField }
import ./size_picker { SizePicker }

pub view RoofOrTank() {
  <section class="sheet" id="roof-or-tank">
    <h2>"More roof, or more tank?"</h2>
    <SizePicker label="Tank to improve on"/>
    <NumberField
      label="Roof that could be added, such as a kitchen or a cowshed"
      unit="m²"
      amount={household.spare_roof}
      least={0}
      most={household.max_roof}
      on.enter={household.set_spare_roof(value)}
    />
    if household.spare_roof == 0 { <TankAlone/> } else { <RoofAgainstTank/> }
    <MissingDaysCaveat consequence={:overstated_gain}/>
  </section>
}

view RoofAgainstTank() {
  live shown = results.comparison.shown

  <ul>
    <TankBars/>
    <Bar
      label="{household.spare_roof.with_commas()} m² more roof"
      empty_days={@shown.with_more_roof}
    />
  </ul>
  <p class="advice">
    <strong>{conclusion(@shown)}</strong>
    if @shown.as_it_is > 0 { " " <BreakEven/> }
    if results.comparison.from_empty is some(from_empty) {
      sentence = conclusion(from_empty)
      " "
      <span class="from-empty">
        "The larger tank only wins because it starts full. From an empty start, {sentence[..1].lower_ascii()}{sentence[1..]}"
      </span>
    }
  </p>
}

fn conclusion(found: Comparison) -> Text {
  lead = words.empty_days((found.with_more_roof - found.with_more_tank).abs())
  match found.better() {
    :no_need => "This tank never fails in the record, so it needs neither."
    :roof => "More roof helps more, by {lead}."
    :tank => "More tank helps more, by {lead}."
    :both_the_same => "The two help equally."
    :neither_helps => "Neither of these saves a single day."
  }
}

// A tank that never fails can be matched, but not beaten.
view BreakEven() {
  live goal = if results.comparison.shown.with_more_tank == 0 { "match" } else { "beat" }

  if results.roof_to_add is some(area) {
    "It takes {area.with_commas()} m² more roof to {@goal} the larger tank."
  } else {
    "Even {results.furthest_growth} times the roof wouldn't {@goal} the larger tank."
  }
}

// With no roof to add, the larger tank is only compared with things as they are.
view TankAlone() {
  <ul><TankBars/></ul>
  <p class="advice">
    <strong>"There's no roof to add. {conclusion_for_tank(results.comparison.shown)}"</strong>
    if results.comparison.from_empty is some(from_empty) {
      " "
      <span class="from-empty">
        "The larger tank only helps because it starts full. From an empty start, it saves {days_saved(from_empty)}."
      </span>
    }
  </p>
}

fn conclusion_for_tank(found: Comparison) -> Text {
  if found.as_it_is == 0 {
    return "This tank never fails in the record, so a larger one saves no empty days."
  }

  "A tank of {words.liters(results.larger_size)} saves {days_saved(found)}."
}

fn days_saved(found: Comparison) -> Text {
  count = found.as_it_is - found.with_more_tank
  if count == 0 { "no empty days" } else { words.empty_days(count) }
}

view TankBars() {
  live shown = results.comparison.shown

  <Bar label="As it is" empty_days={@shown.as_it_is}/>
  <Bar label="A tank of {words.liters(results.larger_size)}" empty_days={@shown.with_more_tank}/>
}

view Bar(label: Str, empty_days: Size) {
  live most = results.comparison.shown.as_it_is

  <li>
    <span>{label}</span>
    <span class="track">
      if empty_days > 0 {
        <span style.width="{empty_days * 100 / max(@most, 1)}%"></span>
      }
    </span>
    <span class="count">{words.empty_days(empty_days)}</span>
  </li>
}
