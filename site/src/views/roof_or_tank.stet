// Whether the next step for the chosen tank should be more roof, or a larger tank.
import ../household
import ../rain_source
import ../results
import ../rules/advice { Comparison }
import ../rules/empty_start
import ../rules/tank { Capacity, Tank }
import ../rules/words
import ./missing_days { MissingDaysCaveat }
import ./number_field { NumberField }
import ./size_picker { SizePicker }

// The search for a roof that would do as well stops at this many times the present one, unless
// the family could add more than that.
const furthest_growth = 5

pub view RoofOrTank() {
  live chosen = Tank {
    capacity: household.sizes.chosen,
    start: household.start,
    tap: household.tap,
  }

  live larger = household.sizes.step_up()
  live found = compare(@chosen, @larger)
  live unfilled = compare(Tank { ..@chosen, start: :empty }, @larger)

  <section class="sheet" id="roof-or-tank">
    <h2>"More roof, or more tank?"</h2>
    <SizePicker label="Tank to improve on"/>
    <NumberField
      label="Roof that could be added, such as a kitchen or a cowshed"
      unit="m²"
      amount={household.spare_roof}
      least={0}
      most={household.max_roof}
      on.enter={household.set_spare_roof(value)}
    />
    <ul>
      <Bar label="As it is" empty_days={@found.as_it_is} most={@found.as_it_is}/>
      <Bar
        label="A tank of {words.liters(@larger)}"
        empty_days={@found.with_more_tank}
        most={@found.as_it_is}
      />
      if household.spare_roof > 0 {
        <Bar
          label="{household.spare_roof.with_commas()} m² more roof"
          empty_days={@found.with_more_roof}
          most={@found.as_it_is}
        />
      }
    </ul>
    <p class="advice">
      if household.spare_roof == 0 {
        <strong>"There's no roof to add. {tank_alone(@found, @larger)}"</strong>
      } else {
        <strong>{conclusion(@found)}</strong>
        if @found.as_it_is > 0 {
          " " <BreakEven chosen={@chosen} to_beat={@found.with_more_tank}/>
        }
      }
      if empty_start.overturns(@found, @unfilled) {
        " " <FromEmpty unfilled={@unfilled}/>
      }
    </p>
    <MissingDaysCaveat consequence={:overstated_gain}/>
  </section>
}

fn compare(chosen: Tank, larger: Capacity) -> Comparison {
  advice.compare(
    results.conditions,
    household.roof,
    chosen,
    household.roof_area + household.spare_roof,
    larger,
  )
}

fn conclusion(found: Comparison) -> Text {
  lead = words.empty_days((found.with_more_roof - found.with_more_tank).abs())
  match found.better() {
    :no_need => "This tank never fails in the record, so it needs neither."
    :roof => "More roof helps more, by {lead}."
    :tank => "More tank helps more, by {lead}."
    :both_the_same => "The two help equally."
    :neither_helps => "Neither of these saves a single day."
  }
}

fn tank_alone(found: Comparison, larger: Capacity) -> Text {
  if found.as_it_is == 0 {
    return "This tank never fails in the record, so a larger one saves no empty days."
  }

  "A tank of {words.liters(larger)} saves {days_saved(found)}."
}

fn days_saved(found: Comparison) -> Text {
  count = found.as_it_is - found.with_more_tank
  if count == 0 { "no empty days" } else { words.empty_days(count) }
}

view FromEmpty(unfilled: Comparison) {
  <span class="from-empty">
    if household.spare_roof == 0 {
      "The larger tank only helps because it starts full. From an empty start, it saves {days_saved(unfilled)}."
    } else {
      sentence = conclusion(unfilled)
      "The larger tank only wins because it starts full. From an empty start, {sentence[..1].lower_ascii()}{sentence[1..]}"
    }
  </span>
}

// The roof at which the answer tips over. A tank that never fails can be matched, but not beaten.
view BreakEven(chosen: Tank, to_beat: Size) {
  live extra = advice.roof_to_add(
    results.conditions,
    household.roof,
    chosen,
    to_beat,
    max(household.roof_area * furthest_growth, household.roof_area + household.spare_roof),
  )
  live goal = if to_beat == 0 { "match" } else { "beat" }

  if @extra is some(area) {
    "It takes {area.with_commas()} m² more roof to {@goal} the larger tank."
  } else {
    "Even {furthest_growth} times the roof wouldn't {@goal} the larger tank."
  }
}

view Bar(label: Str, empty_days: Size, most: Size) {
  <li>
    <span>{label}</span>
    <span class="track">
      if empty_days > 0 {
        <span style.width="{empty_days * 100 / max(most, 1)}%"></span>
      }
    </span>
    <span class="count">{words.empty_days(empty_days)}</span>
  </li>
}
