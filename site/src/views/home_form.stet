// The roof, and what the family uses.
import icons { Icon }
import ../plan
import ../rain_source
import ../results
import ../rules/household
import ../rules/words
import ./number_field { NumberField }

pub view RoofForm() {
  <section>
    <h2><Icon name={icons.house}/>"Roof"</h2>
    <NumberField
      label="Area with gutters"
      unit="m²"
      amount={plan.roof_area}
      most={plan.max_roof}
      on.enter={plan.set_roof_area(value)}
    />
    <NumberField
      label="Share of rain caught"
      unit="%"
      amount={plan.roof.caught_percent}
      most={100}
      on.enter={plan.set_caught_percent(value)}
    />
    <p class="hint" id="roof-yield">
      "Measure the ground that it covers. This roof collects {words.yearly_liters(rain_source.record, results.findings.collected)}."
    </p>
  </section>
}

pub view UseForm() {
  <section>
    <h2><Icon name={icons.users}/>"Daily use"</h2>
    <NumberField
      label="In term time"
      unit="L"
      amount={plan.habits.term_use}
      most={household.max_use}
      on.enter={plan.set_term_use(value)}
    />
    <NumberField
      label="In school holidays"
      unit="L"
      amount={plan.habits.holiday_use}
      most={household.max_use}
      on.enter={plan.set_holiday_use(value)}
    />
    <p class="hint" id="yearly-use">
      "A jerrycan is 20 L. The family needs {words.yearly_liters(rain_source.record, results.findings.wanted)}."
    </p>
  </section>
}
