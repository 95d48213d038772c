// The roof, and what the family uses.
import icons { Icon }
import ../household
import ../rain_source
import ../results
import ../rules/daily_water
import ../rules/jerrycan
import ../rules/words
import ./number_field { NumberField }

pub view RoofForm() {
  <section>
    <h2><Icon name={icons.house}/>"Roof"</h2>
    <NumberField
      label="Area with gutters"
      unit="m²"
      amount={household.roof_area}
      most={household.max_roof}
      on.enter={household.set_roof_area(value)}
    />
    <NumberField
      label="Share of rain caught"
      unit="%"
      amount={household.roof.caught_percent}
      most={100}
      on.enter={household.set_caught_percent(value)}
    />
    <p class="hint" id="roof-yield">
      "Measure the ground that it covers. This roof collects {words.yearly_liters(rain_source.record, results.findings.collected)}."
    </p>
  </section>
}

pub view UseForm() {
  <section>
    <h2><Icon name={icons.users}/>"Daily use"</h2>
    <NumberField
      label="In term time"
      unit="L"
      amount={household.habits.term_use}
      most={daily_water.max_use}
      on.enter={household.set_term_use(value)}
    />
    <NumberField
      label="In school holidays"
      unit="L"
      amount={household.habits.holiday_use}
      most={daily_water.max_use}
      on.enter={household.set_holiday_use(value)}
    />
    <p class="hint" id="yearly-use">
      "A jerrycan is {words.liters(jerrycan.liters)}. The family needs {words.yearly_liters(rain_source.record, results.findings.wanted)}."
    </p>
  </section>
}
