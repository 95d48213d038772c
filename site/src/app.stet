// Thirty Years of Tank: decades of daily rain, run through one household's roof and tank.
import icons { Icon }
import widgets/toasts
import ./household
import ./views/accounts { Accounts }
import ./views/answer { Answer }
import ./views/chart { Chart }
import ./views/drought_story { DroughtStory }
import ./views/dry_spells { DrySpells }
import ./views/gap_list { GapList }
import ./views/holidays_form { HolidaysForm }
import ./views/method { Method }
import ./views/plans { Plans }
import ./views/prices_form { PricesForm }
import ./views/rain_form { RainForm }
import ./views/roof_and_use_forms { RoofForm, UseForm }
import ./views/roof_or_tank { RoofOrTank }
import ./views/sizes_table { SizesTable }
import ./views/tanks_form { TanksForm }

view Page() {
  <div class="page">
    <Masthead/>
    <main>
      <Answer/>
      <Chart/>
      <aside class="entries" id="household" aria-label="The household">
        <RoofForm/>
        <UseForm/>
        <HolidaysForm/>
        <RainForm/>
        <TanksForm/>
        <PricesForm/>
      </aside>
      <div class="evidence">
        <Plans/>
        <SizesTable/>
        <div class="pair">
          <DroughtStory/>
          <RoofOrTank/>
        </div>
        <GapList/>
        <DrySpells/>
        <Accounts/>
        <Method/>
      </div>
    </main>
    <toasts.ToastList/>
  </div>
}

view Masthead() {
  <header class="masthead">
    <h1><Icon name={icons.cloud_rain}/>"Thirty Years of Tank"</h1>
    <p>"What a bigger rainwater tank would really buy"</p>
    <div class="row end screen-only">
      <button class="ghost small to-household" on.click={Window.scroll_to("household")}>
        <Icon name={icons.house}/>"Household"
      </button>
      <button
        class="ghost small"
        disabled={household.is_untouched}
        on.click={household.start_over()}
      >
        <Icon name={icons.rotate_ccw}/>"Start over"
      </button>
      <button class="ghost small" on.click={Window.print()}>
        <Icon name={icons.printer}/>"Print"
      </button>
    </div>
  </header>
}
