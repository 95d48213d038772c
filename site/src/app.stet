// Thirty Years of Tank: decades of daily rain, run through one household's roof and tank.
import icons { Icon }
import ./views/accounts { Accounts }
import ./views/answer { Answer }
import ./views/chart { Chart }
import ./views/drought_story { DroughtStory }
import ./views/dry_spells { DrySpells }
import ./views/holidays_form { HolidaysForm }
import ./views/home_form { RoofForm, UseForm }
import ./views/rain_form { RainForm }
import ./views/roof_or_tank { RoofOrTank }
import ./views/sizes_table { SizesTable }
import ./views/tanks_form { TanksForm }

view Page() {
  <div class="page">
    <header class="masthead">
      <h1><Icon name={icons.cloud_rain}/>"Thirty Years of Tank"</h1>
      <p>"What a bigger rainwater tank would really buy"</p>
    </header>
    <main>
      <Answer/>
      <aside class="entries" aria-label="The household">
        <RoofForm/>
        <UseForm/>
        <HolidaysForm/>
        <RainForm/>
        <TanksForm/>
      </aside>
      <div class="evidence">
        <Chart/>
        <SizesTable/>
        <div class="pair">
          <DroughtStory/>
          <RoofOrTank/>
        </div>
        <DrySpells/>
        <Accounts/>
      </div>
    </main>
  </div>
}
