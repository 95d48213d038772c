// What each step up in size buys the family.
import extra/data_table
import ../household
import ../rain_source
import ../results
import ../rules/empty_start { Paired }
import ../rules/summary { Summary }
import ../rules/words
import ./costs_table { CostsTable }
import ./missing_days { MissingDaysCaveat }

pub view SizesTable() {
  live columns = [
    data_table.column("shown.capacity", "Tank", sortable: false),
    data_table.column("shown.empty_days", "Empty days", sortable: false),
    data_table.column("shown.days_saved", "This step buys", sortable: false),
    data_table.column("shown.failed_years", "Years it runs dry", sortable: false),
    data_table.column("shown.longest_run", "Longest empty", sortable: false),
    data_table.column("shown.jerrycans", "Jerrycans to fetch", sortable: false),
  ]
  live table = data_table.table(results.summaries, row => "{row.shown.capacity}", @columns)
  live most_empty_days = results.summaries.first()?.shown.empty_days else 0

  <section class="sheet" id="sizes">
    <h2>"What each size buys"</h2>
    <p class="hint">
      "These are totals for all {words.length_of(rain_source.record)}. On an empty day, the tank can't give all that the family needs."
    </p>
    <data_table.Table table={@table} label="What each size buys">
      view cell(row, field) {
        match field {
          "shown.capacity" => <strong>{words.liters(row.shown.capacity)}</strong>
          "shown.empty_days" => <EmptyDays row={row.shown} most={@most_empty_days}/>
          "shown.days_saved" => <Gain row={row}/>
          "shown.failed_years" => "{row.shown.failed_years} of {results.years.size}"
          "shown.longest_run" => "{words.days(row.shown.longest_run)}"
          else => "{row.shown.jerrycans.with_commas()}"
        }
      }
    </data_table.Table>
    <MissingDaysCaveat consequence={:overstated_gain}/>
    if not household.sizes.prices.is_empty() or household.jerrycan_price is not none {
      <CostsTable/>
    }
  </section>
}

view Gain(row: Paired<Summary>) {
  <span class="gain">
    {gain(row.shown.days_saved)}
    if row.from_empty?.days_saved is some(days) {
      " "
      <small class="from-empty">
        "From an empty start: {if days == 0 { "nothing" } else { words.days(days) }}"
      </small>
    }
  </span>
}

fn gain(days_saved: Int?) -> Text {
  match days_saved {
    none => "–"
    some(0) => "Nothing"
    some(days) => "{words.days(days)} of water"
  }
}

view EmptyDays(row: Summary, most: Int) {
  if row.is_sufficient {
    <span class="badge success">"None: sufficient"</span>
  } else {
    <span class="tally">
      {row.empty_days.with_commas()}
      <span class="track"><span style.width="{row.empty_days * 100 / max(most, 1)}%"></span></span>
    </span>
  }
}
