// What each step up in size buys the family.
import extra/data_table
import ../household
import ../rain_source
import ../results
import ../rules/empty_start
import ../rules/summary { Summary }
import ../rules/words
import ./costs_table { CostsTable }
import ./missing_days { MissingDaysCaveat }

pub view SizesTable() {
  live columns = [
    data_table.column("capacity", "Tank", sortable: false),
    data_table.column("empty_days", "Empty days", sortable: false),
    data_table.column("days_saved", "This step buys", sortable: false),
    data_table.column("failed_years", "Years it runs dry", sortable: false),
    data_table.column("longest_run", "Longest empty", sortable: false),
    data_table.column("jerrycans", "Jerrycans to fetch", sortable: false),
  ]
  live rows = summary.summarize(rain_source.record, results.runs)
  live unfilled = summary.summarize(rain_source.record, results.unfilled_runs)
  live table = data_table.table(@rows, row => "{row.capacity}", @columns)
  live years = rain_source.record.years().size

  <section class="sheet" id="sizes">
    <h2>"What each size buys"</h2>
    <p class="hint">
      "These are totals for all {words.length_of(rain_source.record)}. On an empty day, the tank can't give all that the family needs."
    </p>
    <data_table.Table table={@table} label="What each size buys">
      view cell(row, field) {
        match field {
          "capacity" => <strong>{words.liters(row.capacity)}</strong>
          "empty_days" => <EmptyDays row={row} most={@rows.first()?.empty_days else 0}/>
          "days_saved" => <Gain row={row} unfilled={@unfilled}/>
          "failed_years" => "{row.failed_years} of {@years}"
          "longest_run" => "{words.days(row.longest_run)}"
          else => "{row.jerrycans.with_commas()}"
        }
      }
    </data_table.Table>
    <MissingDaysCaveat consequence={:overstated_gain}/>
    if not household.sizes.prices.is_empty() or household.jerrycan_price is not none {
      <CostsTable summaries={@rows} unfilled={@unfilled}/>
    }
  </section>
}

view Gain(row: Summary, unfilled: [Summary]) {
  live same_size = unfilled.first_where(other => other.capacity == row.capacity)

  <span class="gain">
    {gain(row.days_saved)}
    if @same_size is some(other) and empty_start.fewer_days(row, other) is some(days) {
      " "
      <small class="from-empty">
        "From an empty start: {if days == 0 { "nothing" } else { words.days(days) }}"
      </small>
    }
  </span>
}

fn gain(days_saved: Int?) -> Text {
  match days_saved {
    none => "–"
    some(0) => "Nothing"
    some(days) => "{words.days(days)} of water"
  }
}

view EmptyDays(row: Summary, most: Int) {
  if row.is_sufficient {
    <span class="badge success">"None: sufficient"</span>
  } else {
    <span class="tally">
      {row.empty_days.with_commas()}
      <span class="track"><span style.width="{row.empty_days * 100 / max(most, 1)}%"></span></span>
    </span>
  }
}
