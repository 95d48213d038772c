// What each size costs, and whether the step up to it pays for itself.
import fields
import extra/data_table
import ../household
import ../rain_source
import ../results
import ../rules/empty_start { Paired }
import ../rules/payback { Costs, Step }
import ../rules/words
import ./missing_days { MissingDaysCaveat }

data Row { size: Text, price: Text, fetching: Text, step: Text, saved_from_empty: Int? }

Row is fields.Fields

fn row_for(paired: Paired<Costs>) -> Row {
  costs = paired.shown
  Row {
    size: words.liters(costs.capacity),
    price: costs.price?.with_commas() else "Unknown",
    fetching: costs.fetching?.with_commas() else "Unknown",
    step: costs.step.map(step => conclusion(step)) else "–",
    saved_from_empty: paired.from_empty?.step?.saved,
  }
}

fn conclusion(step: Step) -> Text {
  from = if step.from is some(smaller) { words.liters(smaller) } else { "fetching all the water" }
  (extra, saved) = (step.extra_price.with_commas(), step.saved.with_commas())
  sums = if step.from is none {
    "It costs {extra}, and saves {saved} against {from}."
  } else {
    "It costs {extra} more than {from}, and saves {saved}."
  }

  match step.payback {
    :costs_no_more => "It costs no more than {from}."
    :pays(some(years)) => "Pays for itself in {words.counted(years, "year", "years")}. {sums}"
    :pays(none) => "Pays for itself within the record. {sums}"
    :does_not_pay => "Doesn't pay for itself within the record. {sums}"
  }
}

pub view CostsTable() {
  live is_fetching_unknown = household.jerrycan_price is none
  live columns = [
    data_table.column("size", "Tank", sortable: false, numeric: true),
    data_table.column("price", "Price", sortable: false, numeric: true),
    data_table.column(
      "fetching",
      "Its jerrycans cost",
      sortable: false,
      hidden: @is_fetching_unknown,
      numeric: true,
    ),
    data_table.column("step", "The step up to it", sortable: false, hidden: @is_fetching_unknown),
  ]
  live rows = results.costs.map(row_for)
  live table = data_table.table(@rows, row => row.size, @columns)

  <div id="costs">
    <h3>"What each size costs"</h3>
    <p class="hint">
      if @is_fetching_unknown {
        "These are shillings. A jerrycan has no price, so there's no telling whether a step pays for itself."
      } else {
        "These are shillings. The jerrycans, and what a step saves on them, are for all {words.length_of(rain_source.record)}."
      }
    </p>
    <data_table.Table table={@table} label="What each size costs">
      view cell(row, field) {
        match field {
          "size" => <strong>{row.size}</strong>
          "price" => "{row.price}"
          "fetching" => "{row.fetching}"
          else => <StepUp row={row}/>
        }
      }
    </data_table.Table>
    <MissingDaysCaveat consequence={:overstated_gain}/>
  </div>
}

view StepUp(row: Row) {
  <span class="step">
    {row.step}
    if row.saved_from_empty is some(saved) {
      " "
      <span class="from-empty">
        "From an empty start it would save {saved.with_commas()}, and wouldn't pay for itself."
      </span>
    }
  </span>
}
