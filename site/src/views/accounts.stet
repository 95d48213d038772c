// Every tank's water account, and the best plan's, for the days that the chart shows.
import fields
import extra/data_table
import ../focus
import ../rain_source
import ../results
import ../rules/ledger
import ../rules/span { Span }
import ../rules/tank { Run }
import ../rules/words

data Row { name: Text, starting: Int, collected: Int, used: Int, spilled: Int, remaining: Int }

Row is fields.Fields

fn row_for(name: Text, run: Run, days: Span) -> Row {
  account = ledger.account_for(run, days)
  Row {
    name,
    starting: account.starting,
    collected: account.collected,
    used: account.used,
    spilled: account.spilled,
    remaining: account.remaining,
  }
}

pub view Accounts() {
  live columns = [
    data_table.column("name", "Tank", sortable: false, numeric: true),
    data_table.column("starting", "Starting water", sortable: false),
    data_table.column("collected", "+ Collected", sortable: false),
    data_table.column("used", "= Used", sortable: false),
    data_table.column("spilled", "+ Spilled", sortable: false),
    data_table.column("remaining", "+ Remaining", sortable: false),
  ]
  live size_rows =
    results.runs.map(run => row_for(words.liters(run.tank.capacity), run, focus.shown))
  live plan_rows: List<Row> = if results.best_plan is some(best) {
    name = "Best plan: {words.tank_and_roof(best.run.tank.capacity, best.plan.added_roof)}"
    [row_for(name, best.run, focus.shown)]
  } else {
    []
  }

  live table = data_table.table(@size_rows + @plan_rows, row => row.name, @columns)

  <section class="sheet" id="accounts">
    <h2>"Where every liter went"</h2>
    <p class="hint">
      "These are liters, for the days in the chart: {words.dates(rain_source.record, focus.shown)}."
    </p>
    <data_table.Table table={@table} label="Where every liter went">
      view cell(row, field) {
        match field {
          "name" => <strong>{row.name}</strong>
          "starting" => "{row.starting.with_commas()}"
          "collected" => "{row.collected.with_commas()}"
          "used" => "{row.used.with_commas()}"
          "spilled" => "{row.spilled.with_commas()}"
          else => "{row.remaining.with_commas()}"
        }
      }
    </data_table.Table>
  </section>
}
