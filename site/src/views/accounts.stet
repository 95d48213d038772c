// Every tank's water account, for the days that the chart shows.
import fields
import extra/data_table
import ../focus
import ../rain_source
import ../results
import ../rules/ledger { Ledger }
import ../rules/tank { Run }
import ../rules/words

data Row { capacity: Int, starting: Int, collected: Int, used: Int, spilled: Int, remaining: Int }

Row is fields.Fields

fn row_for(run: Run, account: Ledger) -> Row {
  Row {
    capacity: run.tank.capacity,
    starting: account.starting,
    collected: account.collected,
    used: account.used,
    spilled: account.spilled,
    remaining: account.remaining,
  }
}

pub view Accounts() {
  live columns = [
    data_table.column("capacity", "Tank", sortable: false),
    data_table.column("starting", "Starting water", sortable: false),
    data_table.column("collected", "+ Collected", sortable: false),
    data_table.column("used", "= Used", sortable: false),
    data_table.column("spilled", "+ Spilled", sortable: false),
    data_table.column("remaining", "+ Remaining", sortable: false),
  ]
  live rows = results.runs.map(run => row_for(run, ledger.account_for(run, focus.shown)))
  live table = data_table.table(@rows, row => "{row.capacity}", @columns)

  <section class="sheet" id="accounts">
    <h2>"Where every liter went"</h2>
    <p class="hint">
      "These are liters, for the days in the chart: {words.dates(rain_source.record, focus.shown)}."
    </p>
    <data_table.Table table={@table} label="Where every liter went">
      view cell(row, field) {
        match field {
          "capacity" => <strong>{words.liters(row.capacity)}</strong>
          "starting" => "{row.starting.with_commas()}"
          "collected" => "{row.collected.with_commas()}"
          "used" => "{row.used.with_commas()}"
          "spilled" => "{row.spilled.with_commas()}"
          else => "{row.remaining.with_commas()}"
        }
      }
    </data_table.Table>
  </section>
}
