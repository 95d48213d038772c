// Every time that the chosen tank runs dry, as a calendar and as a list.
import extra/data_table
import ../focus
import ../rain_source
import ../results { YearFigures }
import ../rules/shapes
import ../rules/span { Span }
import ../rules/tank { Run }
import ../rules/words
import ./size_picker { SizePicker }

pub view DrySpells() {
  live run = results.chosen_run
  live empty_runs = results.empty_runs

  <section class="sheet" id="dry-spells">
    <header>
      <h2>"Every dry spell"</h2>
      <SizePicker label="Tank whose dry spells are shown"/>
    </header>
    <p class="hint">
      "A tank of {words.liters(@run.tank.capacity)} "
      if @empty_runs.is_empty() {
        "never runs dry in this record. A future drought could still be worse."
      } else {
        "runs dry {words.counted(@empty_runs.size, "time", "times")}. Pick a year or a spell to see it in the chart."
      }
    </p>
    <div class="both">
      <Calendar run={@run} empty_runs={@empty_runs}/>
      if not @empty_runs.is_empty() { <SpellList/> }
    </div>
  </section>
}

view Calendar(run: Run, empty_runs: [Span]) {
  <div class="calendar">
    <div class="heading" aria-hidden="true">
      <span></span>
      <span class="months">
        for month in 1..=12 { <span>{words.month(month).first_bytes(1)}</span> }
      </span>
      <span>"Rain"</span>
      <span>"Empty"</span>
    </div>
    for figures in results.year_figures key figures.year.number {
      <YearRow figures={figures} run={run} empty_runs={empty_runs}/>
    }
    <ul class="legend">
      <li class="key-pale-water">"Water"</li>
      <li class="key-empty">"Empty"</li>
      <li class="key-drought">"The drought that sets the size"</li>
    </ul>
  </div>
}

view YearRow(figures: YearFigures, run: Run, empty_runs: [Span]) {
  live days = figures.year.span
  live first_day = rain_source.record.date_of(@days.from).day_of_year() - 1
  live rain = "{figures.millimeters.to_fixed(0)} mm"
  live name = words.year(figures.year.number)

  <button
    class="plain year"
    aria-label="{@name}: {@rain}, {words.empty_days(figures.empty_days)}"
    on.click={focus.visit_exactly(@days)}
  >
    <span>{@name}</span>
    <span class="strip">
      <svg viewBox="{-@first_day} 0 366 {run.tank.capacity}" preserveAspectRatio="none">
        <path class="water" d={shapes.low_water(run, @days)}/>
      </svg>
      <svg viewBox="{-@first_day} 0 366 1" preserveAspectRatio="none">
        <path class="worst" d={shapes.bands([results.findings.drought.span], @days)}/>
        <path class="dry" d={shapes.bands(empty_runs, @days)}/>
      </svg>
    </span>
    <span>{@rain}</span>
    <span class.has-failed={figures.empty_days > 0}>"{figures.empty_days}"</span>
  </button>
}

view SpellList() {
  var query = data_table.Query { page_size: 10 }
  live columns = [
    data_table.column("from", "Runs dry on"),
    data_table.column("days", "Days"),
    data_table.column("short", "Short by"),
  ]
  live table = data_table.table(
    results.dry_spells,
    row => "{row.from}",
    @columns,
    @query,
    default_sort: "-days",
    on.query: @query = value,
  )

  <div class="spell-list screen-only">
    <data_table.Table table={@table} label="Dry spells" cards={false}>
      view cell(row, field) {
        match field {
          "from" => <button
            class="link"
            on.click={focus.visit(Span { from: row.from, to: row.from + row.days })}
          >
            {words.date(rain_source.record.date_of(row.from))}
          </button>
          "days" => "{row.days.with_commas()}"
          else => "{words.liters(row.short)}"
        }
      }
    </data_table.Table>
    <data_table.Footer table={@table}/>
  </div>
}
