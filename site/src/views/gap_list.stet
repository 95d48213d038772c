// The longest runs of days with no reading.
import ../focus
import ../rain_source
import ../results
import ../rules/words

const most_listed = 5

pub view GapList() {
  live runs = results.longest_gaps
  live listed = min(@runs.size, most_listed)

  if not @runs.is_empty() {
    <section class="sheet" id="gaps">
      <h2>"Days with no reading"</h2>
      <p class="hint">
        "These are counted as dry, though it may have rained. The longest run is first."
      </p>
      <ol>
        for run in @runs[..@listed] key run.from {
          <li>
            <button class="link" on.click={focus.visit(run)}>
              {words.dates(rain_source.record, run)}
            </button>
            ", {words.days(run.length())}"
          </li>
        }
      </ol>
      if @runs.size > @listed {
        <p class="more">"And {words.counted(@runs.size - @listed, "more run", "more runs")}."</p>
      }
    </section>
  }
}
