// The choice of rainfall, and the dialog that takes a pasted record.
import icons { Icon }
import json { Json }
import storage
import time { Date }
import uploads
import widgets/dialog
import ../rain_source
import ../rules/made_up { Climate }
import ../rules/paste_refusals
import ../rules/pasted { LeftOut }
import ../rules/rainfall { Record }
import ../rules/words
import ./missing_days

data Draft { text: Text = "", first_date: Date? = none }

Draft is Json

// It's kept for this tab alone, where a large file can't take the room that the record needs.
live draft = storage.slot("paste", Draft {}, area: :tab, shows_notice: false)

// These outlast the dialog and a reload, so that neither loses a long paste.
var text = @draft.value.text
var first_date = @draft.value.first_date

task keep_draft {
  restart on @text, @first_date

  @draft.set(Draft { text: @text, first_date: @first_date })
}

type Preview = readable(Record, LeftOut) | unreadable(Text)

// A hundred years of dated lines come to under a megabyte.
const max_file_bytes = 5_000_000

pub view RainForm() {
  var is_pasting = false

  fn choose(name: Str) {
    if Climate.from_name(name) is some(climate) {
      rain_source.make_up(climate)
    } else {
      rain_source.use_pasted()
    }
  }

  <section>
    <h2><Icon name={icons.cloud_rain}/>"Rainfall"</h2>
    <select
      aria-label="Rainfall record"
      value={if rain_source.is_made_up { rain_source.climate.name } else { "pasted" }}
      on.change={choose(value)}
    >
      if rain_source.has_pasted { <option value="pasted">"Your pasted record"</option> }
      <optgroup label="Made up, with the seasons of">
        for climate in Climate.all {
          <option value={climate.name}>"Like {climate.label}"</option>
        }
      </optgroup>
    </select>
    <p class="hint" id="rain-summary">{summary_of(rain_source.record)}</p>
    <div class="row screen-only">
      <button class="small" on.click={@is_pasting = true}>"Paste real rain"</button>
      if rain_source.is_made_up {
        <button class="small" on.click={rain_source.make_up_again()}>"Make up another"</button>
      }
    </div>
    if @is_pasting { <PasteDialog on.close={@is_pasting = false}/> }
  </section>
}

fn summary_of(record: Record) -> Text {
  total = record.rain.sum()
  amount = if record.has_every_season() {
    "{((record.per_year(total) + 50) / 100).with_commas()} mm a year"
  } else {
    "{record.millimeters_in(record.whole()).to_fixed(1)} mm in all"
  }

  "{words.dates(record, record.whole())}, with {amount}."
}

fn preview_of(typed: Str, from: Date?) -> Preview {
  record = pasted.read(typed, from else rainfall.undated_start) catch problem {
    return :unreadable(paste_refusals.explanation(problem))
  }

  :readable(record, pasted.left_out(typed))
}

view PasteDialog(on.close) {
  var file_problem: Text? = none
  live preview = preview_of(@text, @first_date)

  action open_files(files: List<File>) {
    restart if running

    file = files.first() else return
    @file_problem = none
    if Files.size(file) <= max_file_bytes and await Files.read_text(file) is some(contents) {
      @text = contents
    } else {
      @file_problem =
        "That file isn't a text file of under 5 MB. Save the sheet as CSV, or copy its columns."
    }
  }

  fn accept() {
    :readable(record, _) = @preview else return
    rain_source.replace_pasted(record)
    (@text, @first_date) = ("", none)
    on.close()
  }

  <dialog.Dialog aria-label="Paste daily rainfall" class="paste" on.close={on.close()}>
    <form on.submit={accept()}>
      <h2>"Paste daily rainfall"</h2>
      <p class="muted">
        "Give one day on each line: a date and its millimeters, or just the millimeters. Dates are read day first, as in 27/03/2019, unless they begin with the year."
      </p>
      <uploads.DropZone on.files={open_files(value)}>
        <textarea
          aria-label="Daily rainfall"
          placeholder="2019-03-27, 0\n2019-03-28, 12.5\n2019-03-29, 3.1"
          spellcheck="false"
          autofocus
          value={edit @text}
          on.input={@file_problem = none}
        ></textarea>
      </uploads.DropZone>
      <label>
        "First day, if there are no dates"
        <input type="date" value={edit @first_date}/>
        <small>"It places the school holidays. Left blank, it's 1 January."</small>
      </label>
      <div role="status" id="paste-preview">
        if @file_problem is some(problem) {
          <p class="alert danger">{problem}</p>
        } else if not @text.is_blank() {
          <PreviewNote preview={@preview}/>
        }
      </div>
      <footer>
        <uploads.FileButton accept=".csv,.txt,.tsv" multiple={false} on.files={open_files(value)}>
          "Open a file"
        </uploads.FileButton>
        <button type="button" on.click={on.close()}>"Cancel"</button>
        <button class="primary" disabled={@preview is :unreadable(_)}>"Use this rain"</button>
      </footer>
    </form>
  </dialog.Dialog>
}

view PreviewNote(preview: Preview) {
  match preview {
    :unreadable(explanation) => <p class="alert danger">{explanation}</p>
    :readable(record, left_out) => {
      <p class="alert success">"{words.days(record.rain.size)}: {summary_of(record)}"</p>
      if record.wettest_day() is some(at) {
        <p class="alert wettest">
          "The wettest day is {words.date(record.date_of(at))}, with {words.millimeters(record.rain[at])}. If that's a station's code for a missing day, write NA in its place."
        </p>
      }
      if missing_days.warning(record, :assumed_dry) is some(warning) {
        <p class="alert warning">{warning}</p>
      }
      if left_out.above > 0 {
        <p class="alert warning">
          "This leaves out {words.counted(left_out.above, "line", "lines")} at the top. If a day is left out, write 0 or NA for it, or all the rain will land too early."
        </p>
      }
      if left_out.below > 0 {
        <p class="alert warning">
          "This leaves out {words.counted(left_out.below, "blank line", "blank lines")} at the end. If the days go on, write 0 or NA on the last."
        </p>
      }
    }
  }
}
