import random
import test_tabs { css, open_tab, wait }
import ../helpers {
  begin_paste, first_day_field, open_with_saved_rain, paste_days, paste_rain, text_of,
}

with test_tabs

test "a paste is described before it's used" {
  tab = open_tab("/")
  tab.click("Paste real rain")
  expect tab.is_disabled("Use this rain")
  tab.type("Daily rainfall", "date,mm\n01/02/2020,4\n04/02/2020,2.5")
  expect tab.texts(css("#paste-preview p")) == [
    "4 days: 1 Feb 2020 to 4 Feb 2020, with 6.5 mm in all.",
    "The wettest day is 1 Feb 2020, with 4 mm. If that's a station's code for a missing day, write NA in its place.",
    "The record has no reading for 2 days. It's assumed that no rain fell then.",
  ]
}

test "a mistake is pointed out by its line, and can't be used" {
  tab = open_tab("/")
  tab.click("Paste real rain")
  tab.type("Daily rainfall", "1\n2\n3 mm")
  expect text_of(tab, "#paste-preview p").starts_with("Line 3 ")
  expect tab.is_disabled("Use this rain")
}

test "closing the dialog keeps the paste, and leaves the rain as it was" {
  tab = open_tab("/")
  before = text_of(tab, "#rain-summary")
  tab.click("Paste real rain")
  tab.type("Daily rainfall", "1\n2")
  tab.press("escape")
  expect text_of(tab, "#rain-summary") == before
  tab.click("Paste real rain")
  expect tab.value("Daily rainfall") == "1\n2"
}

test "bare amounts start on the day that's given" {
  tab = open_tab("/")
  begin_paste(tab, "2\n".repeat(1461))
  tab.type(first_day_field, "9999-01-01")
  expect tab.is_disabled("Use this rain")
  tab.type(first_day_field, "2015-06-01")
  tab.click("Use this rain")
  expect text_of(tab, "#rain-summary") == "1 Jun 2015 to 31 May 2019, with 731 mm a year."
}

test "a dropped file is read, unless it isn't text" {
  tab = open_tab("/")
  tab.click("Paste real rain")
  tab.add_file("rain.xlsx", "application/zip", [0x50, 0x4b, 0xff, 0xfe])
  tab.add_file("rain.csv", "text/csv", "2020-01-01,7".bytes)
  tab.drop_files("Daily rainfall", ["rain.xlsx"])
  wait(1s)
  expect text_of(tab, "#paste-preview p").starts_with("That file isn't a text file")
  tab.drop_files("Daily rainfall", ["rain.csv"])
  wait(1s)
  expect tab.texts(css("#paste-preview p")) == [
    "1 day: 1 Jan 2020, with 7.0 mm in all.",
    "The wettest day is 1 Jan 2020, with 7 mm. If that's a station's code for a missing day, write NA in its place.",
  ]
}

test "other made-up rain gives another answer, and is still called made up" {
  tab = open_tab("/")
  before = text_of(tab, ".answer h2")
  tab.click("Make up another")
  expect text_of(tab, ".answer h2") != before
  expect text_of(tab, ".caveats li").starts_with("This rain is made up")
}

test "the climate that's chosen is the one that's made up" {
  tab = open_tab("/")
  var yearly = List<Int>()
  for climate in ["lodwar", "kitui", "kisumu"] {
    tab.type("Rainfall record", climate)
    (_, amount) = text_of(tab, "#rain-summary").cut_text("with ")
    yearly.push((amount else "").replace(" mm a year.", "").replace(",", "").to_int() else 0)
  }

  expect 0 < yearly[0] < 300 and 600 < yearly[1] < 900 and 1200 < yearly[2]
}

test "one paste's first day isn't given to the next" {
  tab = open_tab("/")
  tab.click("Paste real rain")
  tab.type("Daily rainfall", "1")
  tab.type(first_day_field, "2015-06-01")
  tab.click("Use this rain")
  paste_rain(tab, "2")
  expect text_of(tab, "#rain-summary") == "1 Jan, year 1, with 2.0 mm in all."
}

test "the preview owns up to a single missing day" {
  tab = open_tab("/")
  tab.click("Paste real rain")
  tab.type("Daily rainfall", "1\nNA")
  expect text_of(tab, "#paste-preview .warning").contains("no reading for 1 day.")
}

test "less than a year's rain isn't scaled up to a year" {
  tab = open_tab("/")
  paste_days(tab, "1", 364)
  expect text_of(tab, "#rain-summary").ends_with("with 364.0 mm in all.")
  paste_days(tab, "1", 365)
  expect text_of(tab, "#rain-summary").ends_with("with 365 mm a year.")
}

test "days that are left off either end of a bare column are owned up to" {
  tab = open_tab("/")
  begin_paste(tab, "mm\nNIL\n\n3\n4\n\n\n")
  expect tab.texts(css("#paste-preview p")) == [
    "2 days: 1 Jan, year 1 to 2 Jan, year 1, with 7.0 mm in all.",
    "The wettest day is 2 Jan, year 1, with 4 mm. If that's a station's code for a missing day, write NA in its place.",
    "This leaves out 3 lines at the top. If a day is left out, write 0 or NA for it, or all the rain will land too early.",
    "This leaves out 2 blank lines at the end. If the days go on, write 0 or NA on the last.",
  ]
}

type Cell = Int where 0 <= it < 10
type Cells = List<Cell> where it.size <= 4

// A day's place in a bare column is its only date, so a line that goes unnoticed moves the rest.
test "each line of a bare column is a day, or is said to be left out" (above: Cells, below: Cells) {
  cells = ["0", "NA", "", " ", "NIL", "#N/A", "--", "mm", "1991", "<0.1"]
  lines = above.map(cell => cells[cell]) + ["7"] + below.map(cell => cells[cell % 4])
  tab = open_with_saved_rain([0])
  begin_paste(tab, "{lines.join("\n")}\n")

  // A word can only be a heading if it's above the first day, and the last two cells never are.
  first_day = above.find_where(cell => cell < 2) else above.size
  is_refused = above.any(cell => cell >= 8) or above[first_day..].any(cell => cell >= 4)
  expect tab.is_disabled("Use this rain") == is_refused
  if not is_refused {
    notes = tab.texts(css("#paste-preview p:not(.wettest)"))
      .filter(note => not note.contains("no reading for"))
    expect notes.sum(first_number_in) == lines.size
  }
}

fn first_number_in(note: Text) -> Int {
  note.words().list().filter_map(word => word.to_int()).first() else panic("a note has a count")
}

test "rain that's being typed in outlasts a reload" {
  tab = open_with_saved_rain([0])
  tab.click("Paste real rain")
  tab.type("Daily rainfall", "1\n2")
  tab.reload()
  tab.click("Paste real rain")
  expect tab.value("Daily rainfall") == "1\n2"
}

type Step = type_rain | type_date | cancel | reload | accept | accept_and_undo

test "no run of steps loses the rain in the dialog, or the record before it" {
  set_time_limit(120s)
  var rng = random.new(each(1, 2, 3)), typed = "", first_day = "", kept = "0"
  tab = open_with_saved_rain([0])
  tab.click("Paste real rain")
  for count in 1..=30 {
    step = Step.all[rng.below(Step.all.size)]
    match step {
      :type_rain => {
        typed = "{count}"
        tab.type("Daily rainfall", typed)
      }
      :type_date => {
        first_day = "{2000 + count}-06-01"
        tab.type(first_day_field, first_day)
      }
      :cancel => tab.click("Cancel")
      :reload => tab.reload()
      :accept | :accept_and_undo => {
        if typed == "" { continue }
        tab.click("Use this rain")
        if step == :accept { kept = copy typed } else { tab.click("Undo") }
        (typed, first_day) = ("", "")
      }
    }

    if step is not :type_rain | :type_date { tab.click("Paste real rain") }
    expect tab.value("Daily rainfall") == typed and tab.value(first_day_field) == first_day
    expect text_of(tab, "#rain-summary").ends_with("with {kept}.0 mm in all.")
  }
}

test "a year of monthly totals is refused, and daily rain is asked for" {
  form = each("1995,MM,40", "1995-MM-01,40")
  months = List.filled_by(12, at => form.replace("MM", (at + 1).zero_pad(2)))
  tab = open_with_saved_rain([0])
  begin_paste(tab, months.join("\n"))
  expect text_of(tab, "#paste-preview p")
    == "These look like monthly totals. Daily rain is needed, with one day on each line."
  expect tab.is_disabled("Use this rain")
}

test "the preview names the wettest day, and the earliest of equals" {
  tab = open_with_saved_rain([0])
  begin_paste(tab, "1995-01-01,3\n1995-01-02,99.9\n1995-01-03,99.9")
  expect text_of(tab, ".wettest").starts_with("The wettest day is 2 Jan 1995, with 99.9 mm.")
  expect not tab.is_disabled("Use this rain")
}

test "the preview names a wettest day only if some rain fell" {
  tab = open_with_saved_rain([0])
  tab.click("Paste real rain")
  tab.type("Daily rainfall", "0\nTr\n999.9")
  expect not tab.is_disabled("Use this rain") and tab.count(css(".wettest")) == 0
  tab.type("Daily rainfall", "0\n0.01\n999.9")
  expect text_of(tab, ".wettest").starts_with("The wettest day is 2 Jan, year 1, with 0.01 mm.")
}

test "a sheet with decimal commas and empty rows is used, and its missing day is listed" {
  tab = open_with_saved_rain([0])
  begin_paste(tab, "1995-01-01;3,5\n1995-01-02;-99,9\n1995-01-03;2\n;\n;")
  expect text_of(tab, "#paste-preview .success")
    == "3 days: 1 Jan 1995 to 3 Jan 1995, with 5.5 mm in all."
  tab.click("Use this rain")
  expect text_of(tab, "#gaps li") == "2 Jan 1995, 1 day"
}

test "each kind of refusal is put in its own words" {
  tab = open_with_saved_rain([0])
  tab.click("Paste real rain")
  for (text, refusal) in [
    ("2020-01-01,1\n1/1/2020,2", "Line 2 has a date that has already been given."),
    ("2020-01-01,1\n2", "Line 2 isn't like the first. Give every line a date, or none."),
    (
      "2020,2,26,0\n2020,2,27",
      "Line 2 doesn't have the same columns as the first day. Write NA where there's no reading.",
    ),
    (
      "2020-01-01,1\n2021-02-29,1",
      "Line 2 has a date that can't be read. Write 2019-03-27 or 27/03/2019.",
    ),
    ("2020-01-01,1\n2120-01-02,1", "That covers more than 100 years. Check for a mistyped year."),
  ] {
    tab.type("Daily rainfall", text)
    expect text_of(tab, "#paste-preview p") == refusal and tab.is_disabled("Use this rain")
  }
}
