// The pasted record that's kept, and the Undo for one that's replaced.
import random
import test_tabs { open_tab, wait }
import ./helpers { open_small_example, open_with_saved_rain, paste_rain, text_of }

with test_tabs

test "a pasted record outlasts a reload, and a look at made-up rain" {
  tab = open_small_example()
  tab.type("Rainfall record", "kisumu")
  expect text_of(tab, "#rain-summary").starts_with("1 Jan, year 1 to 31 Dec, year 30")
  expect text_of(tab, ".caveats").contains("This rain is made up")
  tab.reload()
  tab.type("Rainfall record", "pasted")
  expect not text_of(tab, ".caveats").contains("This rain is made up")
  expect text_of(tab, "#rain-summary") == "25 Mar 2021 to 13 Apr 2021, with 143.0 mm in all."
}

test "a record that another paste replaces can be got back" {
  tab = open_with_saved_rain([100, 200])
  paste_rain(tab, "9")
  tab.click("Undo")
  tab.reload()
  expect text_of(tab, "#rain-summary") == "1 Jan, year 1 to 2 Jan, year 1, with 3.0 mm in all."
}

test "pasting a record again leaves the Undo for the one that it replaced" {
  tab = open_tab("/")
  for rain in ["1\n2", "3\n4\n5"] { paste_rain(tab, rain) }
  wait(2s)
  paste_rain(tab, "3\n4\n5")
  tab.click("Undo")
  expect text_of(tab, "#rain-summary") == "1 Jan, year 1 to 2 Jan, year 1, with 3.0 mm in all."
}

type Move = paste_same | paste_other | look_at_made_up | pause | undo

test "a replaced record can be got back for just ten seconds, until another is replaced" {
  set_time_limit(120s)
  var rng = random.new(each(1, 2, 3)), kept = 0, replaced = 0, seconds_left = 0
  tab = open_with_saved_rain([0])
  for count in 1..=40 {
    match Move.all[rng.below(Move.all.size)] {
      :paste_same => paste_rain(tab, "{kept}")
      :paste_other => {
        paste_rain(tab, "{count}")
        (kept, replaced, seconds_left) = (count, kept, 10)
      }
      :look_at_made_up => for choice in ["kisumu", "pasted"] { tab.type("Rainfall record", choice) }
      :pause => {
        wait(6s)
        seconds_left -= 6
      }
      :undo => if seconds_left > 0 {
        tab.click("Undo")
        (kept, seconds_left) = (replaced, 0)
      }
    }

    expect tab.is_visible("Undo") == (seconds_left > 0)
    expect text_of(tab, "#rain-summary").ends_with("with {kept}.0 mm in all.")
  }
}

test "undoing a paste doesn't erase one that another tab has made since" {
  first = open_with_saved_rain([0])
  paste_rain(first, "1")
  paste_rain(open_tab("/"), "2")
  first.click("Undo")
  first.reload()
  expect text_of(first, "#rain-summary").ends_with("with 2.0 mm in all.")
}
