import test_tabs { css }
import ../helpers { open_round_example, open_with_unplaced_days, rain_with_a_gap, text_of }

with test_tabs

test "a run of days with no reading is listed, also after a reload" {
  tab = open_round_example(rain_with_a_gap)
  if each(false, true) { tab.reload() }
  expect tab.texts(css("#gaps li")) == ["4 Jan 2001 to 5 Jan 2001, 2 days"]
  expect tab.count(css("#gaps .more")) == 0
}

test "the five longest runs are listed, the earlier of equals first, and the rest are counted" {
  (ending, more) = each(("", ""), (" NA", "And 1 more run."), (" NA 1 NA", "And 2 more runs."))
  tab = open_round_example("NA 1 NA NA 1 NA 1 NA NA NA 1 NA NA 1{ending}")
  expect tab.texts(css("#gaps li")) == [
    "8 Jan 2001 to 10 Jan 2001, 3 days",
    "3 Jan 2001 to 4 Jan 2001, 2 days",
    "12 Jan 2001 to 13 Jan 2001, 2 days",
    "1 Jan 2001, 1 day",
    "6 Jan 2001, 1 day",
  ]
  expect text_of(tab, "#gaps .more") == more
}

test "picking a run shows its last day in the chart" {
  tab = open_round_example(rain_with_a_gap)
  tab.click("4 Jan 2001 to 5 Jan 2001")
  expect text_of(tab, ".readout").starts_with("5 Jan 2001: no reading")
}

test "there's no list where no run is known" {
  tab = if each(true, false) { open_round_example("0 0 10 0 0") } else { open_with_unplaced_days() }
  expect tab.count(css("#gaps")) == 0
}
