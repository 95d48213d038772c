import test_tabs { BrowserTab, css }
import ../helpers {
  enter, enter_prices, jerrycan_price, open_round_example, open_round_tanks,
  open_with_unplaced_days, rain_with_a_gap, rows_of, text_of,
}

with test_tabs

test "a run of days with no reading is listed, also after a reload" {
  tab = open_round_example(rain_with_a_gap)
  if each(false, true) { tab.reload() }
  expect tab.texts(css("#gaps li")) == ["4 Jan 2001 to 5 Jan 2001, 2 days"]
  expect tab.count(css("#gaps .more")) == 0
}

test "the five longest runs are listed, the earlier of equals first, and the rest are counted" {
  (ending, more) = each(("", ""), (" NA", "And 1 more run."), (" NA 1 NA", "And 2 more runs."))
  tab = open_round_example("NA 1 NA NA 1 NA 1 NA NA NA 1 NA NA 1{ending}")
  expect tab.texts(css("#gaps li")) == [
    "8 Jan 2001 to 10 Jan 2001, 3 days",
    "3 Jan 2001 to 4 Jan 2001, 2 days",
    "12 Jan 2001 to 13 Jan 2001, 2 days",
    "1 Jan 2001, 1 day",
    "6 Jan 2001, 1 day",
  ]
  expect text_of(tab, "#gaps .more") == more
}

test "picking a run shows its last day in the chart" {
  tab = open_round_example(rain_with_a_gap)
  tab.click("4 Jan 2001 to 5 Jan 2001")
  expect text_of(tab, ".readout").starts_with("5 Jan 2001: no reading")
}

test "there's no list where no run is known" {
  tab = if each(true, false) { open_round_example("0 0 10 0 0") } else { open_with_unplaced_days() }
  expect tab.count(css("#gaps")) == 0
}

// What the sections on sizes, on their costs and on roof against tank are warned of.
fn warnings(tab: BrowserTab) -> List<Text> {
  ["#sizes", "#costs", "#roof-or-tank"].map(section => text_of(tab, "{section} > .caveat"))
}

test "each section that sells tank or roof counts the unread days, and its figures stay the same" {
  (day, warning) = each(
    (
      "NA",
      "The record has no reading for 6 days. Counting such days as dry can overstate what more tank or roof buys.",
    ),
    ("0", ""),
  )
  tab = open_round_tanks("10 {"{day} ".repeat(6)}10", ["700", "200"])
  enter_prices(tab, [("700", "2000"), ("200", "1000")])
  enter(tab, jerrycan_price, "50")
  expect text_of(tab, ".gain") == "– | 5 days of water"
  expect rows_of(tab, "#costs")[1]
    == "700 L | 2,000 | 0 | Pays for itself within the record. It costs 1,000 more than 200 L, and saves 1,250."
  expect text_of(tab, ".advice strong") == "More tank helps more, by 5 empty days."
  tab.set_printing(each(false, true))
  expect warnings(tab) == [warning, warning, warning]
}

test "those sections and the headline allow for unread days even if the record can't place them" {
  tab = open_with_unplaced_days()
  enter(tab, "Tank of 5,000 L", "1")
  enter(tab, "Area with gutters", "10")
  expect warnings(tab).all(warning => warning.starts_with("The record has no reading for 2 days."))
  expect text_of(tab, ".answer h2").contains("if the days with no reading were dry")
}
