import test_tabs { BrowserTab }
import ../helpers {
  enter, enter_prices, jerrycan_price, open_round_tanks, open_with_unplaced_days, rows_of, text_of,
}

with test_tabs

// What the sections on sizes, on their costs and on roof against tank are warned of.
fn warnings(tab: BrowserTab) -> List<Text> {
  ["#sizes", "#costs", "#roof-or-tank"].map(section => text_of(tab, "{section} > .caveat"))
}

test "each section that sells tank or roof counts the unread days, and its figures stay the same" {
  (day, warning) = each(
    (
      "NA",
      "The record has no reading for 6 days. Counting such days as dry can overstate what more tank or roof buys.",
    ),
    ("0", ""),
  )
  tab = open_round_tanks("10 {"{day} ".repeat(6)}10", ["700", "200"])
  enter_prices(tab, [("700", "2000"), ("200", "1000")])
  enter(tab, jerrycan_price, "50")
  expect text_of(tab, ".gain") == "– | 5 days of water"
  expect rows_of(tab, "#costs")[1]
    == "700 L | 2,000 | 0 | Pays for itself within the record. It costs 1,000 more than 200 L, and saves 1,250."
  expect text_of(tab, ".advice strong") == "More tank helps more, by 5 empty days."
  tab.set_printing(each(false, true))
  expect warnings(tab) == [warning, warning, warning]
}

test "those sections and the headline allow for unread days even if the record can't place them" {
  tab = open_with_unplaced_days()
  enter(tab, "Tank of 5,000 L", "1")
  enter(tab, "Area with gutters", "10")
  expect warnings(tab).all(warning => warning.starts_with("The record has no reading for 2 days."))
  expect text_of(tab, ".answer h2").contains("if the days with no reading were dry")
}
