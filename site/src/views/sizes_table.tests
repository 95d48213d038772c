import test_tabs
import ../helpers { add_size, open_three_tanks, rows_of, style_of, text_of }

with test_tabs

test "each size's gain is given, and so is a gain of nothing" {
  tab = open_three_tanks()
  add_size(tab, "9000")
  expect text_of(tab, "#sizes thead th")
    == "Tank | Empty days | This step buys | Years it runs dry | Longest empty | Jerrycans to fetch"
  expect rows_of(tab, "#sizes") == [
    "1,000 L | 4 | – | 1 of 1 | 4 days | 38",
    "1,749 L | 1 | 3 days of water | 1 of 1 | 1 day | 1",
    "1,750 L | None: sufficient | 1 day of water | 0 of 1 | 0 days | 0",
    "9,000 L | None: sufficient | Nothing | 0 of 1 | 0 days | 0",
  ]
}

test "the bars are drawn against the smallest tank's empty days" {
  tab = open_three_tanks()
  expect style_of(tab, "#sizes tr:has(+ tr .track) .track span").contains("width: 100%")
  expect style_of(tab, "#sizes tr:has(+ tr .badge) .track span").contains("width: 25%")
}
