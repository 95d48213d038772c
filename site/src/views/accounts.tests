import test_tabs { css, open_tab }
import ../helpers {
  budget, enter, open_priced_example, open_tapped_example, open_three_tanks, rows_of, text_of,
}

with test_tabs

test "the accounts cover the whole record, and then just the days in view" {
  tab = open_three_tanks()
  expect rows_of(tab, "#accounts") == [
    "1,000 L | 1,000 | 7,150 | 2,150 | 5,800 | 200",
    "1,749 L | 1,749 | 7,150 | 2,899 | 5,051 | 949",
    "1,750 L | 1,750 | 7,150 | 2,900 | 5,050 | 950",
  ]

  tab.click("Week")
  expect rows_of(tab, "#accounts")[0] == "1,000 L | 50 | 5,000 | 650 | 4,000 | 400"
  expect text_of(tab, "#accounts .hint").ends_with("6 Apr 2021 to 12 Apr 2021.")
  expect text_of(tab, "#accounts thead th")
    == "Tank | Starting water | + Collected | = Used | + Spilled | + Remaining"
}

test "the figures on the page balance over thirty years, at every zoom" {
  tab = open_tab("/")
  for zoom in ["All", "Decade", "Go to the drought", "Season"] {
    tab.click(zoom)
    figures =
      tab.texts(css("#accounts tbody td")).filter_map(text => text.replace(",", "").to_int())
    expect figures.size == 20
    for row in figures.chunks(5) { expect row[0] + row[1] == row[2] + row[3] + row[4] }
  }
}

test "the best plan has an account of its own, under its own roof" {
  tab = open_priced_example()
  sizes = rows_of(tab, "#accounts")
  enter(tab, budget, "3000")
  expect rows_of(tab, "#accounts")
    == sizes + ["Best plan: 600 L, +20 m² roof | 600 | 3,000 | 1,300 | 1,800 | 500"]

  // The week is from 7 to 13 January.
  tab.click("Week")
  expect rows_of(tab, "#accounts")[3]
    == "Best plan: 600 L, +20 m² roof | 0 | 1,800 | 700 | 600 | 500"
  for amount in ["999", ""] {
    enter(tab, budget, amount)
    expect sizes.size == 3 and rows_of(tab, "#accounts").size == 3
  }
}

test "a plan of one listed tank still has a row apart from that size's" {
  tab = open_priced_example()
  enter(tab, budget, "1000")
  rows = rows_of(tab, "#accounts")
  expect rows[0] == "200 L | 200 | 2,500 | 500 | 2,100 | 100"
  expect rows[3] == "Best plan: 200 L, same roof | 200 | 2,500 | 500 | 2,100 | 100"
}

test "water below the tap counts as remaining" {
  tab = open_tapped_example()
  tab.press_in("Last day in view", "left")
  expect text_of(tab, "#accounts .hint").ends_with("1 Jan 2001 to 12 Jan 2001.")
  expect rows_of(tab, "#accounts")[2] == "700 L | 700 | 1,500 | 1,130 | 1,000 | 70"
}

test "a tank that starts empty has the water below its tap to account for" {
  tab = open_tapped_example(rain: "0 1 0")
  tab.type("Starting water", "empty")
  expect rows_of(tab, "#accounts")[2] == "700 L | 70 | 100 | 100 | 0 | 70"
}
