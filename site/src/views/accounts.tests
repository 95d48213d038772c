import test_tabs { css, open_tab }
import ../helpers { open_three_tanks, rows_of, text_of }

with test_tabs

test "the accounts cover the whole record, and then just the days in view" {
  tab = open_three_tanks()
  expect rows_of(tab, "#accounts") == [
    "1,000 L | 1,000 | 7,150 | 2,150 | 5,800 | 200",
    "1,749 L | 1,749 | 7,150 | 2,899 | 5,051 | 949",
    "1,750 L | 1,750 | 7,150 | 2,900 | 5,050 | 950",
  ]

  tab.click("Week")
  expect rows_of(tab, "#accounts")[0] == "1,000 L | 50 | 5,000 | 650 | 4,000 | 400"
  expect text_of(tab, "#accounts .hint").ends_with("6 Apr 2021 to 12 Apr 2021.")
  expect text_of(tab, "#accounts thead th")
    == "Tank | Starting water | + Collected | = Used | + Spilled | + Remaining"
}

test "the figures on the page balance over thirty years, at every zoom" {
  tab = open_tab("/")
  for zoom in ["All", "Decade", "Go to the drought", "Season"] {
    tab.click(zoom)
    figures =
      tab.texts(css("#accounts tbody td")).filter_map(text => text.replace(",", "").to_int())
    expect figures.size == 20
    for row in figures.chunks(5) { expect row[0] + row[1] == row[2] + row[3] + row[4] }
  }
}
