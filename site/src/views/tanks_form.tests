import test_tabs { css, open_tab, wait }
import ../helpers {
  SavedHousehold, SavedSizes, add_size, below_the_tap, enter, open_saved, open_small_example,
  open_tapped_example, open_three_tanks, rows_of, text_of,
}

with test_tabs

test "a size is listed in order, and a mistaken one is explained" {
  tab = open_tab("/")
  add_size(tab, "8,000")
  expect text_of(tab, ".sizes span") == "5,000 L | 8,000 L | 10,000 L | 16,000 L | 24,000 L"
  add_size(tab, "8000")
  expect tab.is_visible("That size is already there.")
  add_size(tab, "big")
  expect tab.is_visible("Enter whole liters, from 1 to 1,000,000.")
  add_size(tab, "1")
  add_size(tab, "2")
  expect tab.is_visible("The chart holds 6 sizes. Remove one first.")
  expect tab.value("Another size, in liters") == "2"
}

test "the last size can't be removed" {
  tab = open_tab("/")
  for size in ["5,000", "10,000", "16,000"] { tab.click("Remove {size} L") }
  expect tab.is_disabled("Remove 24,000 L")
}

test "no size is sufficient if it starts empty on a dry day" {
  tab = open_small_example()
  tab.type("Starting water", "empty")
  expect text_of(tab, ".answer h2") == "No size gets through all 20 days."
  expect text_of(tab, ".lead").ends_with("Filled on the first day, it would take 1,750 L.")
}

test "two tabs that each add a size both keep theirs" {
  (first, second) = (open_tab("/"), open_tab("/"))
  add_size(first, "1000")
  add_size(second, "2000")
  first.reload()
  expect text_of(first, ".sizes span").starts_with("1,000 L | 2,000 L | 5,000 L")
}

// The two dry days before the first rain are added to each tank's empty days.
test "an empty start reaches every part of the page" {
  tab = open_three_tanks()
  tab.type("Starting water", "empty")
  expect text_of(tab, ".outcome") == "6 empty days | 3 empty days | 2 empty days"
  expect text_of(tab, "#roof-or-tank .count") == "6 empty days | 3 empty days | 6 empty days"
  expect rows_of(tab, ".spell-list") == ["6 Apr 2021 | 4 | 750 L", "25 Mar 2021 | 2 | 200 L"]
  expect rows_of(tab, "#accounts")[0] == "1,000 L | 0 | 7,150 | 1,950 | 5,000 | 200"
}

test "a share below the tap is a whole percent from 0 to 25, and anything else leaves it as it was" {
  set_time_limit(120s)
  tab = open_tapped_example()
  for wrong in ["-1", "2.5", "26", "2,5", "some"] {
    tab.type(below_the_tap, wrong)
    expect tab.is_visible("Enter a whole number from 0 to 25.")
    expect text_of(tab, ".answer h2 em") == "777 liters"
    tab.press("tab")
    expect tab.value(below_the_tap) == "10"
  }

  for (entered, size) in [("", "777"), ("25", "933"), ("0", "700")] {
    enter(tab, below_the_tap, entered)
    expect text_of(tab, ".answer h2 em") == "{size} liters"
  }
}

test "the share below the tap outlasts a reload and Start over, and is printed" {
  tab = open_tapped_example()
  tab.reload()
  expect tab.value(below_the_tap) == "10"
  tab.click("Start over")
  expect tab.value("Area with gutters") == "80" and tab.is_disabled("Start over")
  tab.set_printing(true)
  expect tab.is_visible(css("input[aria-label='Below the tap']"))
  expect tab.value(below_the_tap) == "10"
}

test "Undo never erases a share that's entered after starting over" {
  tab = open_tapped_example()
  tab.click("Start over")
  expect tab.is_visible("Undo")
  enter(tab, below_the_tap, "5")
  wait(1s)
  expect not tab.is_visible("Undo")
}

test "a household that was saved before there were taps opens at 0%, with its figures and prices" {
  open_tapped_example().close()  // This leaves its rain.
  home = SavedHousehold {
    roof_area: 100,
    spare_roof: 20,
    caught_percent: 100,
    term_use: 100,
    holiday_use: 100,
    holidays: [],
    start: "full",
    roof_price: 10,
    jerrycan_price: 50,
    budget: 3000,
    sizes: SavedSizes { all: [200, 300, 700], chosen: 300, prices: [(200, 1000), (300, 1400)] },
  }

  tab = open_saved(home: home)
  expect tab.value(below_the_tap) == "0" and tab.value("Tank of 300 L") == "1400"
  expect text_of(tab, ".answer h2 em, .parts")
    == "700 liters | Two tanks of 300 L and 20 m² more roof"
  expect text_of(tab, "button .outcome") == "8 empty days | 6 empty days | Sufficient"
}

test "the example's sizes have more empty days with water below the tap, and as before without" {
  tab = open_tab("/")
  enter(tab, below_the_tap, "5")
  expect text_of(tab, ".outcome")
    == "2,783 empty days | 1,210 empty days | 110 empty days | Sufficient"
  enter(tab, below_the_tap, "15")
  expect text_of(tab, ".answer h2 em") == "24,499 liters"
  expect tab.texts(css(".outcome"))[3] == "6 empty days"
  enter(tab, below_the_tap, "0")
  expect text_of(tab, "main") == text_of(open_tab("/", browser: "another"), "main")
}

test "the tables, the dry spells and the advice allow for the tap" {
  tab = open_tapped_example()
  expect rows_of(tab, "#sizes") == [
    "200 L | 10 | – | 1 of 1 | 5 days | 42",
    "300 L | 8 | 2 days of water | 1 of 1 | 4 days | 33",
    "700 L | 1 | 7 days of water | 1 of 1 | 1 day | 4",
  ]
  expect rows_of(tab, ".spell-list") == ["3 Jan 2001 | 4 | 330 L", "9 Jan 2001 | 4 | 330 L"]
  expect text_of(tab, ".advice strong") == "More tank helps more, by 7 empty days."
}
