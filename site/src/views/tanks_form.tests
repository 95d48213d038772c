import test_tabs { open_tab }
import ../helpers { add_size, open_small_example, open_three_tanks, rows_of, text_of }

with test_tabs

test "a size is listed in order, and a mistaken one is explained" {
  tab = open_tab("/")
  add_size(tab, "8,000")
  expect text_of(tab, ".sizes span") == "5,000 L | 8,000 L | 10,000 L | 16,000 L | 24,000 L"
  add_size(tab, "8000")
  expect tab.is_visible("That size is already there.")
  add_size(tab, "big")
  expect tab.is_visible("Enter whole liters, from 1 to 1,000,000.")
  add_size(tab, "1")
  add_size(tab, "2")
  expect tab.is_visible("The chart holds 6 sizes. Remove one first.")
  expect tab.value("Another size, in liters") == "2"
}

test "the last size can't be removed" {
  tab = open_tab("/")
  for size in ["5,000", "10,000", "16,000"] { tab.click("Remove {size} L") }
  expect tab.is_disabled("Remove 24,000 L")
}

test "no size is sufficient if it starts empty on a dry day" {
  tab = open_small_example()
  tab.type("Starting water", "empty")
  expect text_of(tab, ".answer h2") == "No size gets through all 20 days."
  expect text_of(tab, ".lead").ends_with("Filled on the first day, it would take 1,750 L.")
}

test "two tabs that each add a size both keep theirs" {
  (first, second) = (open_tab("/"), open_tab("/"))
  add_size(first, "1000")
  add_size(second, "2000")
  first.reload()
  expect text_of(first, ".sizes span").starts_with("1,000 L | 2,000 L | 5,000 L")
}

// The two dry days before the first rain are added to each tank's empty days.
test "an empty start reaches every part of the page" {
  tab = open_three_tanks()
  tab.type("Starting water", "empty")
  expect text_of(tab, ".outcome") == "6 empty days | 3 empty days | 2 empty days"
  expect text_of(tab, "#roof-or-tank .count") == "6 empty days | 3 empty days | 6 empty days"
  expect rows_of(tab, ".spell-list") == ["6 Apr 2021 | 4 | 750 L", "25 Mar 2021 | 2 | 200 L"]
  expect rows_of(tab, "#accounts")[0] == "1,000 L | 0 | 7,150 | 1,950 | 5,000 | 200"
}
