import test_tabs { open_tab }
import ../helpers { add_size, below_the_tap, enter, open_tapped_example, text_of }

with test_tabs

test "a size is listed in order, and a mistaken one is explained" {
  tab = open_tab("/")
  add_size(tab, "8,000")
  expect text_of(tab, ".sizes span") == "5,000 L | 8,000 L | 10,000 L | 16,000 L | 24,000 L"
  add_size(tab, "8000")
  expect tab.is_visible("That size is already there.")
  add_size(tab, "big")
  expect tab.is_visible("Enter whole liters, from 1 to 1,000,000.")
  add_size(tab, "1")
  add_size(tab, "2")
  expect tab.is_visible("The chart holds 6 sizes. Remove one first.")
  expect tab.value("Another size, in liters") == "2"
}

test "the last size can't be removed" {
  tab = open_tab("/")
  for size in ["5,000", "10,000", "16,000"] { tab.click("Remove {size} L") }
  expect tab.is_disabled("Remove 24,000 L")
}

test "two tabs that each add a size both keep theirs" {
  (first, second) = (open_tab("/"), open_tab("/"))
  add_size(first, "1000")
  add_size(second, "2000")
  first.reload()
  expect text_of(first, ".sizes span").starts_with("1,000 L | 2,000 L | 5,000 L")
}

test "a share below the tap is a whole percent from 0 to 25, and anything else leaves it as it was" {
  set_time_limit(120s)
  tab = open_tapped_example()
  for wrong in ["-1", "2.5", "26", "2,5", "some"] {
    tab.type(below_the_tap, wrong)
    expect tab.is_visible("Enter a whole number from 0 to 25.")
    expect text_of(tab, ".answer h2 em") == "777 liters"
    tab.press("tab")
    expect tab.value(below_the_tap) == "10"
  }

  for (entered, size) in [("", "777"), ("25", "933"), ("0", "700")] {
    enter(tab, below_the_tap, entered)
    expect text_of(tab, ".answer h2 em") == "{size} liters"
  }
}
