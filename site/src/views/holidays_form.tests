import test_tabs { open_tab }
import ../helpers { open_small_example, text_of }

with test_tabs

test "a later holiday needs a smaller tank, and none needs a smaller one still" {
  tab = open_small_example()
  tab.type("Holiday 1 begins: day", "8")
  expect text_of(tab, ".answer h2 em") == "1,450 liters"
  expect text_of(tab, "#holiday-days") == "115 days a year"
  tab.click("Remove holiday 1")
  expect text_of(tab, ".answer h2 em") == "1,250 liters"
  expect tab.value("Holiday 1 begins: month") == "8"
}

test "a shorter month pulls the day back to its last" {
  tab = open_tab("/")
  tab.type("Holiday 2 ends: day", "31")
  tab.type("Holiday 2 ends: month", "Sep")
  expect tab.value("Holiday 2 ends: day") == "30"
}

test "every holiday can be removed, and one added" {
  tab = open_tab("/")
  for _ in 0..3 { tab.click("Remove holiday 1") }
  expect text_of(tab, "#holiday-days") == "0 days a year"
  tab.click("Add a holiday")
  expect text_of(tab, "#holiday-days") == "5 days a year"
}

test "a change to one end of a holiday leaves the other, and the holiday that's named is removed" {
  tab = open_tab("/")
  tab.type("Holiday 2 ends: day", "11")
  expect tab.value("Holiday 2 begins: day") == "2"
  expect text_of(tab, "#holiday-days") == "105 days a year"
  tab.click("Remove holiday 2")
  expect text_of(tab, "#holiday-days") == "95 days a year"
}
