import test_tabs { open_tab }
import ../helpers { paste_days, paste_rain, text_of }

with test_tabs

// Each year brings 365 or 366 days of 2 mm, and has 118 days of holiday.
test "the roof's yield and the family's need are given for an average year" {
  tab = open_tab("/")
  paste_days(tab, "2", 1461)
  expect text_of(tab, "#roof-yield").ends_with("collects 49,674 L in an average year.")
  expect text_of(tab, "#yearly-use")
    == "A jerrycan is 20 L. The family needs 33,940 L in an average year."
}

// These are twenty days of the April holiday, and each millimeter brings 68 liters.
test "a few wet weeks aren't scaled up to an average year" {
  tab = open_tab("/")
  paste_rain(tab, "2021-04-05,60\n2021-04-24,40")
  expect text_of(tab, "#roof-yield").ends_with("collects 6,800 L in the record's 20 days.")
  expect text_of(tab, "#yearly-use").ends_with("needs 2,400 L in the record's 20 days.")
}
