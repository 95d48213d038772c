import test_tabs { becomes_true, open_tab }
import ../helpers {
  SavedHousehold, SavedSizes, add_size, budget, enter, jerrycan_price, open_priced_example,
  open_round_example, open_saved, prices_in, roof_price, save_unheard,
}

with test_tabs

const refusal = "Enter a whole number from 0 to 10,000,000."
const only_900_liters = SavedSizes { all: [900], chosen: 900 }

test "prices start blank, also for a household that was saved before there were any" {
  fields = prices_in(open_tab("/"))
  expect fields.size == 7 and fields.all(field => field.ends_with(": "))
  tab = open_saved(home: SavedHousehold { roof_area: 50, sizes: only_900_liters })
  expect tab.value("Area with gutters") == "50"
  expect prices_in(tab) == ["Tank of 900 L: ", "{roof_price}: ", "{jerrycan_price}: ", "{budget}: "]
}

test "each price outlasts a reload in its own field, and so does a blank" {
  tab = open_priced_example()
  enter(tab, "Tank of 300 L", "")
  enter(tab, "Tank of 700 L", "0")
  enter(tab, budget, "10,000,000")
  tab.reload()
  expect prices_in(tab) == [
    "Tank of 200 L: 1000",
    "Tank of 300 L: ",
    "Tank of 700 L: 0",
    "{roof_price}: 10",
    "{jerrycan_price}: 50",
    "{budget}: 10000000",
  ]
}

test "anything but whole shillings is refused, and doesn't leave its first digits behind" {
  set_time_limit(120s)
  tab = open_priced_example()
  before = prices_in(tab)
  for field in ["Tank of 300 L", roof_price, jerrycan_price, budget] {
    for wrong in ["-1", "12.5", "10,000,001", "10000001", "1,5", "free"] {
      tab.type(field, wrong)
      expect tab.is_visible(refusal)
      tab.press("tab")
      expect prices_in(tab) == before and not tab.is_visible(refusal)
    }
  }
}

test "a size that's removed and added again has no price, and the others keep theirs" {
  tab = open_priced_example()
  tab.click("Remove 300 L")
  add_size(tab, "300")
  expect prices_in(tab)[..3] == ["Tank of 200 L: 1000", "Tank of 300 L: ", "Tank of 700 L: 4000"]
}

test "two tabs that each enter a price both keep theirs" {
  (first, second) = (open_tab("/"), open_tab("/"))
  first.type("Tank of 5,000 L", "11")
  second.type("Tank of 10,000 L", "22")
  first.type(roof_price, "33")
  expect becomes_true(1s, () => prices_in(first) == prices_in(second))
  second.reload()
  expect prices_in(second)[..2] == ["Tank of 5,000 L: 11", "Tank of 10,000 L: 22"]
  expect second.value(roof_price) == "33"
}

test "a price isn't kept for a size that another tab has just removed" {
  tab = open_round_example("1")
  save_unheard(tab, SavedHousehold { sizes: only_900_liters })
  tab.type("Tank of 5,000 L", "1")
  add_size(tab, "5000")
  expect prices_in(tab)[..2] == ["Tank of 900 L: ", "Tank of 5,000 L: "]
}
