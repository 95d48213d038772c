// What the browser keeps of the household, also from earlier versions.
import test_tabs { css, open_tab }
import ./helpers {
  SavedHousehold, SavedSizes, below_the_tap, open_saved, open_tapped_example, opening_answer,
  paste_rain, spare_roof, text_of,
}

with test_tabs

test "what's entered outlasts a reload" {
  tab = open_tab("/")
  tab.type("In school holidays", "1,250")
  tab.reload()
  expect tab.value("In school holidays") == "1250"
}

test "after a reload, each field shows its own figure" {
  tab = open_tab("/")
  entries = [
    ("Area with gutters", "61"),
    ("Share of rain caught", "100"),
    ("In term time", "63"),
    ("In school holidays", "64"),
    (spare_roof, "65"),
    ("Starting water", "empty"),
  ]

  for (field, entered) in entries { tab.type(field, entered) }
  tab.reload()
  for (field, entered) in entries { expect tab.value(field) == entered }
}

test "saved sizes that break their rules give way to the example" {
  sizes = SavedSizes { all: [], chosen: 9 }
  tab = open_saved(home: SavedHousehold { roof_area: 50, sizes })
  expect tab.texts(css(".answer h2")) == [opening_answer]
}

test "the page still works when nothing can be saved" {
  tab = open_tab("/")
  tab.set_storage_full(true)
  paste_rain(tab, "50\n0")
  tab.type("In school holidays", "300")
  expect text_of(tab, ".answer h2") == "It takes 600 liters to get through all 2 days."
}

test "a household that was saved before there were taps opens at 0%, with its figures and prices" {
  open_tapped_example().close()  // This leaves its rain.
  home = SavedHousehold {
    roof_area: 100,
    spare_roof: 20,
    caught_percent: 100,
    term_use: 100,
    holiday_use: 100,
    holidays: [],
    start: "full",
    roof_price: 10,
    jerrycan_price: 50,
    budget: 3000,
    sizes: SavedSizes { all: [200, 300, 700], chosen: 300, prices: [(200, 1000), (300, 1400)] },
  }

  tab = open_saved(home: home)
  expect tab.value(below_the_tap) == "0" and tab.value("Tank of 300 L") == "1400"
  expect text_of(tab, ".answer h2 em, .parts")
    == "700 liters | Two tanks of 300 L and 20 m² more roof"
  expect text_of(tab, "button .outcome") == "8 empty days | 6 empty days | Sufficient"
}
