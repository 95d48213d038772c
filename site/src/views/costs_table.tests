import test_tabs { css, open_tab }
import ../helpers {
  enter, jerrycan_price, open_dealers_example, open_dry_year, open_late_rain_example,
  open_priced_example, roof_price, rows_of, text_of,
}

with test_tabs

// Fetching all 1,300 L takes 65 jerrycans, and the three sizes leave 40, 30 and none.
test "each step's price is set against the jerrycans that it saves" {
  tab = open_priced_example()
  expect text_of(tab, "#sizes #costs thead th")
    == "Tank | Price | Its jerrycans cost | The step up to it"
  expect rows_of(tab, "#costs") == [
    "200 L | 1,000 | 2,000 | Pays for itself within the record. It costs 1,000, and saves 1,250 against fetching all the water.",
    "300 L | 1,400 | 1,500 | Pays for itself within the record. It costs 400 more than 200 L, and saves 500.",
    "700 L | 4,000 | 0 | Doesn't pay for itself within the record. It costs 2,600 more than 300 L, and saves 1,500.",
  ]
}

test "a step pays if it saves just its extra price, and one that costs no more says so" {
  tab = open_priced_example()
  for (price, conclusion) in [
    ("2901", "Doesn't pay for itself"),
    ("2900", "Pays for itself"),
    ("1401", "Pays for itself"),
    ("1400", "It costs no more than 300 L."),
    ("0", "It costs no more than 300 L."),
  ] {
    enter(tab, "Tank of 700 L", price)
    expect tab.texts(css(".step"))[2].starts_with(conclusion)
  }
}

test "a size with no price is stepped over" {
  tab = open_priced_example()
  enter(tab, "Tank of 300 L", "")
  expect rows_of(tab, "#costs")[1..] == [
    "300 L | Unknown | 1,500 | –",
    "700 L | 4,000 | 0 | Doesn't pay for itself within the record. It costs 3,000 more than 200 L, and saves 2,000.",
  ]

  enter(tab, "Tank of 200 L", "")
  expect rows_of(tab, "#costs")[2]
    .ends_with("It costs 4,000, and saves 3,250 against fetching all the water.")
}

test "a jerrycan with no price isn't taken to be free" {
  tab = open_priced_example()
  enter(tab, jerrycan_price, "")
  expect rows_of(tab, "#costs") == ["200 L | 1,000", "300 L | 1,400", "700 L | 4,000"]
  enter(tab, jerrycan_price, "0")
  expect rows_of(tab, "#costs")[0].starts_with("200 L | 1,000 | 0 | Doesn't pay for itself")
}

test "there are no costs until a size or a jerrycan has a price" {
  tab = open_tab("/")
  enter(tab, roof_price, "10")
  expect tab.count(css("#costs")) == 0
  enter(tab, jerrycan_price, "20")
  expect rows_of(tab, "#costs")[1] == "10,000 L | Unknown | 89,420 | –"
}

test "a long record says how many years a step takes" {
  tab = open_dealers_example()
  expect rows_of(tab, "#costs")[1].starts_with("10,000 L | 95,000 | 89,420 |")
  expect tab.texts(css(".step")).map(text => Text(text.cut('.').0)) == [
    "Pays for itself in 2 years",
    "Pays for itself in 10 years",
    "Doesn't pay for itself within the record",
    "Doesn't pay for itself within the record",
  ]
}

test "a step that only pays with the water that it starts with says what it would save without" {
  tab = open_dry_year()
  enter(tab, "Tank of 5,000 L", "45,000")
  enter(tab, "Tank of 10,000 L", "49,000")
  enter(tab, jerrycan_price, "20")
  expect tab.texts(css(".step"))[1]
    == "Pays for itself in 1 year. It costs 4,000 more than 5,000 L, and saves 5,000. From an empty start it would save 0, and wouldn't pay for itself."
  tab.type("Starting water", "empty")
  expect tab.texts(css(".step"))[1]
    == "Doesn't pay for itself within the record. It costs 4,000 more than 5,000 L, and saves 0."
}

test "each step has its own saving from an empty start, and so has the smallest size" {
  expect open_late_rain_example(10).texts(css(".step")) == [
    "Pays for itself within the record. It costs 1,000, and saves 1,350 against fetching all the water. From an empty start it would save 650, and wouldn't pay for itself.",
    "Pays for itself within the record. It costs 500 more than 300 L, and saves 650. From an empty start it would save 100, and wouldn't pay for itself.",
  ]
}
