import test_tabs { BrowserTab, css, open_tab }
import ../helpers {
  SavedHousehold, SavedRecord, SavedSizes, add_size, open_dry_year, open_late_rain_example,
  open_priced_example, open_saved, open_tapped_example, open_three_tanks, paste_rain, rows_of,
  style_of, text_of,
}

with test_tabs

test "each size's gain is given, and so is a gain of nothing" {
  tab = open_three_tanks()
  add_size(tab, "9000")
  expect text_of(tab, "#sizes thead th")
    == "Tank | Empty days | This step buys | Years it runs dry | Longest empty | Jerrycans to fetch"
  expect rows_of(tab, "#sizes") == [
    "1,000 L | 4 | – | 1 of 1 | 4 days | 38",
    "1,749 L | 1 | 3 days of water | 1 of 1 | 1 day | 1",
    "1,750 L | None: sufficient | 1 day of water | 0 of 1 | 0 days | 0",
    "9,000 L | None: sufficient | Nothing | 0 of 1 | 0 days | 0",
  ]
}

fn gains(tab: BrowserTab) -> List<Text> { tab.texts(css(".gain")) }

test "a step that only buys the water that it starts with says so, until tanks start empty" {
  tab = open_dry_year()
  expect text_of(tab, ".outcome") == "177 empty days | 118 empty days | 49 empty days | Sufficient"
  expect gains(tab) == [
    "–",
    "59 days of water From an empty start: nothing",
    "69 days of water From an empty start: nothing",
    "49 days of water From an empty start: nothing",
  ]

  tab.type("Starting water", "empty")
  expect gains(tab) == ["–", "Nothing", "Nothing", "Nothing"]
}

test "a step's days from an empty start are given in Lodwar, and in Kitui they're no fewer" {
  tab = open_tab("/")
  expect gains(tab) == ["–", "1,615 days of water", "982 days of water", "76 days of water"]
  tab.type("Rainfall record", "lodwar")
  expect gains(tab) == [
    "–",
    "260 days of water From an empty start: 243 days",
    "144 days of water From an empty start: 97 days",
    "109 days of water From an empty start: 22 days",
  ]
}

test "a step's note follows the rain, even if its row's other figures stay the same" {
  tab = open_priced_example(rain: "10 0 0 0 0 0 0")
  expect gains(tab) == ["–", "1 day of water", "4 days of water"]
  paste_rain(tab, "4\n0\n0\n0\n0\n0\n0")
  expect gains(tab) == ["–", "1 day of water", "4 days of water From an empty start: 1 day"]
}

test "the bars are drawn against the smallest tank's empty days" {
  tab = open_three_tanks()
  expect style_of(tab, "#sizes tr:has(+ tr .track) .track span").contains("width: 100%")
  expect style_of(tab, "#sizes tr:has(+ tr .badge) .track span").contains("width: 25%")
}

test "every column is in view on a small laptop, even with the widest figures" {
  set_time_limit(120s)
  tab = if each(false, true) { open_with_a_century_of_thirst() } else { open_tab("/") }
  tab.resize(1024, 800)
  expect tab.count(css("#sizes thead th")) == 6
  expect not tab.overflows_horizontally(css("#sizes :has(> table)"))
  (sheet, last) =
    (tab.bounding_box(css("#sizes")), tab.bounding_box(css("#sizes thead th:last-child")))
  expect last.x + last.width <= sheet.x + sheet.width
}

// Each wet day fills any tank, and the largest then lasts for the hundred days until the next.
fn open_with_a_century_of_thirst() -> BrowserTab {
  sizes = SavedSizes { all: [1, 999_999, 1_000_000], chosen: 1_000_000 }
  rain = List.filled_by(36_525, at => if at % 100 == 0 { 90_000 } else { 0 })
  tab = open_saved(
    home: SavedHousehold { roof_area: 2000, term_use: 10_000, holiday_use: 10_000, sizes },
    record: SavedRecord { rain },
  )
  expect rows_of(tab, "#sizes")[0] == "1 L | 36,525 | – | 101 of 101 | 36,525 days | 18,262,482"
  tab
}

test "a step's days from an empty start allow for the tap" {
  (tap, gain) = each(
    (10, "4 days of water From an empty start: 1 day"),
    (0, "2 days of water From an empty start: nothing"),
  )
  expect gains(open_late_rain_example(tap)) == ["–", gain]
}

test "each size's figures allow for the tap" {
  expect rows_of(open_tapped_example(), "#sizes") == [
    "200 L | 10 | – | 1 of 1 | 5 days | 42",
    "300 L | 8 | 2 days of water | 1 of 1 | 4 days | 33",
    "700 L | 1 | 7 days of water | 1 of 1 | 1 day | 4",
  ]
}
