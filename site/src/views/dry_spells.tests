import test_tabs { BrowserTab, css, open_tab }
import ../helpers { add_size, open_tapped_example, open_three_tanks, paste_rain, rows_of, text_of }

with test_tabs

// A tank of 200 liters starts full on 28 December, and the family uses 120 liters a day. It's dry
// from 29 December to 1 January, is filled on the 2nd, and is dry again on the 3rd.
fn open_new_year() -> BrowserTab {
  tab = open_tab("/")
  paste_rain(tab, "2020-12-28,0\n2021-01-02,30\n2021-01-03,0")
  add_size(tab, "200")
  tab
}

test "a spell over the New Year is listed once, and drawn in both years" {
  tab = open_new_year()
  expect rows_of(tab, ".spell-list") == ["29 Dec 2020 | 4 | 400 L", "3 Jan 2021 | 1 | 40 L"]
  expect text_of(tab, ".year > span:not(.strip)") == "2020 | 0 mm | 3 | 2021 | 30 mm | 2"
  expect tab.attribute(css(".year:nth-of-type(1) svg:last-child"), "viewBox") == "-362 0 366 1"
  expect tab.attribute(css(".year:nth-of-type(1) .water"), "d")
    == "M0 200V120H1V200H2V200H3V200H4V200Z"
  expect tab.attribute(css(".year:nth-of-type(1) .dry"), "d") == "M1 0h3v1h-3Z"
  expect tab.attribute(css(".year:nth-of-type(2) .dry"), "d") == "M0 0h1v1h-1ZM2 0h1v1h-1Z"
}

test "the spells follow the tank that's chosen in the chart" {
  tab = open_three_tanks()
  expect text_of(tab, "#dry-spells .hint").starts_with("A tank of 1,000 L runs dry 1 time.")
  tab.click(css(".tank-label:last-child"))
  expect text_of(tab, "#dry-spells .hint").starts_with("A tank of 1,750 L never runs dry")
  expect tab.count(css(".spell-list")) == 0
}

test "a year or a spell that's picked is shown in the chart" {
  tab = open_tab("/")
  tab.click(css(".year:nth-of-type(12)"))
  expect text_of(tab, "#days-in-view") == "1 Jan, year 12 to 31 Dec, year 12"
  tab.click(css(".spell-list tbody tr:first-child button"))
  expect text_of(tab, ".tank-label[aria-pressed=true] .level-now").ends_with("short")
}

test "the years' empty days add up to the tank's" {
  counts = open_tab("/").texts(css(".year > span:last-child")).filter_map(text => text.to_int())
  expect counts.size == 30 and counts.sum() == 1058
}

// The drought is the five days before the rain, which take 600 liters.
test "a year marks its part of the drought, and is drawn to the tank's size however it starts" {
  tab = open_new_year()
  expect tab.attribute(css(".year:nth-of-type(1) .worst"), "d") == "M0 0h4v1h-4Z"
  expect tab.attribute(css(".year:nth-of-type(2) .worst"), "d") == "M0 0h1v1h-1Z"
  tab.type("Starting water", "empty")
  expect tab.attribute(css(".year:nth-of-type(1) svg:first-child"), "viewBox") == "-362 0 366 200"
}

test "one empty day marks its year as failed" {
  tab = open_three_tanks()
  tab.click(css("#dry-spells button", text: "1,749 L"))
  expect text_of(tab, ".has-failed") == "1"
  tab.click(css("#dry-spells button", text: "1,750 L"))
  expect tab.count(css(".has-failed")) == 0
}

test "a spell that's picked is read off on its last day" {
  tab = open_new_year()
  tab.click("3 Jan 2021")
  expect text_of(tab, ".readout strong") == "3 Jan 2021"
  tab.click("29 Dec 2020")
  expect text_of(tab, ".readout strong") == "1 Jan 2021"
}

test "the longest spell is listed first, until a heading is clicked" {
  tab = open_tab("/")
  expect text_of(tab, "#dry-spells .hint").starts_with("A tank of 10,000 L runs dry 47 times.")
  expect rows_of(tab, ".spell-list")[0] == "19 Aug, year 26 | 84 | 7,639 L"
  tab.click(css(".spell-list th button", text: "Runs dry on"))
  expect rows_of(tab, ".spell-list")[0] == "19 Sep, year 1 | 17 | 1,320 L"
  tab.click(css(".spell-list th button", text: "Short by"))
  expect rows_of(tab, ".spell-list")[0] == "11 Nov, year 30 | 1 | 84 L"
}

test "the dry spells allow for the tap" {
  expect rows_of(open_tapped_example(), ".spell-list")
    == ["3 Jan 2001 | 4 | 330 L", "9 Jan 2001 | 4 | 330 L"]
}
