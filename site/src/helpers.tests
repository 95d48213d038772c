import json { Json }
import test_tabs { BrowserTab, css, open_blank_tab, open_tab }

pub fn paste_rain(tab: BrowserTab, text: Str) {
  tab.click("Paste real rain")
  tab.type("Daily rainfall", text)
  tab.click("Use this rain")
}

pub const opening_answer = "It takes 20,825 liters to get through all 30 years."

pub const first_day_field = css("input[type=date]")

// Opens the dialog and pastes into it, which leaves its preview in view.
pub fn begin_paste(tab: BrowserTab, text: Str) {
  tab.click("Paste real rain")
  tab.paste("Daily rainfall", text)
}

// The same rain every day. It's too long to type.
pub fn paste_days(tab: BrowserTab, millimeters: Str, count: Int) {
  begin_paste(tab, "{millimeters}\n".repeat(count))
  tab.click("Use this rain")
}

fn paste_from_2001(tab: BrowserTab, column: Str) {
  begin_paste(tab, column)
  tab.type(first_day_field, "2001-01-01")
  tab.click("Use this rain")
}

// What the browser keeps. These share nothing with the page's own types, so that a change to what's
// saved is noticed. A field that's none is left out, and the page gives it its default.
pub data SavedHousehold {
  roof_area: Int? = none,
  spare_roof: Int? = none,
  caught_percent: Int? = none,
  term_use: Int? = none,
  holiday_use: Int? = none,
  holidays: List<SavedHoliday>? = none,
  start: Text? = none,
  tap: Int? = none,
  sizes: SavedSizes? = none,
  roof_price: Int? = none,
  jerrycan_price: Int? = none,
  budget: Int? = none,
}

pub data SavedHoliday { first: SavedDay, last: SavedDay }
pub data SavedDay { month: Int, day: Int }
pub data SavedSizes { all: List<Int>, chosen: Int, prices: List<(Int, Int)>? = none }

// The rain is in hundredths of a millimeter, and may have wetter days than a paste can.
pub data SavedRecord {
  first_date: Text = "0001-01-01",
  rain: List<Int>,
  missing_days: Int? = none,
  gaps: List<SavedGap>? = none,
}

pub data SavedGap { from: Int, to: Int }

data SavedRain { uses_pasted: Bool, pasted: SavedRecord }

SavedHousehold is Json
SavedHoliday is Json
SavedDay is Json
SavedSizes is Json
SavedRecord is Json
SavedGap is Json
SavedRain is Json

// With no record, the rain is made up.
pub fn open_saved(home: SavedHousehold? = none, record: SavedRecord? = none) -> BrowserTab {
  tab = open_blank_tab()
  if home is some(saved) { tab.store(:local, "home", json.encode(saved)) }
  if record is some(pasted) {
    tab.store(:local, "rain", json.encode(SavedRain { uses_pasted: true, pasted }))
  }

  tab.visit("/")
  tab
}

pub fn open_with_saved_rain(rain: [Int]) -> BrowserTab { open_saved(record: SavedRecord { rain }) }

// Another tab saves this household, and `tab` doesn't hear of it.
pub fn save_unheard(tab: BrowserTab, home: SavedHousehold) {
  tab.store(:local, "home", json.encode(home), is_heard: false)
}

// Twenty days from 25 March 2021, small enough to work out by hand. The roof collects 50 liters
// a millimeter. The family uses 100 liters a day, and 200 from 5 April, when the holiday begins.
//
//     March      25   26  27  28  29  30  31
//     collected  0    0   2000 0  0   0   0
//     April      1    2   3   4   5   6   7   8   9   10    11  12  13
//     collected  150  0   0   0   0   0   0   0   0   5000  0   0   0
//
// From 27 March to 9 April the family wants 9 × 100 + 5 × 200 = 1,900 liters, and 150 come.
pub fn open_small_example() -> BrowserTab {
  tab = open_tab("/")
  paste_rain(tab, "2021-03-25,0\n2021-03-27,40\n2021-04-01,3\n2021-04-10,100\n2021-04-13,0")
  tab.type("Area with gutters", "100")
  tab.type("Share of rain caught", "50")
  tab.type("In term time", "100")
  tab.type("In school holidays", "200")
  tab.press("tab")
  tab
}

const round_household = SavedHousehold {
  roof_area: 100,
  caught_percent: 100,
  term_use: 100,
  holiday_use: 100,
}

// A millimeter brings 100 liters, which is one day's use. The rain begins on 1 January 2001, and
// is given with spaces between its days.
pub fn open_round_example(rain: Str) -> BrowserTab {
  tab = open_saved(home: round_household, record: SavedRecord { rain: [0] })
  paste_from_2001(tab, rain.replace(" ", "\n"))
  tab
}

// The tank is filled on 1 and 8 January, and the gauge isn't read on the 4th or the 5th.
pub const rain_with_a_gap = "10 0 0 NA NA 0 0 10 0 0"

// That rain, as it was saved when a record only counted its days with no reading.
pub fn open_with_unplaced_days() -> BrowserTab {
  rain: List<Int> = [1000, 0, 0, 0, 0, 0, 0, 1000, 0, 0]
  record = SavedRecord { first_date: "2001-01-01", rain, missing_days: 2 }
  open_saved(home: round_household, record: record)
}

pub fn text_of(tab: BrowserTab, selector: Str) -> Text { tab.texts(css(selector)).join(" | ") }

pub fn add_size(tab: BrowserTab, liters: Str) {
  tab.type("Another size, in liters", liters)
  tab.click("Add size")
}

// Puts other sizes in place of those that the page opens with. The last of them is chosen.
fn swap_sizes(tab: BrowserTab, sizes: [Text]) {
  for size in ["5,000", "10,000", "16,000"] { tab.click("Remove {size} L") }
  for size in sizes { add_size(tab, size) }
  tab.click("Remove 24,000 L")
}

// The small example, with a tank that's far too small, one that's a liter short, and one that's
// just enough. The first is chosen. It runs dry on 6 April, and is 750 liters short by 9 April.
pub fn open_three_tanks() -> BrowserTab {
  tab = open_small_example()
  swap_sizes(tab, ["1750", "1749", "1000"])
  tab
}

// Each row of the table in a section, with bars between its cells.
pub fn rows_of(tab: BrowserTab, section: Str) -> List<Text> {
  columns = tab.count(css("{section} thead th"))
  tab.texts(css("{section} tbody :is(th, td)")).chunks(columns).map(cells => cells.join(" | "))
}

pub fn style_of(tab: BrowserTab, selector: Str) -> Text {
  tab.attribute(css(selector), "style") else "no style"
}

pub const spare_roof = "Roof that could be added, such as a kitchen or a cowshed"
pub const roof_price = "Added roof, per m²"
pub const jerrycan_price = "A fetched jerrycan"
pub const budget = "The family's budget"
pub const below_the_tap = "Below the tap"

// Types into a field, and leaves it.
pub fn enter(tab: BrowserTab, field: Str, text: Str) {
  tab.type(field, text)
  tab.press("tab")
}

// The round example, with its own sizes. The last of them is chosen.
pub fn open_round_tanks(rain: Str, sizes: [Text]) -> BrowserTab {
  tab = open_round_example(rain)
  tab.reload()  // This clears the paste's own Undo.
  swap_sizes(tab, sizes)
  tab
}

// Each size is given with its price.
pub fn enter_prices(tab: BrowserTab, prices: [(Text, Text)]) {
  for (size, price) in prices { enter(tab, "Tank of {size} L", price) }
}

// In the round example this takes 700 L, or 600 L under 20 m² more roof.
const two_dry_spells = "10 0 0 0 0 0 5 0 0 0 0 0 10"

// Three small tanks, with a price for everything and no budget yet. 20 m² could be added.
pub fn open_priced_example(rain: Str = two_dry_spells) -> BrowserTab {
  tab = open_round_tanks(rain, ["200", "300", "700"])
  enter_prices(tab, [("200", "1000"), ("300", "1400"), ("700", "4000")])
  enter(tab, roof_price, "10")
  enter(tab, jerrycan_price, "50")
  tab
}

// The same three tanks, with 10% below the tap and no prices.
pub fn open_tapped_example(rain: Str = two_dry_spells) -> BrowserTab {
  tab = open_round_tanks(rain, ["200", "700", "300"])
  enter(tab, below_the_tap, "10")
  tab
}

// The example that the page opens with, at a dealer's prices.
pub fn open_dealers_example() -> BrowserTab {
  tab = open_tab("/")
  for (field, price) in [
    ("Tank of 5,000 L", "45,000"),
    ("Tank of 10,000 L", "95,000"),
    ("Tank of 16,000 L", "210,000"),
    ("Tank of 24,000 L", "350,000"),
    (roof_price, "1,500"),
    (jerrycan_price, "20"),
    (budget, "150,000"),
  ] {
    tab.paste(field, price)
  }

  tab
}

// The opening household in 2001, with 15 mm on 11 January and on every 30th day after it. That
// never fills the smallest tank, so a larger one catches no more.
pub fn open_dry_year() -> BrowserTab {
  tab = open_tab("/")
  millimeters = List.filled_by(365, at => if at % 30 == 10 { "15" } else { "0" })
  paste_from_2001(tab, millimeters.join("\n"))
  tab
}

// The only rain is 300 L on the fourth of eight days. Of two priced sizes the smaller is chosen,
// and 100 m² could be added.
pub fn open_late_rain_example(tap: Int) -> BrowserTab {
  sizes = SavedSizes { all: [300, 600], chosen: 300, prices: [(300, 1000), (600, 1500)] }
  open_saved(
    home: SavedHousehold { ..round_household, spare_roof: 100, jerrycan_price: 50, tap, sizes },
    record: SavedRecord { rain: [0, 0, 0, 300, 0, 0, 0, 0] },
  )
}

// Each price field's label and what's in it.
pub fn prices_in(tab: BrowserTab) -> List<Text> {
  tab.texts(css("#prices label > span:first-child")).map(label => "{label}: {tab.value(label)}")
}
