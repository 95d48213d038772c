import test_tabs { BrowserTab, css, open_tab }
import ../helpers {
  add_size, enter, open_dealers_example, open_dry_year, open_late_rain_example, open_tapped_example,
  open_three_tanks, roof_price, spare_roof, style_of, text_of,
}

with test_tabs

fn bars(tab: BrowserTab) -> Text { text_of(tab, "#roof-or-tank li > span:not(.track)") }

// The tank of 1,550 L is chosen, and the next size is 1,600 L.
fn open_two_close_tanks() -> BrowserTab {
  tab = open_three_tanks()
  for size in ["1,749", "1,750"] { tab.click("Remove {size} L") }
  for size in ["1600", "1550"] { add_size(tab, size) }
  tab
}

// Only 1 April's 3 mm reach the tank in the drought, and each square meter makes 1.5 liters of
// them. With 1,000 liters of room the tank is full after them at best, and lasts to 7 April.
test "a small tank that spills is told to get more tank" {
  tab = open_three_tanks()
  expect bars(tab)
    == "As it is | 4 empty days | A tank of 1,749 L | 1 empty day | 20 m² more roof | 4 empty days"
  expect text_of(tab, ".advice")
    == "More tank helps more, by 3 empty days. Even 5 times the roof wouldn't beat the larger tank."
}

// The tank is 200 liters short, so it needs 350 liters on 1 April, which takes 234 m².
test "the roof that's named is just the one that tips the answer" {
  tab = open_two_close_tanks()
  expect text_of(tab, ".advice")
    == "Neither of these saves a single day. It takes 134 m² more roof to beat the larger tank."
  tab.type(spare_roof, "133")
  expect text_of(tab, ".advice strong") == "Neither of these saves a single day."
  tab.type(spare_roof, "134")
  expect text_of(tab, ".advice strong") == "More roof helps more, by 1 empty day."
}

test "a tie is called a tie, and a sufficient tank is sold nothing" {
  tab = open_three_tanks()
  tab.click(css("#roof-or-tank button", text: "1,749 L"))
  expect text_of(tab, ".advice")
    == "The two help equally. It takes 1 m² more roof to match the larger tank."
  tab.click(css("#roof-or-tank button", text: "1,750 L"))
  expect text_of(tab, ".advice") == "This tank never fails in the record, so it needs neither."
  expect bars(tab).contains("A tank of 3,500 L")
}

test "a roof that wins is never said to be out of reach" {
  tab = open_three_tanks()
  tab.type("Area with gutters", "1")
  tab.type(spare_roof, "500")
  expect text_of(tab, ".advice").starts_with("More roof helps more")
  expect text_of(tab, ".advice").ends_with("m² more roof to beat the larger tank.")
}

test "the bars are as long as their empty days" {
  tab = open_three_tanks()
  for row, width in ["100%", "25%", "100%"] {
    expect style_of(tab, "#roof-or-tank li:nth-child({row + 1}) .track span")
      .contains("width: {width}")
  }
}

// Under a small roof both tanks have two empty days. To save one, the smaller needs 150 liters on
// 1 April, which takes 100 m².
test "the search stops at five times the roof, unless more than that could be added" {
  tab = open_two_close_tanks()
  tab.type("Area with gutters", "20")
  expect text_of(tab, ".advice").ends_with("It takes 80 m² more roof to beat the larger tank.")
  tab.type("Area with gutters", "19")
  expect text_of(tab, ".advice").ends_with("Even 5 times the roof wouldn't beat the larger tank.")
  tab.type(spare_roof, "81")
  expect text_of(tab, ".advice")
    == "More roof helps more, by 1 empty day. It takes 81 m² more roof to beat the larger tank."
}

test "each picker shows just the size that's chosen" {
  tab = open_three_tanks()
  tab.click(css("#roof-or-tank button", text: "1,749 L"))
  for picker in ["#roof-or-tank", "#dry-spells"] {
    expect text_of(tab, "{picker} [aria-pressed=true]") == "1,749 L"
  }
}

test "a tank that only wins with the water that it starts with gives the advice for an empty start" {
  tab = open_dry_year()
  expect text_of(tab, ".advice strong") == "More tank helps more, by 39 empty days."
  expect text_of(tab, ".advice .from-empty")
    == "The larger tank only wins because it starts full. From an empty start, more roof helps more, by 32 empty days."
  tab.type("Starting water", "empty")
  expect text_of(tab, ".advice strong") == "More roof helps more, by 32 empty days."
  expect tab.count(css(".from-empty")) == 0
}

test "advice that doesn't rest on the starting water has nothing added" {
  (climate, conclusion) =
    each(("lodwar", "More roof helps more, by 645 empty days."), ("kitui", "More tank helps more"))
  tab = open_tab("/")
  tab.type("Rainfall record", climate)
  expect text_of(tab, ".advice strong").starts_with(conclusion)
  expect not text_of(tab, "#roof-or-tank").contains("start")
}

test "a family with no roof to add is advised none, and the next family can be" {
  set_time_limit(120s)
  tab = open_dealers_example()
  enter(tab, spare_roof, "0")
  if each(false, true) { tab.reload() }
  expect tab.value(spare_roof) == "0"
  expect text_of(tab, ".advice")
    == "There's no roof to add. A tank of 16,000 L saves 982 empty days."
  expect bars(tab) == "As it is | 1,058 empty days | A tank of 16,000 L | 76 empty days"

  tab.click("Start over")
  expect tab.value(spare_roof) == "20" and tab.value(roof_price) == "1500"
}

test "with no roof to add, a tank that saves nothing isn't sold either" {
  tab = open_three_tanks()
  enter(tab, spare_roof, "0")
  add_size(tab, "1700")
  expect text_of(tab, ".advice") == "There's no roof to add. A tank of 1,749 L saves no empty days."
  tab.click(css("#roof-or-tank button", text: "1,750 L"))
  expect text_of(tab, ".advice")
    == "There's no roof to add. This tank never fails in the record, so a larger one saves no empty days."
}

test "with no roof to add, a tank that only helps with the water that it starts with says so" {
  tab = open_dry_year()
  enter(tab, spare_roof, "0")
  expect text_of(tab, ".advice")
    == "There's no roof to add. A tank of 16,000 L saves 69 empty days. The larger tank only helps because it starts full. From an empty start, it saves no empty days."
}

test "whether the larger tank would win from an empty start goes by the tap" {
  (tap, conclusion, note) = each(
    (10, "More tank helps more, by 4 empty days.", ""),
    (
      0,
      "More tank helps more, by 2 empty days.",
      "The larger tank only wins because it starts full. From an empty start, neither of these saves a single day.",
    ),
  )
  tab = open_late_rain_example(tap)
  expect text_of(tab, ".advice strong") == conclusion
  expect text_of(tab, ".advice .from-empty") == note and text_of(tab, ".advice").ends_with(note)
}

test "the advice allows for the tap" {
  expect text_of(open_tapped_example(), ".advice strong")
    == "More tank helps more, by 7 empty days."
}
