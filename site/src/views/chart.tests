import test_tabs { BrowserTab, css, open_tab }
import ../helpers {
  add_size, below_the_tap, budget, enter, open_priced_example, open_round_example,
  open_tapped_example, open_three_tanks, open_with_unplaced_days, paste_days, paste_rain,
  rain_with_a_gap, style_of, text_of,
}

with test_tabs

fn path(tab: BrowserTab, selector: Str) -> Text { tab.attribute(css(selector), "d") else "no path" }

test "only the size that never fails is called sufficient" {
  tab = open_three_tanks()
  expect text_of(tab, ".tank-words strong") == "1,000 L | 1,749 L | 1,750 L"
  expect text_of(tab, ".outcome") == "4 empty days | 1 empty day | Sufficient"
}

test "a lane draws its own tank's water, spills and empty days" {
  tab = open_three_tanks()
  evenings = [
    900, 800, 900, 800, 700, 600, 500, 550, 450, 350, 250, 50, 0, 0, 0, 0, 800, 600, 400, 200,
  ]
  steps = List.filled_by(20, at => "V{1000 - evenings[at]}H{at + 1}").join("")
  expect path(tab, "[data-capacity='1000'] .low") == "M0 1000{steps}V1000Z"
  expect path(tab, "[data-capacity='1000'] .high").starts_with("M0 1000V0H1V100H2V0H3V100H4")
  expect tab.attribute(css("[data-capacity='1000'] .level"), "viewBox") == "0 0 20 1000"
  expect path(tab, "[data-capacity='1000'] .spills path") == "M2 0h1v1h-1ZM16 0h1v1h-1Z"
  expect path(tab, "[data-capacity='1000'] .empty-runs path") == "M12 0h4v1h-4Z"
  expect path(tab, "[data-capacity='1749'] .empty-runs path") == "M15 0h1v1h-1Z"
  expect path(tab, "[data-capacity='1750'] .empty-runs path") == ""
}

test "the rain, the holiday and the drought are drawn on their days" {
  tab = open_three_tanks()
  expect path(tab, ".rain path").starts_with("M0 10000V10000H1V10000H2V6000H3V10000H4")
  expect text_of(tab, ".rain-label small") == "up to 100 mm a day"
  expect path(tab, ".holidays path") == "M11 0h9v1h-9Z"
  style = tab.attribute(css(".drought"), "style") else ""
  expect style.contains("left: 10") and style.contains("width: 70")
}

test "the dates and the cursor stand over their own days" {
  tab = open_three_tanks()
  expect text_of(tab, ".axis span:nth-child(4)") == "1 Apr"
  expect style_of(tab, ".axis span:nth-child(4)").contains("left: 35%")
  expect style_of(tab, ".cursor").contains("left: 75%")
}

// A tank's picture is 44 units deep inside.
test "a tank's picture holds the water of the day that's pointed at" {
  tab = open_three_tanks()
  water = css(".tank-label[aria-pressed=true] .water")
  expect tab.attribute(water, "height") == "0"
  tab.press_in(css(".plots"), "right")
  expect tab.attribute(water, "height") == "35.2"
  expect (tab.attribute(water, "y") else "").starts_with("22.")
}

test "a tank of an eighth of the volume is drawn half as wide" {
  tab = open_tab("/")
  add_size(tab, "40,000")
  expect (tab.attribute(css(".tank-label:nth-of-type(1) g"), "transform") else "").contains(
    "scale(0.5)"
  )
}

// The week is 6 to 12 April. The drought ends on the 9th, and 100 mm fall on the 10th.
test "every layer of a zoomed chart is drawn on the days in view" {
  tab = open_three_tanks()
  tab.click("Week")
  lane = "[data-capacity='1000']"
  expect path(tab, "{lane} .high") == "M0 1000V950H1V1000H2V1000H3V1000H4V0H5V200H6V400H7V1000Z"
  expect path(tab, "{lane} .spills path") == "M4 0h1v1h-1Z"
  expect path(tab, ".holidays path") == "M0 0h7v1h-7Z"
  expect style_of(tab, ".cursor").contains("width: 14.29%")
  expect path(tab, ".rain path")
    == "M0 10000V10000H1V10000H2V10000H3V10000H4V0H5V10000H6V10000H7V10000Z"
  expect style_of(tab, ".drought").contains("left: 0%")
    and style_of(tab, ".drought").contains("width: 57.14%")
  for (layer, height) in [
    ("{lane} .spills", 1),
    ("{lane} .level", 1000),
    ("{lane} .empty-runs", 1),
    (".holidays", 1),
    (".rain", 10_000),
  ] {
    expect tab.attribute(css(layer), "viewBox") == "0 0 7 {height}"
  }
}

test "bars that stand for several days say how many" {
  tab = open_tab("/")
  paste_days(tab, "4", 2500)
  expect text_of(tab, ".rain-label small") == "up to 12 mm in 3 days"
}

test "rain that's too light to bring a liter is still rain" {
  tab = open_tab("/")
  paste_rain(tab, "2021-02-01,0.01")
  expect text_of(tab, ".readout")
    == "1 Feb 2021: 0.01 mm of rain brings 0 L. The family needs 80 L."
}

// Reads off each of the record's days in turn.
fn weather_by_day(tab: BrowserTab, count: Int) -> List<Text> {
  for _ in 0..count { tab.press_in(css(".plots"), "left") }
  List.filled_by(count, _ => {
    (weather, _) = text_of(tab, ".readout").cut_text(" The family")
    said = Text(weather)
    tab.press_in(css(".plots"), "right")
    said
  })
}

test "days with no reading are marked and read off as that, also after a reload" {
  tab = open_round_example(rain_with_a_gap)
  if each(false, true) { tab.reload() }
  for layer in [".gap-hatching", ".gap-bars"] { expect path(tab, "{layer} path") == "M3 0h2v1h-2Z" }
  expect text_of(tab, ".key-gap") == "No reading, counted as dry"
  expect weather_by_day(tab, 10)[2..6] == [
    "3 Jan 2001: no rain.",
    "4 Jan 2001: no reading, so it's counted as dry.",
    "5 Jan 2001: no reading, so it's counted as dry.",
    "6 Jan 2001: no rain.",
  ]
}

// The week is 6 to 12 April, and only the 10th has a reading.
test "a zoomed chart marks the days in view that have no reading" {
  tab = open_three_tanks()
  tab.click("Week")
  for layer in [".gap-hatching", ".gap-bars"] {
    expect path(tab, "{layer} path") == "M0 0h4v1h-4ZM5 0h2v1h-2Z"
    expect tab.attribute(css(layer), "viewBox") == "0 0 7 1"
  }
}

test "one day with no reading is marked among thirty years, and in print" {
  tab = open_round_example("{"2 ".repeat(5004)}NA{" 2".repeat(5952)}")
  tab.set_printing(true)
  for layer in [".gap-hatching", ".gap-bars"] {
    expect path(tab, "{layer} path") == "M5004 0h1v1h-1Z"
    expect tab.is_visible(css(layer)) and tab.bounding_box(css(layer)).height >= 5.0
  }

  expect tab.is_visible(css(".key-gap"))
}

test "a record with every reading has no marks, and no key for them" {
  tab = open_round_example("0 0 10 0 0")
  expect path(tab, ".gap-bars path") == "" and tab.count(css(".key-gap")) == 0
}

test "where it isn't known which days had no reading, none is marked or said to have had no rain" {
  tab = open_with_unplaced_days()
  expect path(tab, ".gap-bars path") == ""
  days = weather_by_day(tab, 10)
  expect days[0] == "1 Jan 2001: 10 mm of rain brings 1,000 L."
  expect days[3] == "4 Jan 2001: dry, or the gauge wasn't read."
}

test "the best plan has the last lane, which is drawn under its own roof" {
  tab = open_priced_example()
  enter(tab, budget, "3000")
  expect text_of(tab, ".tank-words strong") == "200 L | 300 L | 700 L | Best plan"
  expect text_of(tab, ".plan-label :is(small, .outcome)")
    == "600 L, +20 m² roof | Sufficient | 0 L left"
  evenings = [500, 400, 300, 200, 100, 0, 500, 400, 300, 200, 100, 0, 500]
  steps = List.filled_by(13, at => "V{600 - evenings[at]}H{at + 1}").join("")
  expect path(tab, ".plan-plot .low") == "M0 600{steps}V600Z"
  expect path(tab, ".plan-plot .empty-runs path") == ""

  enter(tab, budget, "2999")
  expect text_of(tab, ".plan-label :is(small, .outcome)")
    == "600 L, same roof | 1 empty day | 100 L short"
  expect path(tab, ".plan-plot .empty-runs path") == "M11 0h1v1h-1Z"
  tab.click("Week")
  expect path(tab, ".plan-plot .empty-runs path") == "M5 0h1v1h-1Z"
}

test "there's no lane for a plan unless one fits a budget" {
  tab = open_priced_example()
  for (amount, lanes) in [("1000", 4), ("999", 3), ("", 3)] {
    enter(tab, budget, amount)
    expect tab.count(css(".tank-label")) == lanes and tab.count(css(".tank-plot")) == lanes
  }
}

test "a lane shows the water below its tap, on a day when the family goes short" {
  tab = open_tapped_example()
  evenings = [600, 500, 400, 300, 200, 100, 500, 400, 300, 200, 100, 70, 600]
  steps = List.filled_by(13, at => "V{700 - evenings[at]}H{at + 1}").join("")
  expect path(tab, "[data-capacity='700'] .low") == "M0 700{steps}V700Z"
  expect path(tab, "[data-capacity='700'] .empty-runs path") == "M11 0h1v1h-1Z"
  expect text_of(tab, ".readout strong") == "12 Jan 2001"
  expect tab.texts(css(".level-now"))[2] == "70 L short"
}

test "each lane marks its own tap across the days in view, and at 0% none does" {
  tab = open_priced_example()
  enter(tab, budget, "3000")
  enter(tab, below_the_tap, "10")
  tab.click("Week")
  for (lane, depth) in [("200", 180), ("300", 270), ("700", 630)] {
    expect path(tab, "[data-capacity='{lane}'] .tap") == "M0 {depth}H7"
  }

  expect path(tab, ".plan-plot .tap") == "M0 540H7"
  expect text_of(tab, ".key-water, .key-tap")
    == "Water, from each tank's floor to its brim | The tap, with 10% below it"
  enter(tab, below_the_tap, "0")
  expect tab.count(css(".tap, .key-tap")) == 0
}

test "a zoomed lane draws only the days in view" {
  tab = open_three_tanks()
  tab.click("Week")
  expect text_of(tab, "#days-in-view") == "6 Apr 2021 to 12 Apr 2021"
  expect tab.attribute(css("[data-capacity='1750'] .low"), "d")
    == "M0 1750V1150H1V1350H2V1550H3V1750H4V200H5V400H6V600H7V1750Z"
  expect tab.attribute(css("[data-capacity='1000'] .empty-runs path"), "d") == "M0 0h4v1h-4Z"
}
