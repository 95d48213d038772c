import test_tabs { css, open_tab, wait }
import ../helpers {
  add_size, below_the_tap, enter, open_round_example, open_small_example, paste_rain,
  rain_with_a_gap, style_of, text_of,
}

with test_tabs

test "the drought's sum and its drawing agree with the one by hand" {
  tab = open_small_example()
  expect text_of(tab, ".story").starts_with(
    "Say the tank is brim full on 27 Mar 2021. From then to 9 Apr 2021, 3 mm of rain falls"
  )
  expect text_of(tab, "#drought dd") == "1,900 L | 150 L | 1,750 L"
  needed = tab.attribute(css("path.needed"), "d") else ""
  expect needed.starts_with("M0 1900V1800H1V1700H2") and needed.ends_with("V200H13V0H14V1900Z")
  collected = tab.attribute(css("path.collected"), "d") else ""
  expect collected.starts_with("M0 1900V1900H1") and collected.contains("V1900H5V1750H6")
}

test "a tank of exactly the size named is sufficient, and ends the drought with nothing" {
  tab = open_tab("/")
  tab.click("Try a tank of 20,825 L")
  expect text_of(tab, ".tank-label[aria-pressed=true] .tank-words > *")
    == "20,825 L | Sufficient | 0 L left"
  expect not tab.is_visible("Try a tank of 20,825 L")
}

test "rain that always keeps up isn't called a drought's worth" {
  tab = open_tab("/")
  paste_rain(tab, "50\n50\n50")
  expect text_of(tab, ".story").ends_with("it only has to hold that one day's water.")
}

// The holiday's last day takes 500 liters, and the two days after it take only 160.
test "a drought of one day doesn't say that the rain keeps up on dry days" {
  tab = open_tab("/")
  tab.type("In school holidays", "500")
  paste_rain(tab, "2021-01-04,50\n2021-01-05,50\n2021-01-06,0")
  expect text_of(tab, ".story")
    == "Say the tank is brim full on 4 Jan 2021. No longer stretch falls further behind, so it only has to hold that one day's water."
}

test "on a phone, the chart is brought back with its dates in sight" {
  tab = open_tab("/")
  tab.resize(360, 640)
  tab.click("See it in the chart")
  wait(1s)
  expect 0.0 <= tab.bounding_box(css("#days-in-view")).y < 100.0
}

test "the drought's drawing is as high as the need, and its bracket as the storage" {
  tab = open_small_example()
  expect text_of(tab, "#drought dt") == "Needed in 14 days | − Collected | = To be stored"
  expect tab.attribute(css(".running-totals svg"), "viewBox") == "0 0 14 1900"
  expect text_of(tab, ".bracket") == "1,750 L" and style_of(tab, ".bracket").contains("height: 92%")
}

test "the size named is offered only while the chart has room for it" {
  tab = open_small_example()
  add_size(tab, "100")
  expect tab.is_visible("Try a tank of 1,750 L")
  add_size(tab, "200")
  expect not tab.is_visible("Try a tank of 1,750 L")
}

test "the drought says how many of its days have no reading, also after a reload" {
  tab = open_round_example(rain_with_a_gap)
  if each(false, true) { tab.reload() }
  expect text_of(tab, ".story").contains("1 Jan 2001. From then to 7 Jan 2001")
  expect text_of(tab, "#drought .warning")
    == "This drought has 2 days with no reading. It's assumed that no rain fell then."
}

test "a drought counts its own first and last days, and no others" {
  tab = open_round_example("NA 0 NA 10 NA 10")
  expect text_of(tab, "#drought .warning").starts_with("This drought has 2 days with no reading.")
  paste_rain(tab, "10\nNA\n10")
  expect text_of(tab, "#drought .warning").starts_with("This drought has 1 day with no reading.")
}

test "a drought that has all its readings says nothing of a gap elsewhere" {
  tab = open_round_example("10 0 0 0 0 10 NA 10")
  expect text_of(tab, ".story").contains("1 Jan 2001. From then to 5 Jan 2001")
  expect not text_of(tab, "#drought").contains("reading")
  expect text_of(tab, "#gaps li") == "7 Jan 2001, 1 day"
  expect tab.attribute(css(".gap-bars path"), "d") == "M6 0h1v1h-1Z"
}

test "the drought's sum is the water to be drawn, and the size to try has its tap allowed for" {
  tab = open_tab("/")
  enter(tab, below_the_tap, "5")
  expect text_of(tab, "#drought dd") == "48,120 L | 27,295 L | 20,825 L"
  expect text_of(tab, ".tap-allowance")
    == "To store that above its tap, a tank has to hold 21,921 liters, of which 1,096 lie below the tap."
  chosen = ".tank-label[aria-pressed=true] .tank-words > *"
  tab.click("Try a tank of 21,921 L")
  expect text_of(tab, chosen) == "21,921 L | Sufficient | 1,096 L left"
  add_size(tab, "21,920")
  expect text_of(tab, chosen) == "21,920 L | 1 empty day | 1 L short"
}
