import test_tabs { BrowserTab, css, open_blank_tab, open_tab }
import ../helpers { open_three_tanks, open_with_saved_rain, paste_days, paste_rain, text_of }

with test_tabs

const plots = css(".plots")

fn shown(tab: BrowserTab) -> Text { text_of(tab, "#days-in-view") }

test "the buttons zoom from decades to days, round the drought's last day" {
  tab = open_tab("/")
  tab.click("Week")
  expect shown(tab) == "7 Oct, year 7 to 13 Oct, year 7"
  expect text_of(tab, ".axis span").starts_with("7 Oct | 8 Oct | 9 Oct")
  tab.click("Go to the drought")
  expect shown(tab) == "12 Jan, year 6 to 24 Jan, year 8"
  tab.click("All")
  expect shown(tab) == "1 Jan, year 1 to 31 Dec, year 30"
}

test "the readout gives the day that the keys have reached, and the view slides to keep it" {
  tab = open_three_tanks()
  tab.click("Week")
  for _ in 0..4 { tab.press_in(plots, "left") }
  expect shown(tab) == "5 Apr 2021 to 11 Apr 2021"
  expect text_of(tab, ".readout")
    == "5 Apr 2021: no reading, so it's counted as dry. The family needs 200 L, in the holidays."
  expect text_of(tab, ".level-now") == "50 L left | 799 L left | 800 L left"
  tab.press_in(plots, "right")
  expect text_of(tab, ".level-now") == "150 L short | 599 L left | 600 L left"
  for _ in 0..4 { tab.press_in(plots, "right") }
  expect text_of(tab, ".readout").starts_with("10 Apr 2021: 100 mm of rain brings 5,000 L.")
  expect text_of(tab, ".level-now") == "4,000 L spilled | 3,251 L spilled | 3,250 L spilled"
}

test "the pointer reads the day under it, and a drag slides the days along" {
  tab = open_three_tanks()
  tab.click("Week")
  day_width = tab.bounding_box(plots).width / 7.0
  tab.point_at(plots, day_width * 1.5, 100.0)
  expect text_of(tab, ".readout").starts_with("7 Apr 2021")
  tab.pointer_down()
  tab.point_at(plots, day_width * 4.5, 100.0)
  tab.pointer_up()
  tab.point_at(plots, day_width * 0.5, 100.0)
  expect shown(tab) == "3 Apr 2021 to 9 Apr 2021"
}

test "a pinch zooms, and one that's interrupted leaves nothing held" {
  tab = open_blank_tab()
  tab.add_touch_screen()
  tab.visit("/")
  paste_rain(tab, "1\n".repeat(100))
  width = tab.bounding_box(plots).width
  tab.finger_down(plots, width * 0.4, 100.0)
  tab.finger_down(plots, width * 0.6, 100.0, finger: 2)
  tab.finger_move(plots, width * 0.3, 100.0)
  tab.finger_move(plots, width * 0.7, 100.0, finger: 2)
  tab.cancel_touch()
  expect shown(tab) == "26 Jan, year 1 to 16 Mar, year 1"
  tab.point_at(plots, 2.0, 100.0)
  expect shown(tab) == "26 Jan, year 1 to 16 Mar, year 1"
  expect text_of(tab, ".readout").starts_with("26 Jan, year 1")
}

test "the slider and the chart follow each other" {
  tab = open_three_tanks()
  tab.type("First day in view", "10")
  expect shown(tab) == "4 Apr 2021 to 13 Apr 2021"
  tab.click("Week")
  expect tab.value("First day in view") == "12"
  tab.type("First day in view", "2")
  expect shown(tab) == "27 Mar 2021 to 12 Apr 2021"
}

test "the view stays while the roof changes, and starts over with other rain" {
  tab = open_tab("/")
  tab.click("Year")
  before = shown(tab)
  tab.type("Area with gutters", "120")
  expect shown(tab) == before
  paste_rain(tab, "1\n2\n3")
  expect shown(tab) == "1 Jan, year 1 to 3 Jan, year 1"
}

test "a double click and the keys zoom" {
  tab = open_tab("/")
  paste_rain(tab, "1\n".repeat(100))
  tab.double_click(plots)
  expect tab.attribute(css(".holidays"), "viewBox") == "0 0 25 1"
  tab.press_in(plots, "-")
  expect tab.attribute(css(".holidays"), "viewBox") == "0 0 50 1"
  tab.press_in(plots, "0")
  expect tab.attribute(css(".holidays"), "viewBox") == "0 0 100 1"
}

// A test's wheel can't be turned with Ctrl held, so zooming that way isn't tried here.
test "a sideways wheel slides the days along, and an upright one leaves them" {
  tab = open_three_tanks()
  tab.click("Week")
  tab.scroll_by(plots, 0.0, -100.0)
  expect shown(tab) == "6 Apr 2021 to 12 Apr 2021"
  tab.scroll_by(plots, -tab.bounding_box(plots).width, 0.0)
  expect shown(tab) == "30 Mar 2021 to 5 Apr 2021"
}

test "each button and key zooms to its own number of days" {
  tab = open_tab("/")
  for (button, days) in [
    ("Decade", 3653), ("Year", 365), ("Month", 31), ("Season", 120), ("Zoom in", 60),
    ("Zoom out", 120),
  ] {
    tab.click(button)
    expect tab.attribute(css(".holidays"), "viewBox") == "0 0 {days} 1"
  }

  tab.press_in(plots, "=")
  expect tab.attribute(css(".holidays"), "viewBox") == "0 0 60 1"
}

test "the view slides forward too, and other rain isn't read off on the old rain's day" {
  tab = open_three_tanks()
  tab.click("Week")
  for _ in 0..4 { tab.press_in(plots, "right") }
  expect shown(tab) == "7 Apr 2021 to 13 Apr 2021"
  paste_days(tab, "0", 31)
  expect text_of(tab, ".readout strong") == "31 Jan, year 1"
}

test "with Shift, an arrow key moves a tenth of the days in view" {
  tab = open_tab("/")
  tab.click("Year")
  year = "11 Apr, year 7 to 9 Apr, year 8"
  expect shown(tab) == year and text_of(tab, ".readout strong") == "10 Oct, year 7"
  for (key, day) in [("shift+left", "4 Sep, year 7"), ("shift+right", "10 Oct, year 7")] {
    tab.press_in(plots, key)
    expect shown(tab) == year and text_of(tab, ".readout strong") == day
  }
}

test "a zoom is offered only if the record is longer than it" {
  (day_count, offered) = each(
    (366, "All | Year | Season | Month | Week"),
    (365, "All | Season | Month | Week"),
    (7, "All"),
  )
  tab = open_with_saved_rain([0])
  paste_days(tab, "1", day_count)
  expect text_of(tab, "[aria-label='Days in view'] button") == offered
}
