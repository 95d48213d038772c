import test_tabs { css, open_tab }
import ../helpers {
  add_size, below_the_tap, enter, open_round_example, open_small_example, open_tapped_example,
  open_with_saved_rain, open_with_unplaced_days, paste_days, paste_rain, rain_with_a_gap, rows_of,
  text_of,
}

with test_tabs

test "the answer is the size and the stretch that were worked out by hand" {
  tab = open_small_example()
  expect text_of(tab, ".answer h2") == "It takes 1,750 liters to get through all 20 days."
  expect text_of(tab, ".lead").ends_with("the 14 days from 27 Mar 2021 to 9 Apr 2021.")
  expect tab.texts(css(".caveats li")) == [
    "The record is under ten years long, so it may have missed the bad droughts.",
    "The record has no reading for 15 days. It's assumed that no rain fell then.",
  ]
}

test "a roof that's too small is told what a large tank would be living on" {
  tab = open_small_example()
  tab.type("Area with gutters", "10")
  expect text_of(tab, ".lead")
    == "In 20 days it collects 715 L, and the family needs 2,900 L. Rain on the days with no reading would narrow that gap, or close it. A tank of 2,185 L would last, but only by using up the water that it started with."
}

test "a size that leans on the first filling, or on where the record stops, says so" {
  tab = open_tab("/")
  paste_rain(tab, "0\n0\n0\n100")
  expect text_of(tab, ".caveats li").contains("counts on the tank being full at the start")
  expect not text_of(tab, ".caveats li").contains("ends before that tank has refilled")
  paste_rain(tab, "100\n0\n0\n0")
  expect not text_of(tab, ".caveats li").contains("counts on the tank being full at the start")
  expect text_of(tab, ".caveats li").contains("ends before that tank has refilled")
}

test "a record is warned of for as long as it's called less than ten years" {
  (day_count, length, is_short) = each((3651, "9 years", true), (3652, "10 years", false))
  tab = open_tab("/")
  paste_days(tab, "5", day_count)
  expect text_of(tab, ".answer h2").ends_with("all {length}.")
  expect text_of(tab, ".caveats").contains("under ten years long") == is_short
}

test "a single missing day is owned up to" {
  tab = open_tab("/")
  paste_rain(tab, "50\nNA\n50")
  expect text_of(tab, ".caveats").contains("no reading for 1 day.")
}

// Two of these records end on their drought's last day, and the third begins with its drought.
test "the warnings about a size aren't given where no size is recommended" {
  tab = open_tab("/")
  only_short = "The record is under ten years long, so it may have missed the bad droughts."
  paste_rain(tab, "0\n0")
  expect text_of(tab, ".lead").contains("A tank of 240 L would last")
  expect text_of(tab, ".caveats li") == only_short
  tab.type("Starting water", "empty")
  expect text_of(tab, ".lead").ends_with("No size is sufficient.")
  for rain in ["0\n100\n0\n0", "0\n0\n0\n100"] {
    paste_rain(tab, rain)
    expect text_of(tab, ".answer h2") == "No size gets through all 4 days."
    expect text_of(tab, ".caveats li") == only_short
  }
}

// The family needs 10,000 liters a day, and each millimeter brings 2,000.
test "a drought that's too deep for any tank says so, and one that just fits doesn't" {
  tab = open_tab("/")
  tab.type("Area with gutters", "2000")
  tab.type("Share of rain caught", "100")
  for field in ["In term time", "In school holidays"] { tab.type(field, "10000") }
  paste_rain(tab, "2021-01-01,0\n2021-01-02,1\n2021-04-12,900")
  expect text_of(tab, ".lead")
    == "The worst stretch calls for 1,008,000 L, which is beyond any household tank."
  tab.type("Starting water", "empty")
  paste_rain(tab, "2021-01-01,0\n2021-04-11,900")
  expect text_of(tab, ".lead").ends_with("Filled on the first day, it would take 1,000,000 L.")
}

// The twenty days without rain take 80 liters each.
test "a station's 999.9 for a missing day doesn't fill the tank" {
  tab = open_tab("/")
  paste_rain(tab, "2021-02-01,100\n2021-02-11,999.9\n2021-02-21,100")
  expect text_of(tab, ".answer h2 em") == "1,600 liters"
  expect text_of(tab, ".caveats").contains("no reading for 19 days.")
}

test "a saved record with a day that can't be rain is warned of" {
  (rain, is_warned_of) = each((99_899, false), (99_900, true))
  tab = open_with_saved_rain([0, rain])
  expect text_of(tab, ".caveats").contains("a day of 999 mm or more") == is_warned_of
}

test "a record that was saved without its gaps keeps its figures, and is asked for again" {
  request = "This page can't tell which days those are, since an earlier version saved the record. Paste it again."
  figures = ".answer h2, .lead, #sizes tbody, #accounts tbody"
  tab = open_with_unplaced_days()
  expect text_of(tab, ".answer h2 em") == "700 liters"
  expect text_of(tab, ".caveats").contains("no reading for 2 days.") and tab.is_visible(request)
  before = text_of(tab, figures)
  tab.close()

  pasted_again = open_round_example(rain_with_a_gap)
  expect text_of(pasted_again, figures) == before and not pasted_again.is_visible(request)
}

test "a record that was saved with every reading isn't asked for again" {
  expect not text_of(open_with_saved_rain([0, 500]), ".caveats").contains("Paste it again")
}

test "the answer says how much of the size the readings show a need for, also after a reload" {
  tab = open_round_example(rain_with_a_gap)
  tab.type("Starting water", each("full", "empty"))
  if each(false, true) { tab.reload() }
  expect text_of(tab, ".answer h2 em") == "700 liters"
  expect text_of(tab, ".shown-need")
    == "The readings only show a need for 300 liters. The rest of the 700 rests on days with no reading, which are counted as dry."
}

// The smaller figure comes from 7 to 11 January.
test "the smaller figure may come from another drought" {
  tab = open_round_example("10 0 NA 0 0 0 10 0 0 0 0 10")
  expect text_of(tab, ".answer h2 em") == "600 liters"
  expect text_of(tab, ".shown-need strong") == "500 liters"
}

test "there's no smaller figure if the gap doesn't set the size" {
  tab = open_round_example("10 0 0 0 0 10 NA 10")
  expect text_of(tab, ".answer h2 em") == "500 liters" and tab.count(css(".shown-need")) == 0
}

test "a roof that can't keep up gets the smaller figure, but only where a size is named" {
  tab = open_round_example("0 NA 0 0")
  expect text_of(tab, ".lead").contains("A tank of 400 L would last")
  expect text_of(tab, ".shown-need strong") == "300 liters"
  tab.type("Starting water", "empty")
  expect tab.count(css(".shown-need")) == 0
}

test "a tank of the smaller figure isn't called sufficient" {
  tab = open_round_example(rain_with_a_gap)
  add_size(tab, "300")
  expect text_of(tab, ".tank-label[aria-pressed=true] .outcome") == "4 empty days"
  expect rows_of(tab, "#sizes")[0].starts_with("300 L | 4 |")
}

test "a size for a full start says what an empty start would cost" {
  expect text_of(open_tab("/"), ".full-start")
    == "The tank of 20,825 L starts full. If it started empty, as a new one does, it would have 22 empty days."
}

test "the cost of an empty start is given with nothing about missing days, if there are none" {
  tab = open_round_example("0 0 10 0 0")
  expect text_of(tab, ".answer h2 em") == "300 liters"
  expect text_of(tab, ".full-start").ends_with("it would have 2 empty days.")
  expect not text_of(tab, "main").contains("reading")
}

test "a full start is owned up to even if an empty one would cost nothing" {
  tab = open_round_example(rain_with_a_gap)
  if each(false, true) { tab.reload() }
  expect text_of(tab, ".full-start")
    == "The tank of 700 L starts full. If it started empty, as a new one does, it would have no empty days."
  tab.type("Starting water", "empty")
  expect text_of(tab, ".answer h2 em") == "700 liters" and tab.count(css(".full-start")) == 0
}

test "a tank that lives off its first filling says what an empty start would cost too" {
  tab = open_round_example("0 1")
  expect text_of(tab, ".lead").contains("A tank of 100 L would last")
  expect text_of(tab, ".full-start").ends_with("it would have 1 empty day.")
}

test "the answer is the size to buy, and says how much of it lies below the tap" {
  tab = open_tab("/")
  enter(tab, below_the_tap, "5")
  expect text_of(tab, ".answer h2") == "It takes 21,921 liters to get through all 30 years."
  expect text_of(tab, ".lead").contains("the 531 days from 28 Apr, year 6")
  expect text_of(tab, ".below-tap")
    == "Of those 21,921 liters, 1,096 lie below the tap and can't be drawn."
  expect text_of(tab, ".full-start")
    == "The tank of 21,921 L starts full. If it started empty, with just the 1,096 L below its tap, it would have 22 empty days. A new tank has to be given that water first, or it may do worse."
  expect text_of(tab, "#method").contains("The 5% of its size that's below the tap")
  expect not text_of(tab, "#method").contains("Every liter")
}

// One day takes 80 liters.
test "a share that comes to less than a liter of the size named isn't mentioned beside it" {
  tab = open_tab("/")
  paste_rain(tab, "2021-02-01,50")
  enter(tab, below_the_tap, "1")
  expect text_of(tab, ".answer h2 em, .below-tap, .tap-allowance") == "80 liters"
  enter(tab, below_the_tap, "2")
  expect text_of(tab, ".below-tap")
    == "Of those 81 liters, 1 lies below the tap and can't be drawn."
}

test "the smaller figure is a size to buy too" {
  tab = open_tapped_example(rain: "10 0 0 NA 0 0 10")
  expect text_of(tab, ".answer h2 em, .shown-need strong") == "666 liters | 333 liters"
}

test "a tank that lives off its first filling is a size to buy, and no size has no share" {
  tab = open_tapped_example(rain: "0 0 0")
  expect text_of(tab, ".lead").contains("A tank of 333 L would last")
  expect text_of(tab, ".below-tap").starts_with("Of those 333 liters, 33 lie below the tap")
  tab.type("Starting water", "empty")
  expect text_of(tab, ".lead").ends_with("No size is sufficient.")
  expect tab.count(css(".below-tap")) == 0
}

test "an empty start is said to be at the tap, and the size for a full one is the size to buy" {
  warning = "Each tank starts empty, with water up to its tap. A new tank has to be given that water first, or it may do worse."
  tab = open_tapped_example(rain: "0 10 0 0")
  expect not tab.is_visible(warning)
  tab.type("Starting water", "empty")
  expect tab.is_visible(warning)
  expect text_of(tab, ".lead").ends_with("Filled on the first day, it would take 333 L.")
  expect text_of(tab, ".below-tap").starts_with("Of those 333 liters, 33 lie below the tap")
}

// The 95 dry days take 950,000 liters, which a tank could hold if it had no tap.
test "a drought that the tap puts beyond any tank says so" {
  tab = open_tab("/")
  tab.type("Area with gutters", "2000")
  for field in ["In term time", "In school holidays"] { tab.type(field, "10000") }
  paste_rain(tab, "2021-01-01,0\n2021-04-06,900")
  enter(tab, below_the_tap, "10")
  expect text_of(tab, ".lead")
    == "The worst stretch calls for 1,055,555 L, which is beyond any household tank."
  expect text_of(tab, ".below-tap").contains("105,555 lie below the tap")
}

test "a roof that only falls short if the unread days were dry is said to, and no more" {
  tab = open_round_example("1 NA NA NA 1")
  expect text_of(tab, ".answer h2")
    == "This roof can't keep up if the days with no reading were dry. It then collects less than the family uses."
  expect text_of(tab, ".lead")
    == "In 5 days it collects 200 L, and the family needs 500 L. Rain on the days with no reading would narrow that gap, or close it. A tank of 400 L would last, but only by using up the water that it started with."
  expect not text_of(tab, "main").contains("Only more roof")
}

test "a roof that falls short on a record with every reading is told what closes the gap" {
  tab = open_round_example("1 0 0 0 1")
  expect text_of(tab, ".answer h2")
    == "This roof can't keep up. It collects less than the family uses."
  expect text_of(tab, ".lead")
    == "In 5 days it collects 200 L, and the family needs 500 L. Only more roof or less use closes that gap. A tank of 400 L would last, but only by using up the water that it started with."
}

test "a roof that collects less than is used isn't answered with a size" {
  tab = open_tab("/")
  tab.type("Area with gutters", "30")
  expect tab.texts(css(".answer h2"))
    == ["This roof can't keep up. It collects less than the family uses."]
}

test "no size is sufficient if it starts empty on a dry day" {
  tab = open_small_example()
  tab.type("Starting water", "empty")
  expect text_of(tab, ".answer h2") == "No size gets through all 20 days."
  expect text_of(tab, ".lead").ends_with("Filled on the first day, it would take 1,750 L.")
}
