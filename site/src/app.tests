import test_tabs { BrowserTab, becomes_true, css, open_tab, wait }
import ./helpers {
  SavedHousehold, SavedRecord, SavedSizes, add_size, begin_paste, budget, enter,
  open_priced_example, open_saved, open_small_example, open_with_saved_rain, paste_days, paste_rain,
  save_unheard, spare_roof, text_of,
}

with test_tabs

const opening_answer = "It takes 20,825 liters to get through all 30 years."

test "the page opens on a worked example" {
  expect open_tab("/").texts(css(".answer h2")) == [opening_answer]
}

test "a roof that collects less than is used isn't answered with a size" {
  tab = open_tab("/")
  tab.type("Area with gutters", "30")
  expect tab.texts(css(".answer h2"))
    == ["This roof can't keep up. It collects less than the family uses."]
}

test "a number that's typed past its limit doesn't leave its first digits behind" {
  tab = open_tab("/")
  tab.type("Area with gutters", "500")
  expect tab.texts(css(".answer h2")) != [opening_answer]
  tab.type("Area with gutters", "5000")
  expect tab.is_visible("Enter a whole number from 1 to 2,000.")
  expect tab.texts(css(".answer h2")) == [opening_answer]
  tab.press("tab")
  expect tab.value("Area with gutters") == "80"
  expect not tab.is_visible("Enter a whole number from 1 to 2,000.")
}

test "a field that's left blank gets its number back" {
  tab = open_tab("/")
  tab.type("In term time", "")
  tab.press("tab")
  expect tab.value("In term time") == "80"
}

test "what's entered outlasts a reload" {
  tab = open_tab("/")
  tab.type("In school holidays", "1,250")
  tab.reload()
  expect tab.value("In school holidays") == "1250"
}

test "after a reload, each field shows its own figure" {
  tab = open_tab("/")
  entries = [
    ("Area with gutters", "61"),
    ("Share of rain caught", "100"),
    ("In term time", "63"),
    ("In school holidays", "64"),
    (spare_roof, "65"),
    ("Starting water", "empty"),
  ]

  for (field, entered) in entries { tab.type(field, entered) }
  tab.reload()
  for (field, entered) in entries { expect tab.value(field) == entered }
}

test "starting over keeps the rain, and can be undone" {
  tab = open_small_example()
  tab.click("Start over")
  expect tab.value("Area with gutters") == "80" and tab.is_disabled("Start over")
  expect text_of(tab, "#rain-summary").starts_with("25 Mar 2021")
  tab.click("Undo")
  expect text_of(tab, ".answer h2 em") == "1,750 liters"
}

test "saved sizes that break their rules give way to the example" {
  sizes = SavedSizes { all: [], chosen: 9 }
  tab = open_saved(home: SavedHousehold { roof_area: 50, sizes })
  expect tab.texts(css(".answer h2")) == [opening_answer]
}

test "the page still works when nothing can be saved" {
  tab = open_tab("/")
  tab.set_storage_full(true)
  paste_rain(tab, "50\n0")
  tab.type("In school holidays", "300")
  expect text_of(tab, ".answer h2") == "It takes 600 liters to get through all 2 days."
}

test "the smallest and largest entries are all drawn" {
  rain: List<Int> = each([0], [200_000, 0, 200_000])
  tab = open_with_saved_rain(rain)
  (roof, liters) = each(("1", "10000"), ("2000", "1"))
  tab.type("Area with gutters", roof)
  tab.type("In school holidays", liters)
  for size in ["1", "1000000"] { add_size(tab, size) }
  tab.click("Go to the drought")
  expect tab.count(css(".tank-plot")) == 6 and tab.count(css(".sheet")) == 7
}

test "nothing runs off the side of a phone or a small laptop" {
  tab = open_tab("/")
  for size in ["100,000", "1,000,000"] { add_size(tab, size) }
  for width in [360, 700, 1024] {
    tab.resize(width, 800)
    expect not tab.overflows_horizontally(css("html"))
  }
}

test "clicking and typing at random breaks nothing" {
  set_time_limit(120s)
  open_small_example().run_random_steps(120)
}

test "a field that's being edited follows a change from another tab" {
  (first, second) = (open_tab("/"), open_tab("/"))
  first.type("Area with gutters", "90")
  second.type("Area with gutters", "120")
  expect becomes_true(1s, () => first.value("Area with gutters") == "120")
}

// With 68 liters a day coming in and 80 going out, the tank loses 12 a day after the first.
test "a hundred years of rain is read, saved and answered" {
  set_time_limit(120s)
  tab = open_tab("/")
  tab.type("In school holidays", "80")
  paste_days(tab, "1", 36_525)
  tab.reload()
  expect text_of(tab, "#drought dd") == "2,922,000 L | 2,483,632 L | 438,368 L"
}

// Each wet day brings 204 liters, and has to last through the day after it.
test "a hundred years with every other day unread is read, saved and answered" {
  set_time_limit(120s)
  tab = open_tab("/")
  tab.type("In school holidays", "80")
  begin_paste(tab, "3{"\nNA\n3".repeat(18_262)}")
  tab.click("Use this rain")
  tab.reload()
  expect text_of(tab, ".answer h2 em, .shown-need strong") == "160 liters | 80 liters"
  expect text_of(tab, "#gaps .more") == "And 18,257 more runs."
}

test "Undo is withdrawn once another tab has entered something" {
  first = open_small_example()
  first.click("Start over")
  expect first.is_visible("Undo")
  second = open_tab("/")
  second.type("In term time", "33")
  wait(1s)
  expect not first.is_visible("Undo")
  second.reload()
  expect second.value("In term time") == "33"
}

// The other tab's save may not even have been heard of when Undo is pressed.
test "whatever is entered after starting over, and wherever, outlasts an Undo" {
  tab = open_with_saved_rain([0])
  tab.type("Share of rain caught", "50")
  tab.click("Start over")
  editor = if each(true, false) { tab } else { open_tab("/") }
  match each("roof", "holiday", "size", "start", "unheard") {
    "roof" => editor.type("Area with gutters", "61")
    "holiday" => editor.click("Remove holiday 1")
    "size" => add_size(editor, "700")
    "start" => editor.type("Starting water", "empty")
    else => save_unheard(tab, SavedHousehold { term_use: 33 })
  }

  wait(1s)
  entered = household_in(open_tab("/"))
  if tab.is_visible("Undo") { tab.click("Undo") }
  expect household_in(open_tab("/")) == entered
}

fn household_in(tab: BrowserTab) -> List<Text> {
  fields = ["Area with gutters", "Share of rain caught", "In term time", "Starting water"]
  fields.map(field => tab.value(field)) + tab.texts(css("#holiday-days, .sizes li"))
}

test "starting over can be undone even when nothing can be saved" {
  tab = open_with_saved_rain([0])
  tab.set_storage_full(true)
  tab.type("In term time", "33")
  tab.click("Start over")
  expect tab.value("In term time") == "80"
  tab.click("Undo")
  expect tab.value("In term time") == "33"
}

test "the family's printed copy has the answer, its warnings and the entries, and fits the sheet" {
  tab = open_small_example()
  tab.resize(720, 1000)
  tab.set_printing(true)
  for part in [
    ".answer h2", ".caveats", ".plots", "#household", "#sizes", "#gaps ol", ".calendar",
  ] {
    expect tab.is_visible(css(part))
  }

  expect not tab.is_visible("Print") and not tab.overflows_horizontally(css("html"))
  tab.set_printing(false)
  expect tab.is_visible("Print")
}

// Nothing is enough for this family, so the plan takes all that's for sale.
fn open_with_the_widest_figures() -> BrowserTab {
  home = SavedHousehold {
    roof_area: 100,
    spare_roof: 2000,
    term_use: 10_000,
    holiday_use: 10_000,
    roof_price: 10,
    jerrycan_price: 10_000_000,
    budget: 10_000_000,
    sizes: SavedSizes {
      all: [100_000, 333_333, 1_000_000],
      chosen: 100_000,
      prices: [(100_000, 2_000_000), (333_333, 3_000_000), (1_000_000, 10_000_000)],
    },
  }

  open_saved(home: home)
}

test "the widest prices and plans fit a phone, a small laptop and a printed sheet" {
  tab = open_with_the_widest_figures()
  expect text_of(tab, ".plan-name small") == "999,999 L, +2,000 m² roof"
  for width in [360, 700, 1024] {
    tab.resize(width, 800)
    for part in ["html", "#plans", ".plan-label"] {
      expect not tab.overflows_horizontally(css(part))
    }

    expect tab.bounding_box(css(".plan-label")).y == tab.bounding_box(css(".plan-plot")).y
  }

  tab.resize(720, 1000)
  tab.set_printing(true)
  for part in ["#prices", "#costs", "#best-plan", "#sufficient-plan", ".plan-plot"] {
    expect tab.is_visible(css(part))
  }

  expect not tab.overflows_horizontally(css("html"))
}

test "clicking and typing at random breaks no plan" {
  set_time_limit(120s)
  tab = open_priced_example()
  enter(tab, budget, "2999")
  tab.run_random_steps(120)
}

// Each wet day has to last through the 99 days after it, and the first finds the tanks empty. That
// takes 8,000 L, and 942 m² to catch it from 10 mm. From 932 m² to 941, it's a day short each time.
test "a hundred years, six priced sizes and 2,000 m² to add are answered" {
  set_time_limit(120s)
  home = SavedHousehold {
    spare_roof: 2000,
    holiday_use: 80,
    start: "empty",
    roof_price: 100,
    sizes: SavedSizes {
      all: [1000, 3000, 8000, 9000, 10_000, 11_000],
      chosen: 1000,
      prices: [(1000, 60), (3000, 50), (8000, 40), (9000, 30), (10_000, 20), (11_000, 10)],
    },
  }

  rain = List.filled_by(36_525, at => if at % 100 == 0 { 1000 } else { 0 })
  tab = open_saved(home: home, record: SavedRecord { rain })
  tab.paste(budget, "86209")
  expect text_of(tab, ".parts")
    == "One tank of 11,000 L and 852 m² more roof | One tank of 11,000 L and 862 m² more roof"
  tab.type(budget, "10000000")
  expect text_of(tab, ".parts") == "One tank of 11,000 L and 862 m² more roof"
}

test "starting over can be undone for ten seconds, and then it stands" {
  tab = open_tab("/")
  enter(tab, "Area with gutters", "120")
  tab.click("Start over")
  wait(9s)
  expect tab.is_visible("Undo")
  wait(2s)
  expect not tab.is_visible("Undo")
  tab.reload()
  expect tab.value("Area with gutters") == "80"
}
