// The page as a whole: how it opens, lays out and prints, and the largest and oddest entries.
import test_tabs { BrowserTab, css, open_tab }
import ./helpers {
  SavedHousehold, SavedRecord, SavedSizes, add_size, begin_paste, below_the_tap, budget, enter,
  open_priced_example, open_saved, open_small_example, open_three_tanks, open_with_saved_rain,
  opening_answer, paste_days, paste_rain, rows_of, text_of,
}

with test_tabs

test "the page opens on a worked example" {
  expect open_tab("/").texts(css(".answer h2")) == [opening_answer]
}

test "the example in README.md runs as it's shown" {
  set_time_limit(120s)
  tab = open_tab("/")
  for field in ["Area with gutters", "Share of rain caught", "In term time", "In school holidays"] {
    tab.type(field, "100")
  }

  paste_rain(
    tab,
    "2021-03-01,10\n2021-03-02,0\n2021-03-03,0\n2021-03-04,0\n2021-03-05,0\n2021-03-06,10",
  )
  expect tab.texts(css(".answer h2, .lead")) == [
    "It takes 500 liters to get through all 6 days.",
    "With a liter less, the tank fails at least once. One stretch sets that size: the 5 days from 1 Mar 2021 to 5 Mar 2021.",
  ]

  add_size(tab, "300")
  expect text_of(tab, ".outcome") == "2 empty days{" | Sufficient".repeat(4)}"
}

test "the smallest and largest entries are all drawn" {
  rain: List<Int> = each([0], [200_000, 0, 200_000])
  tab = open_with_saved_rain(rain)
  (roof, liters) = each(("1", "10000"), ("2000", "1"))
  tab.type("Area with gutters", roof)
  tab.type("In school holidays", liters)
  for size in ["1", "1000000"] { add_size(tab, size) }
  tab.click("Go to the drought")
  expect tab.count(css(".tank-plot")) == 6 and tab.count(css(".sheet")) == 7
}

test "nothing runs off the side of a phone or a small laptop" {
  tab = open_tab("/")
  for size in ["100,000", "1,000,000"] { add_size(tab, size) }
  for width in [360, 700, 1024] {
    tab.resize(width, 800)
    expect not tab.overflows_horizontally(css("html"))
  }
}

test "clicking and typing at random breaks nothing" {
  set_time_limit(120s)
  open_small_example().run_random_steps(120)
}

// With 68 liters a day coming in and 80 going out, the tank loses 12 a day after the first.
test "a hundred years of rain is read, saved and answered" {
  set_time_limit(120s)
  tab = open_tab("/")
  tab.type("In school holidays", "80")
  paste_days(tab, "1", 36_525)
  tab.reload()
  expect text_of(tab, "#drought dd") == "2,922,000 L | 2,483,632 L | 438,368 L"
}

// Each wet day brings 204 liters, and has to last through the day after it.
test "a hundred years with every other day unread is read, saved and answered" {
  set_time_limit(120s)
  tab = open_tab("/")
  tab.type("In school holidays", "80")
  begin_paste(tab, "3{"\nNA\n3".repeat(18_262)}")
  tab.click("Use this rain")
  tab.reload()
  expect text_of(tab, ".answer h2 em, .shown-need strong") == "160 liters | 80 liters"
  expect text_of(tab, "#gaps .more") == "And 18,257 more runs."
}

test "the family's printed copy has the answer, its warnings and the entries, and fits the sheet" {
  tab = open_small_example()
  tab.resize(720, 1000)
  tab.set_printing(true)
  for part in [
    ".answer h2", ".caveats", ".plots", "#household", "#sizes", "#gaps ol", ".calendar",
  ] {
    expect tab.is_visible(css(part))
  }

  expect not tab.is_visible("Print") and not tab.overflows_horizontally(css("html"))
  tab.set_printing(false)
  expect tab.is_visible("Print")
}

// Nothing is enough for this family, so the plan takes all that's for sale.
fn open_with_the_widest_figures() -> BrowserTab {
  home = SavedHousehold {
    roof_area: 100,
    spare_roof: 2000,
    term_use: 10_000,
    holiday_use: 10_000,
    roof_price: 10,
    jerrycan_price: 10_000_000,
    budget: 10_000_000,
    sizes: SavedSizes {
      all: [100_000, 333_333, 1_000_000],
      chosen: 100_000,
      prices: [(100_000, 2_000_000), (333_333, 3_000_000), (1_000_000, 10_000_000)],
    },
  }

  open_saved(home: home)
}

test "the widest prices and plans fit a phone, a small laptop and a printed sheet" {
  tab = open_with_the_widest_figures()
  expect text_of(tab, ".plan-name small") == "999,999 L, +2,000 m² roof"
  for width in [360, 700, 1024] {
    tab.resize(width, 800)
    for part in ["html", "#plans", ".plan-label"] {
      expect not tab.overflows_horizontally(css(part))
    }

    expect tab.bounding_box(css(".plan-label")).y == tab.bounding_box(css(".plan-plot")).y
  }

  tab.resize(720, 1000)
  tab.set_printing(true)
  for part in ["#prices", "#costs", "#best-plan", "#sufficient-plan", ".plan-plot"] {
    expect tab.is_visible(css(part))
  }

  expect not tab.overflows_horizontally(css("html"))
}

test "clicking and typing at random breaks no plan" {
  set_time_limit(120s)
  tab = open_priced_example()
  enter(tab, budget, "2999")
  tab.run_random_steps(120)
}

// Each wet day has to last through the 99 days after it, and the first finds the tanks empty. That
// takes 8,000 L, and 942 m² to catch it from 10 mm. From 932 m² to 941, it's a day short each time.
test "a hundred years, six priced sizes and 2,000 m² to add are answered" {
  set_time_limit(120s)
  home = SavedHousehold {
    spare_roof: 2000,
    holiday_use: 80,
    start: "empty",
    roof_price: 100,
    sizes: SavedSizes {
      all: [1000, 3000, 8000, 9000, 10_000, 11_000],
      chosen: 1000,
      prices: [(1000, 60), (3000, 50), (8000, 40), (9000, 30), (10_000, 20), (11_000, 10)],
    },
  }

  rain = List.filled_by(36_525, at => if at % 100 == 0 { 1000 } else { 0 })
  tab = open_saved(home: home, record: SavedRecord { rain })
  tab.paste(budget, "86209")
  expect text_of(tab, ".parts")
    == "One tank of 11,000 L and 852 m² more roof | One tank of 11,000 L and 862 m² more roof"
  tab.type(budget, "10000000")
  expect text_of(tab, ".parts") == "One tank of 11,000 L and 862 m² more roof"
}

// The two dry days before the first rain are added to each tank's empty days.
test "an empty start reaches every part of the page" {
  tab = open_three_tanks()
  tab.type("Starting water", "empty")
  expect text_of(tab, ".outcome") == "6 empty days | 3 empty days | 2 empty days"
  expect text_of(tab, "#roof-or-tank .count") == "6 empty days | 3 empty days | 6 empty days"
  expect rows_of(tab, ".spell-list") == ["6 Apr 2021 | 4 | 750 L", "25 Mar 2021 | 2 | 200 L"]
  expect rows_of(tab, "#accounts")[0] == "1,000 L | 0 | 7,150 | 1,950 | 5,000 | 200"
}

test "the example's sizes have more empty days with water below the tap, and as before without" {
  tab = open_tab("/")
  enter(tab, below_the_tap, "5")
  expect text_of(tab, ".outcome")
    == "2,783 empty days | 1,210 empty days | 110 empty days | Sufficient"
  enter(tab, below_the_tap, "15")
  expect text_of(tab, ".answer h2 em") == "24,499 liters"
  expect tab.texts(css(".outcome"))[3] == "6 empty days"
  enter(tab, below_the_tap, "0")
  expect text_of(tab, "main") == text_of(open_tab("/", browser: "another"), "main")
}

test "at 0%, only the field itself speaks of a tap" {
  tab = open_tab("/")
  for share in ["15", "0"] { enter(tab, below_the_tap, share) }
  expect text_of(tab, "#method").contains("Every liter in it can be drawn.")
  tab.type("Starting water", each("full", "empty"))
  expect not text_of(tab, ".answer, .chart, .evidence").lower_ascii().contains("tap")
}

// No rain falls in a hundred years, so each tank has only the water that it starts with.
test "the notes on an empty start are printed, and fit a small laptop and a sheet" {
  set_time_limit(120s)
  use = each(30, 10_000)
  sizes = SavedSizes { all: [1, 1_000_000], chosen: 1, prices: [(1, 1), (1_000_000, 10_000_000)] }
  tab = open_saved(
    home: SavedHousehold { term_use: use, holiday_use: use, jerrycan_price: 10_000_000, sizes },
    record: SavedRecord { rain: List.filled(36_525, 0) },
  )
  for (width, is_printing) in [(1024, false), (720, true)] {
    tab.resize(width, 800)
    tab.set_printing(is_printing)
    for note in [".gain", "#costs tr:last-child", ".advice"] {
      expect tab.is_visible(css("{note} .from-empty"))
    }

    for part in ["html", "#sizes :has(> table):not(#costs *)", "#costs :has(> table)"] {
      expect not tab.overflows_horizontally(css(part))
    }
  }
}
