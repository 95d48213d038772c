import test_tabs { BrowserTab, css, open_tab }
import ../helpers {
  add_size, below_the_tap, budget, enter, jerrycan_price, open_dealers_example, open_priced_example,
  open_with_unplaced_days, roof_price, rows_of, spare_roof, text_of,
}

with test_tabs

fn card(tab: BrowserTab, id: Str) -> List<Text> { tab.texts(css("#{id} :is(h3, p, dd)")) }

// A plan's tanks, roof and price.
fn bought(tab: BrowserTab, id: Str) -> Text { card(tab, id)[1..3].join(", ") }

const two_tanks_and_roof: List<Text> = [
  "Two tanks of 300 L and 20 m² more roof",
  "3,000 shillings",
  "600 L",
  "None: sufficient",
  "0 of 1",
  "0",
  "It starts full. If it started empty, as new tanks do, it would have no empty days.",
]

fn expect_one_plan_for_3000(tab: BrowserTab) {
  expect tab.count(css("#plans article")) == 1 and tab.count(css("#plans .caveat")) == 0
  expect card(tab, "best-plan")
    == ["The best plan within 3,000 shillings, and the cheapest sufficient plan"]
      + two_tanks_and_roof
      + ["It leaves 0 shillings of the budget."]
}

test "three smaller tanks and a little roof do what the largest size does" {
  tab = open_dealers_example()
  expect text_of(tab, "#best-plan dt")
    == "Price | Holds | Empty days | Years it runs dry | Jerrycans to fetch"
  expect bought(tab, "best-plan") == "Three tanks of 5,000 L and 10 m² more roof, 150,000 shillings"
  expect card(tab, "best-plan")[4] == "72" and card(tab, "best-plan")[6] == "311"
  expect bought(tab, "sufficient-plan")
    == "Two tanks of 5,000 L, one tank of 10,000 L and 3 m² more roof, 189,500 shillings"
  expect text_of(tab, ".answer h2 em") == "20,825 liters"
}

test "there are no plans until a size has a price" {
  tab = open_tab("/")
  for field in [roof_price, jerrycan_price, budget] { enter(tab, field, "9") }
  expect tab.count(css("#plans")) == 0
  enter(tab, "Tank of 5,000 L", "0")
  expect tab.count(css("#plans")) == 1
}

test "a plan that's both is shown once, and outlasts a reload and an Undo" {
  tab = open_priced_example()
  enter(tab, budget, "3000")
  expect_one_plan_for_3000(tab)
  tab.reload()
  expect_one_plan_for_3000(tab)
  tab.click("Start over")
  expect tab.count(css("#best-plan")) == 0
  tab.click("Undo")
  expect_one_plan_for_3000(tab)
}

test "the cheapest sufficient plan is the same whatever the budget" {
  tab = open_priced_example()
  for (amount, best) in [
    (
      "2999",
      "The best plan within 2,999 shillings | Two tanks of 300 L and no more roof | 2,800 shillings | 600 L | 1 | 1 of 1 | 5 | It leaves 199 shillings of the budget.",
    ),
    (
      "1000",
      "The best plan within 1,000 shillings | One tank of 200 L and no more roof | 1,000 shillings | 200 L | 8 | 1 of 1 | 40 | It leaves 0 shillings of the budget.",
    ),
    ("999", "No plan fits within 999 shillings | The lowest price of any plan is 1,000 shillings."),
    ("0", "No plan fits within 0 shillings | The lowest price of any plan is 1,000 shillings."),
    ("", ""),
  ] {
    enter(tab, budget, amount)
    expect card(tab, "best-plan").join(" | ") == best
    expect card(tab, "sufficient-plan") == ["The cheapest sufficient plan"] + two_tanks_and_roof
  }
}

test "what has no price isn't sold" {
  tab = open_priced_example()
  expect text_of(tab, "#plans .hint").contains("It may add up to 20 m² of roof.")
  enter(tab, roof_price, "")
  expect text_of(tab, "#plans .hint").contains("Roof has no price, so none is added.")
  expect bought(tab, "sufficient-plan")
    == "Two tanks of 200 L, one tank of 300 L and no more roof, 3,400 shillings"
  enter(tab, "Tank of 700 L", "3400")
  expect bought(tab, "sufficient-plan") == "One tank of 700 L and no more roof, 3,400 shillings"
  for size in ["300", "700"] { enter(tab, "Tank of {size} L", "") }
  expect card(tab, "sufficient-plan")
    == ["No plan is sufficient", "At any price, the fewest empty days that a plan leaves is 1."]
}

test "a plan that lives off its first filling says so, and the unread day is warned of" {
  tab = open_priced_example(rain: "0 NA 0 0")
  expect bought(tab, "sufficient-plan") == "Two tanks of 200 L and no more roof, 2,000 shillings"
  expect text_of(tab, ".empty-start").ends_with("it would have 4 empty days.")
  expect tab.texts(css("#plans .caveat")) == [
    "This plan's roof collects less than the family uses: 0 L, against 400 L. It only lasts by using up the water that it started with.",
    "The record has no reading for 1 day. Days with no reading count as dry here too, so a cheaper plan might do as well.",
  ]
}

// The roof as it is collects 1,100 of the 1,300 liters that are used, and 119 m² collect 1,309.
test "each plan is warned of by its own roof" {
  tab = open_priced_example(rain: "4 0 0 0 4 0 0 0 3 0 0 0 0")
  enter(tab, budget, "1000")
  enter(tab, "Starting water", "empty")
  expect text_of(tab, "#best-plan .caveat")
    == "This plan's roof collects less than the family uses: 1,100 L, against 1,300 L."
  expect bought(tab, "sufficient-plan").contains("19 m² more roof")
  expect tab.count(css("#sufficient-plan :is(.caveat, .empty-start)")) == 0
}

test "days with no reading are warned of even if the record can't place them" {
  tab = open_with_unplaced_days()
  enter(tab, "Tank of 5,000 L", "1")
  expect text_of(tab, "#plans .caveat").starts_with("The record has no reading for 2 days.")
}

test "a refused price changes no plan, and a removed size takes its price with it" {
  tab = open_priced_example()
  enter(tab, budget, "3000")
  for wrong in ["-1", "12.5", "10,000,001"] {
    tab.type("Tank of 300 L", wrong)
    expect_one_plan_for_3000(tab)
  }

  enter(tab, budget, "")
  tab.click("Remove 300 L")
  add_size(tab, "300")
  expect bought(tab, "sufficient-plan")
    == "Three tanks of 200 L and 20 m² more roof, 3,200 shillings"
}

test "the dealer's plans and costs allow for the tap" {
  tab = open_dealers_example()
  enter(tab, below_the_tap, "5")
  expect bought(tab, "best-plan") == "Three tanks of 5,000 L and 10 m² more roof, 150,000 shillings"
  expect card(tab, "best-plan")[4] == "115" and card(tab, "best-plan")[6] == "500"
  expect bought(tab, "sufficient-plan")
    == "Two tanks of 5,000 L, one tank of 10,000 L and 6 m² more roof, 194,000 shillings"
  expect rows_of(tab, "#costs")[1].starts_with("10,000 L | 95,000 | 102,420 |")
}

test "a plan holds its whole size, and gives only what's above its tap" {
  tab = open_priced_example()
  enter(tab, below_the_tap, "10")
  enter(tab, budget, "3000")
  expect card(tab, "best-plan")[1..7]
    == ["Two tanks of 300 L and no more roof", "2,800 shillings", "600 L", "2", "1 of 1", "8"]
  expect bought(tab, "sufficient-plan")
    == "Two tanks of 200 L, one tank of 300 L and 14 m² more roof, 3,540 shillings"
  expect text_of(tab, ".empty-start").starts_with(
    "It starts full. If it started empty, with just the 70 L below its tap, it would have no empty days."
  )
}

test "a family with no roof to add is sold none" {
  set_time_limit(120s)
  tab = open_dealers_example()
  enter(tab, spare_roof, "0")
  if each(false, true) { tab.reload() }
  expect text_of(tab, "#best-plan :is(.parts, dl > :first-child dd, .fails)")
    == "Three tanks of 5,000 L and no more roof | 135,000 shillings | 119"
  expect text_of(tab, "#sufficient-plan :is(.parts, dl > :first-child dd)")
    == "One tank of 5,000 L, two tanks of 10,000 L and no more roof | 235,000 shillings"
  expect text_of(tab, "#plans .hint").contains("There's no roof to add.")
}
