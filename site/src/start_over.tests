// What Start over keeps, and when it can be undone.
import test_tabs { BrowserTab, css, open_tab, wait }
import ./helpers {
  SavedHousehold, add_size, below_the_tap, budget, enter, jerrycan_price, open_priced_example,
  open_small_example, open_tapped_example, open_with_saved_rain, prices_in, roof_price,
  save_unheard, text_of,
}

with test_tabs

test "starting over keeps the rain, and can be undone" {
  tab = open_small_example()
  tab.click("Start over")
  expect tab.value("Area with gutters") == "80" and tab.is_disabled("Start over")
  expect text_of(tab, "#rain-summary").starts_with("25 Mar 2021")
  tab.click("Undo")
  expect text_of(tab, ".answer h2 em") == "1,750 liters"
}

test "starting over can be undone for ten seconds, and then it stands" {
  tab = open_tab("/")
  enter(tab, "Area with gutters", "120")
  tab.click("Start over")
  wait(9s)
  expect tab.is_visible("Undo")
  wait(2s)
  expect not tab.is_visible("Undo")
  tab.reload()
  expect tab.value("Area with gutters") == "80"
}

test "starting over can be undone even when nothing can be saved" {
  tab = open_with_saved_rain([0])
  tab.set_storage_full(true)
  tab.type("In term time", "33")
  tab.click("Start over")
  expect tab.value("In term time") == "80"
  tab.click("Undo")
  expect tab.value("In term time") == "33"
}

test "starting over clears the budget, keeps the prices and their sizes, and can be undone" {
  tab = open_priced_example()
  prices = prices_in(tab)
  enter(tab, budget, "3000")
  tab.click("Start over")
  expect tab.value("Area with gutters") == "80" and tab.is_disabled("Start over")
  expect prices_in(tab) == prices and tab.value(budget) == ""
  tab.click("Undo")
  expect tab.value("Area with gutters") == "100" and tab.value(budget) == "3000"
  expect prices_in(tab)[..5] == prices[..5]
}

test "starting over brings back the example's sizes only if no size has a price" {
  tab = open_tab("/")
  add_size(tab, "900")
  enter(tab, roof_price, "10")
  enter(tab, jerrycan_price, "0")
  is_priced = each(false, true)
  if is_priced { enter(tab, "Tank of 900 L", "0") }
  enter(tab, budget, "5")
  tab.click("Start over")
  expect tab.is_visible("Remove 900 L") == is_priced
  expect tab.value(roof_price) == "10" and tab.value(jerrycan_price) == "0"
}

test "Start over is offered for a budget, but not for prices that it would keep" {
  tab = open_tab("/")
  for field in ["Tank of 5,000 L", roof_price, jerrycan_price] { enter(tab, field, "7") }
  expect tab.is_disabled("Start over")
  enter(tab, budget, "0")
  expect not tab.is_disabled("Start over")
}

test "the share below the tap outlasts a reload and Start over, and is printed" {
  tab = open_tapped_example()
  tab.reload()
  expect tab.value(below_the_tap) == "10"
  tab.click("Start over")
  expect tab.value("Area with gutters") == "80" and tab.is_disabled("Start over")
  tab.set_printing(true)
  expect tab.is_visible(css("input[aria-label='Below the tap']"))
  expect tab.value(below_the_tap) == "10"
}

test "Undo is withdrawn once another tab has entered something" {
  first = open_small_example()
  first.click("Start over")
  expect first.is_visible("Undo")
  second = open_tab("/")
  second.type("In term time", "33")
  wait(1s)
  expect not first.is_visible("Undo")
  second.reload()
  expect second.value("In term time") == "33"
}

// The other tab's save may not even have been heard of when Undo is pressed.
test "whatever is entered after starting over, and wherever, outlasts an Undo" {
  tab = open_with_saved_rain([0])
  tab.type("Share of rain caught", "50")
  tab.click("Start over")
  editor = if each(true, false) { tab } else { open_tab("/") }
  match each("roof", "holiday", "size", "start", "unheard") {
    "roof" => editor.type("Area with gutters", "61")
    "holiday" => editor.click("Remove holiday 1")
    "size" => add_size(editor, "700")
    "start" => editor.type("Starting water", "empty")
    else => save_unheard(tab, SavedHousehold { term_use: 33 })
  }

  wait(1s)
  entered = household_in(open_tab("/"))
  if tab.is_visible("Undo") { tab.click("Undo") }
  expect household_in(open_tab("/")) == entered
}

fn household_in(tab: BrowserTab) -> List<Text> {
  fields = ["Area with gutters", "Share of rain caught", "In term time", "Starting water"]
  fields.map(field => tab.value(field)) + tab.texts(css("#holiday-days, .sizes li"))
}

// Most of these are changes that Start over would keep, so they leave its button disabled.
test "Undo never erases a price or a size that's entered after starting over" {
  tab = open_priced_example()
  tab.click("Start over")
  expect tab.is_visible("Undo")
  match each("price", "roof", "size", "budget") {
    "price" => enter(tab, "Tank of 300 L", "7")
    "roof" => enter(tab, roof_price, "")
    "size" => add_size(tab, "900")
    else => enter(tab, budget, "7")
  }

  wait(1s)
  expect not tab.is_visible("Undo")
}

test "Undo doesn't erase a price from another tab that this one hasn't heard of" {
  tab = open_priced_example()
  tab.click("Start over")
  save_unheard(tab, SavedHousehold { roof_price: 7 })
  tab.click("Undo")
  expect open_tab("/").value(roof_price) == "7"
}

test "Undo never erases a share that's entered after starting over" {
  tab = open_tapped_example()
  tab.click("Start over")
  expect tab.is_visible("Undo")
  enter(tab, below_the_tap, "5")
  wait(1s)
  expect not tab.is_visible("Undo")
}
