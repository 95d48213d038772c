import test_tabs { BrowserTab, becomes_true, css, open_tab }
import ../helpers {
  below_the_tap, budget, enter, jerrycan_price, open_with_saved_rain, opening_answer, roof_price,
  spare_roof, text_of,
}

with test_tabs

// Types over what's in a field, so that the page sees each of the text's beginnings.
fn type_key_by_key(tab: BrowserTab, field: Str, text: Str) {
  for length in 1..=text.size { tab.type(field, text[..length]) }
}

test "a slip leaves the figure that Enter settled, also after a reload" {
  (field, good, slip, size) = each(
    (below_the_tap, "10", "26", "23,138 liters"),
    (budget, "150000", "12.5", "20,825 liters"),
    ("Area with gutters", "120", "5000", "17,598 liters"),
  )
  tab = open_tab("/")
  tab.type(field, good)
  tab.press("enter")
  type_key_by_key(tab, field, slip)
  tab.press("tab")
  expect tab.value(field) == good and text_of(tab, ".answer h2 em") == size
  tab.reload()
  expect tab.value(field) == good and text_of(tab, ".answer h2 em") == size
}

test "without Enter, a slip's first digits settle nothing" {
  tab = open_tab("/")
  type_key_by_key(tab, "Area with gutters", "5000")
  tab.press("tab")
  expect tab.value("Area with gutters") == "80"
}

// Every field takes any of these figures. Each slip begins with digits that it would take too.
type Figure = Int where 1 <= it <= 25
type Slip = fraction | too_large | letter
type Entry = good(Figure) | slip(Figure, Slip) | blank
type Ending = carry_on | enter | shift_enter | leave
type Entries = List<(Entry, Ending)> where it.size <= 5
type Place = Int where 0 <= it < 10

test "in any number field, a refused entry leaves the figure that was last settled" (
  place: Place,
  entries: Entries,
) {
  set_time_limit(120s)
  money = ["Tank of 5,000 L", roof_price, jerrycan_price, budget]
  others = [
    "Area with gutters", "Share of rain caught", "In term time", "In school holidays",
    below_the_tap, spare_roof,
  ]
  field = (money[..] + others)[place]
  tab = open_with_saved_rain([0])
  var settled = tab.value(field)
  for (entry, ending) in entries + [(Entry.slip(1, :fraction), Ending.leave)] {
    (text, standing) = match entry {
      :good(figure) => ("{figure}", "{figure}")
      :slip(figure, :fraction) => ("{figure}.5", copy settled)
      :slip(figure, :too_large) => ("{figure}0000001", copy settled)
      :slip(figure, :letter) => ("{figure}o", copy settled)
      :blank => ("", if money.has(field) { "" } else { copy settled })
    }

    if entry is :slip(figure, _) { tab.type(field, "{figure}") }
    tab.type(field, text)
    match ending {
      :carry_on => continue
      :enter => tab.press("enter")
      :shift_enter => tab.press("shift+enter")
      :leave => tab.press("tab")
    }

    settled = standing
    if ending == :leave { expect tab.value(field) == settled }
  }

  tab.reload()
  expect tab.value(field) == settled
}

test "a number that's typed past its limit doesn't leave its first digits behind" {
  tab = open_tab("/")
  tab.type("Area with gutters", "500")
  expect tab.texts(css(".answer h2")) != [opening_answer]
  tab.type("Area with gutters", "5000")
  expect tab.is_visible("Enter a whole number from 1 to 2,000.")
  expect tab.texts(css(".answer h2")) == [opening_answer]
  tab.press("tab")
  expect tab.value("Area with gutters") == "80"
  expect not tab.is_visible("Enter a whole number from 1 to 2,000.")
}

test "a field that's left blank gets its number back" {
  tab = open_tab("/")
  tab.type("In term time", "")
  tab.press("tab")
  expect tab.value("In term time") == "80"
}

test "a field that's being edited follows a change from another tab" {
  (first, second) = (open_tab("/"), open_tab("/"))
  first.type("Area with gutters", "90")
  second.type("Area with gutters", "120")
  expect becomes_true(1s, () => first.value("Area with gutters") == "120")
}

test "the roof that's there can't be 0, and the roof to add can't be less" {
  tab = open_tab("/")
  for (field, wrong, least, kept) in [
    ("Area with gutters", "0", 1, "80"),
    (spare_roof, "-1", 0, "20"),
  ] {
    tab.type(field, wrong)
    expect tab.is_visible("Enter a whole number from {least} to 2,000.")
    tab.press("tab")
    expect tab.value(field) == kept
  }
}
