import test_tabs { BrowserTab, open_tab }
import ../helpers { below_the_tap, budget, text_of }

with test_tabs

// Types over what's in a field, so that the page sees each of the text's beginnings.
fn type_key_by_key(tab: BrowserTab, field: Str, text: Str) {
  for length in 1..=text.size { tab.type(field, text[..length]) }
}

test "a slip leaves the figure that Enter settled, also after a reload" {
  (field, good, slip, size) = each(
    (below_the_tap, "10", "26", "23,138 liters"),
    (budget, "150000", "12.5", "20,825 liters"),
    ("Area with gutters", "120", "5000", "17,598 liters"),
  )
  tab = open_tab("/")
  tab.type(field, good)
  tab.press("enter")
  type_key_by_key(tab, field, slip)
  tab.press("tab")
  expect tab.value(field) == good and text_of(tab, ".answer h2 em") == size
  tab.reload()
  expect tab.value(field) == good and text_of(tab, ".answer h2 em") == size
}

test "without Enter, a slip's first digits settle nothing" {
  tab = open_tab("/")
  type_key_by_key(tab, "Area with gutters", "5000")
  tab.press("tab")
  expect tab.value("Area with gutters") == "80"
}
