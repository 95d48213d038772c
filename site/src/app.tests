import test_tabs { css, open_tab }

with test_tabs

const opening_answer = "It takes 20,825 liters to get through all 30 years."

test "the page opens on a worked example" {
  expect open_tab("/").texts(css(".answer h2")) == [opening_answer]
}

test "a roof that collects less than is used isn't answered with a size" {
  tab = open_tab("/")
  tab.type("Area with gutters", "30")
  expect tab.texts(css(".answer h2"))
    == ["This roof can't keep up. More roof comes before more tank."]
}

test "a number that's typed past its limit doesn't leave its first digits behind" {
  tab = open_tab("/")
  tab.type("Area with gutters", "500")
  expect tab.texts(css(".answer h2")) != [opening_answer]
  tab.type("Area with gutters", "5000")
  expect tab.is_visible("Enter a whole number from 1 to 2,000.")
  expect tab.texts(css(".answer h2")) == [opening_answer]
  tab.press("tab")
  expect tab.value("Area with gutters") == "80"
  expect not tab.is_visible("Enter a whole number from 1 to 2,000.")
}

test "a field that's left blank gets its number back" {
  tab = open_tab("/")
  tab.type("In term time", "")
  tab.press("tab")
  expect tab.value("In term time") == "80"
}

test "what's entered outlasts a reload" {
  tab = open_tab("/")
  tab.type("In school holidays", "1,250")
  tab.reload()
  expect tab.value("In school holidays") == "1250"
}
