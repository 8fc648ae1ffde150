import test_tabs { css, open_tab }
import ../page_tests/helpers { after_unheard_recount }

with test_tabs

test "the drawer lists what it holds, with each resistor's bands" {
  tab = open_tab("/")
  expect tab.texts(css(".bin .name"))[..3] == ["1 kΩ 5%", "4.7 kΩ 5%", "10 kΩ 1%"]
  expect tab.value("Count of 4.7 kΩ 5%") == "12"
  expect tab.texts(css(".total")) == ["94 resistors"]
  expect tab.attribute(css(".bin:first-child rect:nth-of-type(4)"), "fill") == "#d92d20"
}

test "a divider stops being suggested when there are too few of its resistors" {
  tab = open_tab("/")
  expect tab.count(css("td", text: "100 kΩ 1% ∥ 100 kΩ 1%")) == 1
  tab.click("One fewer 100 kΩ 1%")
  expect tab.count(css("td", text: "100 kΩ 1% ∥ 100 kΩ 1%")) == 0
  tab.click("One fewer 100 kΩ 1%")
  expect tab.count(css("td", showing: "100 kΩ")) == 0 and tab.is_disabled("One fewer 100 kΩ 1%")
  tab.type("Count of 100 kΩ 1%", "2")
  tab.press("enter")
  expect tab.count(css("td", text: "100 kΩ 1% ∥ 100 kΩ 1%")) == 1
}

test "a count that isn't one leaves the stock as it was" {
  tab = open_tab("/")
  for text in ["", "-1", "2.5", "lots", "10000"] {
    tab.type("Count of 10 kΩ 1%", text)
    tab.press("enter")
    expect tab.texts(css(".total")) == ["94 resistors"]
  }
}

test "the compartments that the divider on show comes from are marked" {
  tab = open_tab("/")
  expect tab.texts(css(".in-use :is(.used, .name)"))
    == ["Use 1", "22 kΩ 1%", "Use 2", "100 kΩ 1%", "Use 1", "150 kΩ 1%"]
}

test "one fewer goes by another tab's count, even before this one has heard of it" {
  tab = after_unheard_recount("3")
  tab.click("One fewer 10 kΩ 1%")
  expect tab.value("Count of 10 kΩ 1%") == "2"
}

test "one fewer than another tab's none is still none" {
  tab = after_unheard_recount("0")
  tab.click("One fewer 10 kΩ 1%")
  expect tab.value("Count of 10 kΩ 1%") == "0"
}

test "the keyboard stays in the drawer when the example's notice goes" {
  tab = open_tab("/")
  tab.press_in("Keep these", "enter")
  expect not tab.is_visible("Keep these") and tab.is_focused(css("section[aria-label=Drawer]"))
}
