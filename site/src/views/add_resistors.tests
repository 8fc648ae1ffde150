import test_tabs { css, open_tab }
import ../page_tests/helpers { add_list }

with test_tabs

test "a typed list goes into the drawer once, and is read back" {
  tab = open_tab("/")
  tab.type("Tolerance", "2%")
  tab.type("Values to add", "680, 10k 1% x3")
  tab.press("enter")
  expect tab.is_visible("Added 10 × 680 Ω 2%, 3 × 10 kΩ 1%.")
  tab.click("Add")
  expect tab.is_visible("Type a value first, such as 4k7.")
  expect tab.value("Count of 680 Ω 2%") == "10" and tab.value("Count of 10 kΩ 1%") == "28"
}

test "a list with a mistake adds nothing, and stays to be corrected" {
  tab = open_tab("/")
  add_list(tab, "680, 10q")
  expect tab.has_text(css(".problem"), "Can't read “10q”.")
  expect tab.value("Values to add") == "680, 10q" and tab.count(css(".bin")) == 12
  tab.type("Values to add", "680, 10k")
  expect tab.count(css(".problem")) == 0
  tab.type("How many", "")
  tab.click("Add")
  expect tab.texts(css(".problem")) == ["How many needs a whole number from 1 to 9999."]
}

test "a kit is added whole, or not at all" {
  tab = open_tab("/")
  tab.click("Empty the drawer")
  tab.click("Add an E24 kit")
  expect tab.texts(css(".total")) == ["1,210 resistors"]
  tab.type("Tolerance", "5%")
  tab.click("Add an E24 kit")
  expect tab.texts(css(".problem")) == ["The drawer has room for 200 kinds, so nothing was added."]
  expect tab.count(css(".bin")) == 121
}

test "each kind of mistake is explained, and adds nothing" {
  tab = open_tab("/")
  for (list, problem) in [
    ("4,7k", "Write decimals with a point, and put a space after each comma."),
    ("680, 101M", "“101M” isn't between 1 Ω and 100 MΩ."),
    ("680, 1k 3%", "“1k 3%” needs a tolerance of 0.1, 0.5, 1, 2, 5 or 10%."),
    ("680, 1k x10000", "“1k x10000” needs a count of up to 9999 after the value, as in 10k x3."),
    ("680, 10k x9975", "That would be more than 9999 of 10 kΩ 1%, so nothing was added."),
  ] {
    add_list(tab, list)
    expect tab.texts(css(".problem")) == [problem] and tab.texts(css(".total")) == ["94 resistors"]
  }
}

test "a list of more than four values is counted, and not read back" {
  tab = open_tab("/")
  add_list(tab, "1k, 2k, 3k, 4k, 5k")
  expect tab.is_visible("Added 5 values.") and tab.texts(css(".total")) == ["144 resistors"]
}
