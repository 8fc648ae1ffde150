import test_tabs { css, open_tab }
import ../page_tests/helpers { rows }

with test_tabs

test "a common battery fills in its voltages, and fewer parts win a tie" {
  tab = open_tab("/")
  tab.click("12 V lead")
  expect tab.value("Empty") == "10.5" and tab.value("Full") == "14.8"
  expect tab.texts(css(".presets [aria-pressed=true]")) == ["12 V lead"]
  expect rows(tab)[..2] == [
    "1 470 kΩ 1% + 330 kΩ 1% 47 kΩ 1% ±2.5% 3 17.7 µA",
    "2 470 kΩ 1% + 330 kΩ 1% 22 kΩ 1% + 22 kΩ 1% ±2.5% 4 17.7 µA",
  ]
}

test "a mistake is explained, and leaves no stale suggestions" {
  tab = open_tab("/")
  tab.type("Full", "2")
  expect tab.texts(css(".problem")) == ["Full can't be below Empty."]
  expect tab.attribute("Full", "aria-invalid") == "true"
  expect rows(tab).is_empty()
  tab.type("Full", "4.2")
  expect tab.count(css(".problem")) == 0 and rows(tab).size == 8
}
