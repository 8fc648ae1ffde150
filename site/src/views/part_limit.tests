import test_tabs { css, open_tab }
import ../page_tests/helpers { rows }

with test_tabs

test "a limit on parts shows its cost, and narrows the suggestions" {
  tab = open_tab("/")
  expect tab.texts(css(".limits button")) == ["2 parts ±1.3%", "Up to 3 ±1.2%", "Up to 4 ±0.89%"]
  tab.click("Up to 3 ±1.2%")
  expect rows(tab)[..3] == [
    "1 47 kΩ 1% + 22 kΩ 1% 150 kΩ 1% ±1.2% 3 19.6 µA",
    "2 100 kΩ 1% 330 kΩ 1% ±1.3% 2 10.1 µA",
    "3 47 kΩ 1% + 47 kΩ 1% 330 kΩ 1% ±1.3% 3 10.3 µA",
  ]

  tab.click("2 parts ±1.3%")
  expect tab.texts(css(".result h2")) == ["100 kΩ over 330 kΩ"]
}

test "each limit on parts holds for every row, and goes on holding after an edit" {
  tab = open_tab("/")
  tab.click("Up to 3 ±1.2%")
  parts = tab.texts(css("tbody td:nth-child(5)"))
  expect parts.size == 8 and parts.all(count => count == "2" or count == "3")
  tab.click("2 parts ±1.3%")
  expect tab.texts(css("tbody td:nth-child(5)")) == List.filled(8, "2")
  tab.click("Add an E6 kit")
  tab.click("2S")
  expect tab.texts(css("tbody td:nth-child(5)")) == List.filled(8, "2")
}
