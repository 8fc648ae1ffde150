// The expected dividers and figures come from a separate calculation in exact fractions.
import test_tabs { css, open_tab }
import ../page_tests/helpers { rows, with_only }

with test_tabs

test "the page opens with the best dividers in the example drawer" {
  tab = open_tab("/")
  expect rows(tab) == [
    "1 100 kΩ 1% ∥ 100 kΩ 1% 150 kΩ 1% + 22 kΩ 1% ±0.89% 4 19.4 µA",
    "2 47 kΩ 1% + 1 kΩ 5% 150 kΩ 1% + 22 kΩ 1% ±0.89% 4 19.5 µA",
    "3 47 kΩ 1% + 10 kΩ 1% 100 kΩ 1% + 100 kΩ 1% ±0.94% 4 16.8 µA",
    "4 47 kΩ 1% + 10 kΩ 1% 150 kΩ 1% + 47 kΩ 1% ±0.95% 4 17.0 µA",
    "5 47 kΩ 1% + 10 kΩ 1% 470 kΩ 1% ∥ 330 kΩ 1% ±0.95% 4 17.2 µA",
    "6 47 kΩ 1% + 10 kΩ 1% 150 kΩ 1% + 22 kΩ 1% ±0.98% 4 18.8 µA",
    "7 150 kΩ 1% ∥ 100 kΩ 1% 470 kΩ 1% ∥ 330 kΩ 1% ±0.99% 4 17.0 µA",
    "8 47 kΩ 1% + 4.7 kΩ 5% 150 kΩ 1% + 22 kΩ 1% ±1.0% 4 19.2 µA",
  ]
}

test "an error of just 20% is quoted as that everywhere, and the fewer parts come first" {
  tab = with_only("27k 10% x1, 3k 10% x1, 1k8 10% x1, 1k2 10% x1", fields: [
    ("Full", "4.6"), ("Safe maximum", "0.551"), ("Full scale", "4.096"), ("Drain limit", "171"),
  ])

  expect rows(tab)[..2]
    == ["1 27 kΩ 10% 3 kΩ 10% ±20% 2 170 µA", "2 27 kΩ 10% 1.8 kΩ 10% + 1.2 kΩ 10% ±20% 3 170 µA"]

  expect tab.texts(css(".accuracy .figure")) == ["±20%"]
}

test "a row shows its own divider after the table is sorted another way" {
  tab = open_tab("/")
  tab.click("Drain")
  expect tab.has_text(css("tbody tr:first-of-type"), "16.8 µA")
  tab.click(css("tbody tr:first-of-type .rank"))
  expect tab.texts(css(".result h2")) == ["47 kΩ + 10 kΩ over 100 kΩ + 100 kΩ"]
  expect tab.texts(css(".rank[aria-pressed=true]")) == ["3"]
}
