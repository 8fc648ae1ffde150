import test_tabs { css, open_tab }

with test_tabs

test "the best divider is drawn, with its voltages and its headroom" {
  tab = open_tab("/")
  expect tab.texts(css(".result h2")) == ["100 kΩ ∥ 100 kΩ over 150 kΩ + 22 kΩ"]
  expect tab.texts(css(".half-top text")) == ["R1 · 1%", "100 kΩ", "R2 · 1%", "100 kΩ"]
  expect tab.texts(css(".half-bottom text")) == ["R3 · 1%", "150 kΩ", "R4 · 1%", "22 kΩ"]

  // The parallel pair is side by side, and the series pair is one above the other.
  expect tab.attribute(css(".part", showing: "R1"), "transform") == "translate(165 116)"
  expect tab.attribute(css(".part", showing: "R2"), "transform") == "translate(205 116)"
  expect tab.attribute(css(".part", showing: "R3"), "transform") == "translate(185 240)"
  expect tab.attribute(css(".part", showing: "R4"), "transform") == "translate(185 308)"

  // 172 kΩ beside 10 MΩ is 169.09 kΩ, and 4.2 V × 169.09 / 219.09 is 3.2415 V.
  expect tab.texts(css(".schematic :is(.reading, .load)")) == ["4.200 V", "10.0 MΩ", "3.241 V"]
  expect tab.texts(css(".verdict strong, .verdict li")) == [
    "Accepted",
    "At worst the input sees 3.269 V, which is 31.4 mV under its safe maximum of 3.3 V.",
  ]
}

test "the resistors are numbered on from a single top one" {
  tab = open_tab("/")
  tab.click("2 parts ±1.3%")
  expect tab.texts(css(".part text")) == ["R1 · 1%", "100 kΩ", "R2 · 1%", "330 kΩ"]
}

test "a battery that needs no divider is pointed out" {
  tab = open_tab("/")
  tab.type("Safe maximum", "5")
  expect tab.has_text(css(".verdict"), "you may not need a divider")
  tab.type("Full scale", "4.25")
  expect tab.has_text(css(".verdict"), "you may not need a divider")
  tab.type("Reference error", "2")
  expect not tab.has_text(css(".verdict"), "you may not need a divider")
  tab.type("Reference error", "")
  tab.type("Full scale", "1.1")
  expect not tab.has_text(css(".verdict"), "you may not need a divider")
}
