import test_tabs { css, open_tab }
import ../page_tests/helpers { add_list, advice, rows, with_only }

with test_tabs

test "an unfinished circuit hides the divider, and says what's missing" {
  tab = open_tab("/")
  tab.type("ADC bits", "")
  expect tab.texts(css(".notice p")) == ["ADC bits needs a whole number from 1 to 32."]
  expect tab.count(css(".result")) == 0
}

test "a voltage rating that isn't one leaves the circuit unfinished" {
  tab = open_tab("/")
  tab.type("Voltage rating", each("0", "10001", "abc"))
  expect advice(tab) == [
    "The circuit isn't finished",
    "Voltage rating needs 0.001 to 10000 V, to the millivolt, or a blank.",
  ]
}

test "a leakage that isn't one leaves the circuit unfinished" {
  tab = open_tab("/")
  tab.type("Leakage", each("-1", "0.0001", "1000.001", "abc"))
  expect advice(tab)
    == ["The circuit isn't finished", "Leakage needs 0 to 1000 µA, to the nanoamp, or a blank."]
}

test "a reference error that isn't one leaves the circuit unfinished" {
  tab = open_tab("/")
  tab.type("Reference error", each("20.001", "-1", "0.0001"))
  expect advice(tab) == [
    "The circuit isn't finished",
    "Reference error needs 0 to 20%, to a thousandth of a percent, or a blank.",
  ]
}

test "a highest resistance that isn't one, or is below the least, leaves the circuit unfinished" {
  tab = open_tab("/")
  tab.type("Highest resistance", each("0", "abc"))
  expect advice(tab) == [
    "The circuit isn't finished",
    "Highest resistance needs a value above 0, as in 470k or 10M, or a blank.",
  ]

  tab.type("Highest resistance", "9M")
  expect advice(tab)
    == ["The circuit isn't finished", "Highest resistance can't be below Resistance."]
}

test "an empty drawer asks for resistors, and one kind may be enough" {
  tab = open_tab("/")
  tab.click("Empty the drawer")
  expect tab.is_visible("It takes two resistors")
  add_list(tab, "220k x2")
  expect tab.texts(css(".result h2")) == ["220 kΩ over 220 kΩ"]
}

test "the drain that's offered is enough, whatever the limit on parts was" {
  tab = open_tab("/")
  tab.click("2 parts ±1.3%")
  tab.type("Drain limit", "2")
  tab.click("Allow 3 parts")
  tab.click("12 V lead")
  tab.click("Allow 10 µA")
  expect tab.value("Drain limit") == "10"
  expect tab.texts(css(".result h2")) == ["1 MΩ + 470 kΩ over 470 kΩ ∥ 100 kΩ"]
  expect tab.is_disabled("2 parts none")
}

test "a drawer with no safe ratio says which ratio it needs" {
  tab = with_only("1M")
  tab.click("13S")
  expect tab.has_text(css(".notice"), "54.6 V under 3.3 V, the top half needs more than 15.5 times")
  tab.type("Reference error", "2")
  expect tab.has_text(css(".notice"), "under 3.234 V, the top half needs more than 15.9 times")
}

test "a drawer that can only overheat says so, and works at a higher power rating" {
  tab = with_only("10 x2")
  tab.type("Safe maximum", "5")
  tab.type("Drain limit", "1000000")
  expect advice(tab)
    == ["Nothing in the drawer will do", "Every divider would overheat. Add some larger resistors."]
  tab.type("Resistor rating", "1 W")
  expect rows(tab) == ["1 10 Ω 1% 10 Ω 1% ±1.2% 2 212 mA"]
  expect tab.texts(css(".heat .figure")) == ["441 mW"]
  expect tab.texts(css(".drain dd"))[2] == "5.7 hours"
}

test "too low a limit on parts is named, and its button allows just enough" {
  tab = with_only("220k x4")
  tab.click(css(".limits button:first-child"))
  tab.click("2S")
  expect advice(tab) == ["Nothing works with 2 parts", "There's a divider with 3."]
  tab.click("Allow 3 parts")
  expect rows(tab) == ["1 220 kΩ 1% + 220 kΩ 1% 220 kΩ 1% ±2.9% 3 12.9 µA"]
  expect tab.texts(css(".limits button"))[2] == "Up to 4 ±2.6%"
}
