import test_tabs { BrowserTab, css, open_tab }
import ../page_tests/helpers { verdict }

with test_tabs

fn by_hand(top: Str, bottom: Str) -> BrowserTab {
  tab = open_tab("/")
  tab.click("Try your own")
  tab.type("Top wiring", "alone")
  tab.type("Top resistor", top)
  tab.type("Bottom wiring", "alone")
  tab.type("Bottom resistor", bottom)
  tab
}

test "a divider that's only safe at its marked values is refused" {
  // The marked output is 3.223 V, and the worst is 4.2 V × 333.3 / (99 + 333.3).
  tab = by_hand("100 kΩ 1%", "330 kΩ 1%")
  expect verdict(tab)[0] == "Accepted"
  tab.type("Safe maximum", "3.23")
  tab.type("Full scale", "3.3")
  expect tab.texts(css(".result h2")) == ["100 kΩ over 330 kΩ"]
  expect verdict(tab) == [
    "Refused",
    "At worst the input sees 3.238 V, which is 8.17 mV over its safe maximum of 3.23 V.",
  ]
}

test "a divider that takes more than the drawer has is refused until there's enough" {
  tab = by_hand("330 kΩ 1%", "330 kΩ 1%")
  expect verdict(tab) == ["Refused", "It needs 2 of 330 kΩ 1%, and the drawer has 1."]
  expect tab.texts(css(".short .name")) == ["330 kΩ 1%"]
  tab.click("One more 330 kΩ 1%")
  expect verdict(tab)[0] == "Accepted"
  tab.click("Remove 330 kΩ 1%")
  expect verdict(tab) == ["Refused", "It needs 2 of 330 kΩ 1%, and the drawer has 0."]
  expect tab.value("Top resistor") == "330 kΩ 1%"
}

test "every reason for a refusal is given" {
  tab = by_hand("1 kΩ 5%", "1 kΩ 5%")
  tab.click("13S")

  // The peak is exactly 28.665 V, which is just under that as a float.
  expect verdict(tab)[1..] == [
    "At worst the input sees 28.66 V, which is 25.4 V over its safe maximum of 3.3 V.",
    "A full battery could reach the ADC's full scale of 3.3 V, where readings stop rising.",
    "It could drain 28.7 mA, which is over your limit of 20.0 µA.",
    "A resistor would use more than half of its 1/4 W rating.",
  ]

  expect tab.texts(css(".figure.over")) == ["Off scale", "28.7 mA", "745 mW"]
}

test "a half can be rewired a resistor at a time, and the best is a click away" {
  tab = by_hand("100 kΩ 1%", "330 kΩ 1%")
  tab.type("Top wiring", "in series with")
  tab.type("Top second resistor", "47 kΩ 1%")
  tab.type("Top wiring", "in parallel with")
  expect tab.texts(css(".result h2")) == ["100 kΩ ∥ 47 kΩ over 330 kΩ"]
  expect tab.count(css(".rank[aria-pressed=true]")) == 0
  tab.click("Back to the best")
  expect tab.texts(css(".result h2")) == ["100 kΩ ∥ 100 kΩ over 150 kΩ + 22 kΩ"]
  expect tab.count(css(".editor")) == 0
}

test "a divider that goes off the scale isn't given an error that it can't keep" {
  tab = by_hand("100 kΩ 1%", "100 kΩ 1%")
  expect tab.count(css("figure.error")) == 1
  tab.click("2S")
  expect tab.count(css("figure.error")) == 0
  expect tab.texts(css(".charge p")) == ["A battery at 8.400 V reads between 6.600 V and 6.600 V."]
}

test "a divider that just reaches the safe maximum isn't said to be under it" {
  tab = by_hand("470 kΩ 1%", "470 kΩ 1%")
  tab.type("Full", "10")
  tab.type("Full scale", "6")
  tab.type("Safe maximum", "5.05")
  expect verdict(tab) == [
    "Refused",
    "At worst the input sees 5.050 V, which is not under its safe maximum of 5.05 V.",
  ]
}

test "a divider of her own is still there after she takes the page's advice" {
  tab = by_hand("1 MΩ 5%", "470 kΩ 1%")
  tab.type("Drain limit", "1")
  tab.click("Allow 2 µA")
  expect tab.texts(css(".result h2")) == ["1 MΩ over 470 kΩ"]
}

test "a divider of her own is still there after a reload, until she leaves it" {
  tab = by_hand("1 MΩ 5%", "470 kΩ 1%")
  tab.reload()
  expect tab.texts(css(".result h2")) == ["1 MΩ over 470 kΩ"]
  tab.click("Back to the best")
  tab.reload()
  expect tab.texts(css(".origin")) == ["Best from the example drawer"]
}

// The drain limit gives a list of suggestions, then advice on parts, and then advice on the drain.
test "no button but those that choose another divider takes her own away" {
  set_time_limit(120s)
  tab = open_tab("/")
  tab.click("2 parts ±1.3%")
  tab.click("Try your own")
  tab.type("Top resistor", "1 MΩ 5%")
  tab.type("Drain limit", each("20", "2", "1"))

  // The advice is lower on the page than the controls that would make it go away.
  buttons = tab.texts(css("button:not(.rank, .controls *, .summary)")).filter(it => it != "")
  for button in reverse buttons {
    tab.click(css("button", text: button))
    expect tab.texts(css(".result h2")) == ["1 MΩ over 330 kΩ"]
  }

  tab.reload()
  expect tab.texts(css(".result h2")) == ["1 MΩ over 330 kΩ"]
}

test "the first screen's divider is refused once its pin leaks" {
  tab = open_tab("/")
  tab.click("Try your own")
  tab.type("Leakage", "1")

  // The peak is 3.307155 V to the microvolt, which is just under that as a float.
  expect verdict(tab) == [
    "Refused",
    "At worst the input sees 3.307 V, which is 7.15 mV over its safe maximum of 3.3 V.",
    "A full battery could reach the ADC's full scale of 3.3 V, where readings stop rising.",
    "It could drain 20.1 µA, which is over your limit of 20.0 µA.",
  ]
}

test "the first screen's divider can reach the lowest full scale of a 2% reference" {
  tab = open_tab("/")
  tab.click("Try your own")
  tab.type("Reference error", "2")
  expect verdict(tab) == [
    "Refused",
    "A full battery could reach the ADC's lowest full scale of 3.234 V, where readings stop rising.",
  ]

  expect tab.texts(css(".resolution :is(p, dd)"))
    == ["1.04 mV a step", "3.3 V ÷ 4,096 ÷ 0.7748", "0.7748", "1,153 steps", "38.7 kΩ"]
}
