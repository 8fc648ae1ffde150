// What Leakage, Reference error and Highest resistance do to the answers.
// The expected dividers and figures come from a separate calculation in exact fractions.
import test_tabs { css, open_tab }
import ./helpers { advice, rows, suggested, with_only }

with test_tabs

test "leakage counts toward the safe maximum, to the millivolt" {
  tab = with_only("110k 10% x1, 90k 10% x1", fields: [
    ("Full", "4"), ("Drain limit", "100"), ("Leakage", "2"), ("Safe maximum", "2.1"),
  ])

  expect suggested(tab) == ["110 kΩ 10%", "90 kΩ 10%", "±17%"]
  expect tab.has_text(css(".verdict"), "At worst the input sees 2.099 V")
  tab.type("Safe maximum", "2.099")
  expect suggested(tab).is_empty()
}

test "leakage can lift the input above the battery, and is then blamed" {
  tab = with_only("1M 1% x2")
  expect suggested(tab) == ["1 MΩ 1%", "1 MΩ 1%", "±5.8%"]
  tab.type("Leakage", "5")
  expect advice(tab) == [
    "The pin's leakage is in the way",
    "A leakage of 5 µA could lift the input to 3.3 V or more, with any divider that would otherwise work. Add some smaller resistors.",
  ]

  tab.type("Safe maximum", "4.625")
  expect suggested(tab).is_empty()
  tab.type("Safe maximum", "4.626")
  expect suggested(tab) == ["1 MΩ 1%", "1 MΩ 1%", "±130%"]
  expect tab.has_text(css(".verdict"), "At worst the input sees 4.625 V")
}

test "leakage counts toward the drain, to the nanoamp" {
  tab = with_only("150k 10% x1, 68k 10% x1", fields: [
    ("Full", "3.6"), ("Resistance", "90k"), ("Leakage", "4"), ("Drain limit", "21.85"),
  ])

  expect suggested(tab) == ["150 kΩ 10%", "68 kΩ 10%", "±53%"]
  expect tab.texts(css(".drain .sum")) == ["3.6 V ÷ 171 kΩ + 850 nA leaked"]
  tab.type("Drain limit", "21.849")
  expect tab.texts(css(".notice :is(h2, button)"))
    == ["Everything that would work drains too much", "Allow 50 µA"]
}

test "leakage counts toward the error, and so changes which divider is best" {
  tab = open_tab("/")
  tab.type("Leakage", "1")
  expect suggested(tab)[..3] == ["47 kΩ 1% + 4.7 kΩ 5%", "150 kΩ 1% + 22 kΩ 1%", "±2.3%"]
  expect tab.has_text(css(".verdict"), "At worst the input sees 3.286 V")
}

test "the small print says what leaves the leakage out" {
  expect open_tab("/")
    .has_text(css(".method"), "Heat and the voltage rating leave out the pin's leakage")
}

test "the reference's error changes which divider is best" {
  tab = open_tab("/")
  tab.type("Reference error", "2")
  expect suggested(tab)[..3] == ["150 kΩ 1% ∥ 100 kΩ 1%", "470 kΩ 1% ∥ 330 kΩ 1%", "±3.0%"]
}

test "leakage and the reference's error count together, and are saved" {
  tab = open_tab("/")
  tab.type("Leakage", "1")
  tab.type("Reference error", "2")
  tab.reload()
  expect rows(tab)[0] == "1 47 kΩ 1% + 10 kΩ 1% 150 kΩ 1% + 22 kΩ 1% ±4.3% 4 19.5 µA"
  expect tab.texts(css(".charge p")) == ["A battery at 4.200 V reads between 4.021 V and 4.367 V."]
  expect tab.texts(css("code")) == ["battery_mV = reading * 1.07266"]
  expect tab.texts(css(".resolution dd"))[1] == "1,118 steps"
}

test "no leakage and no error in the reference are the same as blanks" {
  tab = open_tab("/")
  first_screen = tab.texts(css("main"))
  tab.type("Leakage", "0")
  tab.type("Reference error", "0")
  expect tab.texts(css("main")) == first_screen
}

test "a known load is corrected for, and still isn't counted on for safety" {
  tab = open_tab("/")
  tab.type("Resistance", "1M")
  expect suggested(tab)[2] == "±3.8%" and not tab.has_text(css(".firmware"), "load")
  for (highest, error, factor, ratio, steps) in [
    ("1M", "±0.53%", "1.08120", "0.7452", "1,109 steps"),
    ("1.2M", "±0.88%", "1.07736", "0.7478", "1,113 steps"),
  ] {
    tab.type("Highest resistance", highest)
    expect suggested(tab)[..3] == ["47 kΩ 1% + 10 kΩ 1%", "100 kΩ 1% + 100 kΩ 1%", error]
    expect tab.texts(css("code")) == ["battery_mV = reading * {factor}"]
    expect tab.has_text(css(".firmware"), "It allows for the input's load.")
    expect tab.texts(css(".resolution :is(p, dd)"))[..4]
      == ["1.08 mV a step", "3.3 V ÷ 4,096 ÷ {ratio}", ratio, steps]
    expect tab.has_text(css(".verdict"), "At worst the input sees 3.283 V")
  }

  expect tab.texts(css(".accuracy :is(.sum, dd)"))
    == ["36.7 mV ÷ 4.2 V", "+19.4 mV", "−19.6 mV", "±14.9 mV", "±2.15 mV"]
  tab.type("Leakage", "0.1")
  tab.type("Reference error", "0.5")
  tab.reload()
  expect suggested(tab)[..3] == ["150 kΩ 1% ∥ 100 kΩ 1%", "470 kΩ 1% ∥ 330 kΩ 1%", "±1.6%"]
}
