// The page opens on 100 kΩ ∥ 100 kΩ over 150 kΩ + 22 kΩ, and these figures were worked out for it.
import test_tabs { BrowserTab, css, open_tab }

with test_tabs

test "the error is broken down by its causes" {
  expect open_tab("/").texts(css(".accuracy :is(p, dd)"))
    == ["±0.89%", "37.3 mV ÷ 4.2 V", "+18.8 mV", "−19.0 mV", "−16.2 mV", "±2.08 mV"]
}

// These are for 47 kΩ + 10 kΩ over 150 kΩ + 22 kΩ. The low side adds up to the 179 mV.
test "leakage and the reference each have a row, unless they're zero" {
  tab = open_tab("/")
  tab.type("Reference error", "2")
  expect tab.texts(css(".accuracy dt"))[3..] == ["Reference", "ADC"]
  tab.type("Leakage", "1")
  expect tab.texts(css(".accuracy :is(p, dt, dd)")) == [
    "±4.3%", "179 mV ÷ 4.2 V", "Parts, high", "+20.8 mV", "Parts, low", "−21.0 mV", "Loading",
    "−17.9 mV", "Leakage", "+56.7 mV, −57.0 mV", "Reference", "+87.3 mV, −80.5 mV", "ADC",
    "±2.15 mV",
  ]

  tab.type("Reference error", "0")
  expect tab.texts(css(".accuracy dt"))[3..] == ["Leakage", "ADC"]
}

test "the drain is set against the limit and the battery's capacity" {
  tab = open_tab("/")
  expect tab.texts(css(".drain :is(p, dd)"))
    == ["19.4 µA", "4.2 V ÷ 217 kΩ at the least", "20.0 µA", "465 µAh", "7.1 years"]
  tab.type("Capacity", "40")
  expect tab.texts(css(".drain dd"))[2] == "86 days"
}

test "the heat and the most voltage are given for each resistor of the schematic" {
  tab = open_tab("/")
  expect tab.texts(css(".heat p")) == ["53.7 µW", "0.021% of its 1/4 W rating"]
  expect tab.texts(css(".heat :is(dt, dd)")) == [
    "R1", "9.19 µW", "973 mV max", "R2", "9.19 µW", "973 mV max", "R3", "53.7 µW", "2.86 V max",
    "R4", "7.87 µW", "424 mV max",
  ]
  tab.type("Resistor rating", "1/16 W")
  expect tab.texts(css(".heat .sum")) == ["0.086% of its 1/16 W rating"]
}

test "the resolution is in the battery's volts, and gives the firmware's line" {
  tab = open_tab("/")
  expect tab.texts(css(".resolution :is(p, dd)"))
    == ["1.04 mV a step", "3.3 V ÷ 4,096 ÷ 0.7748", "0.7748", "1,153 steps", "38.7 kΩ"]
  expect tab.texts(css("code")) == ["battery_mV = reading * 1.03987"]
}

test "the resolution goes by the full scale, and not by the safe maximum" {
  tab = open_tab("/")
  tab.type("Full scale", "5")
  expect tab.has_text(css(".resolution .sum"), "5 V ÷ 4,096")
  expect tab.texts(css(".resolution .figure")) == ["1.56 mV a step"]
}

test "a capacitor is advised only for a high source resistance" {
  tab = open_tab("/")
  expect tab.has_text(css(".firmware"), "100 nF")
  tab.type("Drain limit", "1000")
  expect not tab.has_text(css(".firmware"), "100 nF")
}

test "only the steps that are on the ADC's scale are counted" {
  tab = open_tab("/")
  tab.click("Try your own")
  expect tab.texts(css(".resolution dd"))[1] == "1,153 steps"
  tab.type("Full scale", "3")
  expect tab.texts(css(".resolution dd"))[1] == "922 steps"
  tab.click("13S")
  expect tab.texts(css(".resolution dd"))[1] == "0 steps"
  tab.type("Full scale", "")
  expect tab.texts(css(".resolution dd"))[1] == "0 steps"
}

fn assumed(tab: BrowserTab) -> List<Text> { tab.texts(css(".firmware .assumed")) }

fn takes_full_scale_as(volts: Str) -> List<Text> {
  [
    "Full scale is blank, so this takes your ADC's full scale to be the safe maximum, {volts} V. If it isn't, fill in Full scale.",
  ]
}

test "the firmware's line says what it takes a blank Full scale to be" {
  tab = open_tab("/")
  expect assumed(tab) == takes_full_scale_as("3.3")
  tab.type("Safe maximum", "3.6")
  best = tab.texts(css(".result h2, code"))
  expect best == ["150 kΩ ∥ 47 kΩ over 100 kΩ + 100 kΩ", "battery_mV = reading * 1.03617"]
  expect assumed(tab) == takes_full_scale_as("3.6")
  tab.click("Try your own")
  expect assumed(tab) == takes_full_scale_as("3.6")
  tab.click("Back to the best")
  tab.type("Full scale", "3.6")
  expect tab.texts(css(".result h2, code")) == best and assumed(tab).is_empty()
  tab.type("Full scale", "3.3")
  expect tab.texts(css(".result h2, code"))
    == ["100 kΩ ∥ 100 kΩ over 150 kΩ + 22 kΩ", "battery_mV = reading * 1.03987"]
  expect assumed(tab).is_empty()
}

type Origin = best | suggestion | star | hand

// At 8.4 V the star and her own divider are refused, and still have a line.
test "every firmware line goes by the Full scale that she typed, or else says what it goes by" {
  tab = open_tab("/")
  match each(Origin.all) {
    :best => {}
    :suggestion => tab.click("Show suggestion 3")
    :star => for button in ["Show suggestion 2", "Star"] { tab.click(button) }
    :hand => tab.click("Try your own")
  }

  for (full, safe_max, full_scale, used) in [
    ("4.2", "3.301", "", "3.301"), ("4.2", "5.0", " ", "5"), ("4.2", "5.0", "3.3", "3.3"),
    ("8.4", "1.8", "", "1.8"), ("8.4", "1.8", "1.8", "1.8"),
  ] {
    tab.type("Full", full)
    tab.type("Safe maximum", safe_max)
    tab.type("Full scale", full_scale)
    expect tab.count(css("code")) == 1
      and tab.texts(css(".resolution .sum"))[0].starts_with("{used} V ÷")
    expect assumed(tab) == if full_scale.is_blank() { takes_full_scale_as(used) } else { [] }
  }
}
