// The expected dividers and figures come from a separate calculation in exact fractions.
import test_tabs { BrowserTab, css, open_tab, role, wait }
import ./page_tests/helpers { advice, fill_in, on_show, rows, suggested, verdict, with_only }

with test_tabs

test "the page opens with the best dividers in the example drawer" {
  tab = open_tab("/")
  expect rows(tab) == [
    "1 100 kΩ 1% ∥ 100 kΩ 1% 150 kΩ 1% + 22 kΩ 1% ±0.89% 4 19.4 µA",
    "2 47 kΩ 1% + 1 kΩ 5% 150 kΩ 1% + 22 kΩ 1% ±0.89% 4 19.5 µA",
    "3 47 kΩ 1% + 10 kΩ 1% 100 kΩ 1% + 100 kΩ 1% ±0.94% 4 16.8 µA",
    "4 47 kΩ 1% + 10 kΩ 1% 150 kΩ 1% + 47 kΩ 1% ±0.95% 4 17.0 µA",
    "5 47 kΩ 1% + 10 kΩ 1% 470 kΩ 1% ∥ 330 kΩ 1% ±0.95% 4 17.2 µA",
    "6 47 kΩ 1% + 10 kΩ 1% 150 kΩ 1% + 22 kΩ 1% ±0.98% 4 18.8 µA",
    "7 150 kΩ 1% ∥ 100 kΩ 1% 470 kΩ 1% ∥ 330 kΩ 1% ±0.99% 4 17.0 µA",
    "8 47 kΩ 1% + 4.7 kΩ 5% 150 kΩ 1% + 22 kΩ 1% ±1.0% 4 19.2 µA",
  ]
}

test "a common battery fills in its voltages, and fewer parts win a tie" {
  tab = open_tab("/")
  tab.click("12 V lead")
  expect tab.value("Empty") == "10.5" and tab.value("Full") == "14.8"
  expect tab.texts(css(".presets [aria-pressed=true]")) == ["12 V lead"]
  expect rows(tab)[..2] == [
    "1 470 kΩ 1% + 330 kΩ 1% 47 kΩ 1% ±2.5% 3 17.7 µA",
    "2 470 kΩ 1% + 330 kΩ 1% 22 kΩ 1% + 22 kΩ 1% ±2.5% 4 17.7 µA",
  ]
}

test "a term is explained when the pointer rests on it" {
  tab = open_tab("/")
  tab.hover(css(".term", text: "Full"))
  wait(1s)
  expect tab.is_visible("The highest that the battery can reach, charger included")
}

test "a term is explained when the keyboard comes to its field" {
  tab = open_tab("/")
  tab.press_in("Empty", "tab")
  wait(1s)
  expect tab.is_visible("The highest that the battery can reach, charger included")
}

test "a resistor's bands are named when the keyboard comes to its count" {
  tab = open_tab("/")
  tab.press_in("One fewer 4.7 kΩ 5%", "tab")
  wait(1s)
  expect tab.texts(role(:tooltip)) == ["yellow, violet, red, gold"]
}

// The schematic's resistors are left out, since each has a compartment.
test "whatever has a tip under the pointer has a control that gives one to the keyboard" {
  tab = open_tab("/")
  tips = ":is([data-tip], svg:not(.schematic):has(title))"
  reached = ":is(button, input, select, :is(label, li):has(input[data-tip]) *)"
  expect tab.count(css(tips)) >= 29
  expect tab.count(css("{tips}:not({reached})")) == 0
}

test "a mistake is explained, and leaves no stale suggestions" {
  tab = open_tab("/")
  tab.type("Full", "2")
  expect tab.texts(css(".problem")) == ["Full can't be below Empty."]
  expect tab.attribute("Full", "aria-invalid") == "true"
  expect rows(tab).is_empty()
  tab.type("Full", "4.2")
  expect tab.count(css(".problem")) == 0 and rows(tab).size == 8
}

test "a limit on parts shows its cost, and narrows the suggestions" {
  tab = open_tab("/")
  expect tab.texts(css(".limits button")) == ["2 parts ±1.3%", "Up to 3 ±1.2%", "Up to 4 ±0.89%"]
  tab.click("Up to 3 ±1.2%")
  expect rows(tab)[..3] == [
    "1 47 kΩ 1% + 22 kΩ 1% 150 kΩ 1% ±1.2% 3 19.6 µA",
    "2 100 kΩ 1% 330 kΩ 1% ±1.3% 2 10.1 µA",
    "3 47 kΩ 1% + 47 kΩ 1% 330 kΩ 1% ±1.3% 3 10.3 µA",
  ]

  tab.click("2 parts ±1.3%")
  expect tab.texts(css(".result h2")) == ["100 kΩ over 330 kΩ"]
}

test "on a phone the page fits, and the result follows the edits in a bar" {
  tab = open_tab("/")
  tab.resize(360, 740)
  tab.click("12 V lead")
  expect tab.texts(css(".summary")) == ["470 kΩ + 330 kΩ over 47 kΩ ±2.5%"]
  expect tab.bounding_box(css(".summary")).y < 740.0
  tab.click("Try your own")
  expect not tab.overflows_horizontally(css("html"))
  tab.click("13S")
  expect tab.texts(css(".summary b")) == ["Refused"]
}

test "the three fields and their rows fit on a small phone" {
  tab = open_tab("/")
  tab.resize(320, 640)
  fill_in(tab, [("Leakage", "0.5"), ("Reference error", "1"), ("Highest resistance", "12M")])

  expect tab.count(css(".accuracy dt")) == 6
  for part in ["html", ".accuracy", ".drain", "fieldset:nth-of-type(2)"] {
    expect not tab.overflows_horizontally(css(part))
  }
}

test "the small print says what leaves the leakage out" {
  expect open_tab("/")
    .has_text(css(".method"), "Heat and the voltage rating leave out the pin's leakage")
}

test "no run of clicks and typing breaks the page" {
  set_time_limit(120s)
  open_tab("/").run_random_steps(120)
}

test "each limit on parts holds for every row, and goes on holding after an edit" {
  tab = open_tab("/")
  tab.click("Up to 3 ±1.2%")
  parts = tab.texts(css("tbody td:nth-child(5)"))
  expect parts.size == 8 and parts.all(count => count == "2" or count == "3")
  tab.click("2 parts ±1.3%")
  expect tab.texts(css("tbody td:nth-child(5)")) == List.filled(8, "2")
  tab.click("Add an E6 kit")
  tab.click("2S")
  expect tab.texts(css("tbody td:nth-child(5)")) == List.filled(8, "2")
}

test "an error of just 20% is quoted as that everywhere, and the fewer parts come first" {
  tab = with_only("27k 10% x1, 3k 10% x1, 1k8 10% x1, 1k2 10% x1", fields: [
    ("Full", "4.6"), ("Safe maximum", "0.551"), ("Full scale", "4.096"), ("Drain limit", "171"),
  ])

  expect rows(tab)[..2]
    == ["1 27 kΩ 10% 3 kΩ 10% ±20% 2 170 µA", "2 27 kΩ 10% 1.8 kΩ 10% + 1.2 kΩ 10% ±20% 3 170 µA"]

  expect tab.texts(css(".accuracy .figure")) == ["±20%"]
}

test "a divider that draws just its limit is suggested, and refused a nanoamp below" {
  tab = with_only("150k 10% x1, 68k 10% x1", fields: [
    ("Full", "3.6"), ("Resistance", "90k"), ("Drain limit", "21"),
  ])

  expect tab.texts(css("tbody td:is(:nth-child(2), :nth-child(3))")) == ["150 kΩ 10%", "68 kΩ 10%"]
  expect tab.texts(css(".verdict strong")) == ["Accepted"] and tab.count(css(".over")) == 0
  tab.click("Try your own")
  tab.type("Drain limit", "20.999")
  expect rows(tab).is_empty() and tab.texts(css(".over")) == ["21.0 µA"]
  expect tab.texts(css(".verdict li"))
    == ["It could drain 21.000 µA, which is over your limit of 20.999 µA."]
}

test "a resistor at just half of its rating is suggested, and refused a millivolt above" {
  tab = with_only("120 1% x1, 200 1% x1", fields: [
    ("Resistor rating", "1/16 W"), ("Drain limit", "20000"), ("Full", "4"),
  ])

  expect tab.texts(css("tbody td:is(:nth-child(2), :nth-child(3))")) == ["120 Ω 1%", "200 Ω 1%"]
  expect tab.texts(css(".verdict strong")) == ["Accepted"] and tab.count(css(".over")) == 0
  tab.click("Try your own")
  tab.type("Full", "4.001")
  expect rows(tab).is_empty() and tab.texts(css(".over")) == ["31.3 mW"]
  expect tab.texts(css(".verdict li"))
    == ["A resistor would use more than half of its 1/16 W rating."]
}

fn at_400_volts() -> BrowserTab {
  with_only("10M 1% x2, 47k 1% x1", fields: [
    ("Empty", "300"), ("Full", "400"), ("Drain limit", "100"),
  ])
}

test "nothing is suggested that would put more than 200 V across a quarter-watt resistor" {
  expect at_400_volts().texts(css("tbody tr")).is_empty()
}

test "the advice names the voltage rating, and the drain too if that's also in the way" {
  tab = at_400_volts()
  expect advice(tab) == [
    "Everything that would work is over the voltage rating",
    "Each one could put more than 200 V across one of its resistors. A higher voltage rating would help.",
  ]

  tab.type("Drain limit", "20")
  expect tab.texts(css(".notice p"))[1..] == ["You'd also have to allow more current."]
  tab.type("Voltage rating", "250")
  expect tab.is_visible("Allow 50 µA")
}

test "a higher voltage rating lets a series pair in, and then a single resistor" {
  tab = at_400_volts()
  tab.type("Voltage rating", "250")
  expect suggested(tab) == ["10 MΩ 1% + 10 MΩ 1%", "47 kΩ 1%", "±2.7%"]
  tab.type("Voltage rating", "400")
  expect suggested(tab) == ["10 MΩ 1%", "47 kΩ 1%", "±2.6%"]
  expect tab.texts(css(".heat .volts")) == ["398 V max", "1.91 V max"]
}

test "small resistors have to share a 13S pack's voltage, unless they're rated for it" {
  tab = open_tab("/")
  tab.click("13S")
  tab.type("Drain limit", "200")
  tab.type("Resistor rating", "1/16 W")
  expect tab.attribute("Voltage rating", "placeholder") == "50"
  expect suggested(tab)[..3] == ["470 kΩ 1% + 100 kΩ 1%", "22 kΩ 1%", "±2.2%"]
  tab.type("Voltage rating", "75")
  expect tab.texts(css(".result h2")) == ["470 kΩ over 22 kΩ"]
  tab.click("Try your own")
  tab.type("Voltage rating", "")
  expect verdict(tab)
    == ["Refused", "R1 (470 kΩ 1%) can see 52.2 V, which is over its voltage rating of 50.0 V."]
}

test "exactly the voltage rating passes, and a millivolt over doesn't" {
  tab = with_only("110k 10% x1, 270k 10% x1", fields: [("Full", "4")])
  tab.click("Try your own")
  tab.type("Top resistor", "110 kΩ 10%")
  tab.type("Bottom resistor", "270 kΩ 10%")
  tab.type("Voltage rating", "3")
  expect tab.texts(css(".verdict strong")) == ["Accepted"]
  expect suggested(tab)[..2] == ["110 kΩ 10%", "270 kΩ 10%"] and tab.count(css(".over")) == 0
  tab.type("Voltage rating", "2.999")
  expect tab.texts(css(".over")) == ["3.00 V max"]
  expect verdict(tab)
    == ["Refused", "R2 (270 kΩ 10%) can see 3.000 V, which is over its voltage rating of 2.999 V."]
}

test "leakage counts toward the safe maximum, to the millivolt" {
  tab = with_only("110k 10% x1, 90k 10% x1", fields: [
    ("Full", "4"), ("Drain limit", "100"), ("Leakage", "2"), ("Safe maximum", "2.1"),
  ])

  expect suggested(tab) == ["110 kΩ 10%", "90 kΩ 10%", "±17%"]
  expect tab.has_text(css(".verdict"), "At worst the input sees 2.099 V")
  tab.type("Safe maximum", "2.099")
  expect suggested(tab).is_empty()
}

test "leakage can lift the input above the battery, and is then blamed" {
  tab = with_only("1M 1% x2")
  expect suggested(tab) == ["1 MΩ 1%", "1 MΩ 1%", "±5.8%"]
  tab.type("Leakage", "5")
  expect advice(tab) == [
    "The pin's leakage is in the way",
    "A leakage of 5 µA could lift the input to 3.3 V or more, with any divider that would otherwise work. Add some smaller resistors.",
  ]

  tab.type("Safe maximum", "4.625")
  expect suggested(tab).is_empty()
  tab.type("Safe maximum", "4.626")
  expect suggested(tab) == ["1 MΩ 1%", "1 MΩ 1%", "±130%"]
  expect tab.has_text(css(".verdict"), "At worst the input sees 4.625 V")
}

test "leakage counts toward the drain, to the nanoamp" {
  tab = with_only("150k 10% x1, 68k 10% x1", fields: [
    ("Full", "3.6"), ("Resistance", "90k"), ("Leakage", "4"), ("Drain limit", "21.85"),
  ])

  expect suggested(tab) == ["150 kΩ 10%", "68 kΩ 10%", "±53%"]
  expect tab.texts(css(".drain .sum")) == ["3.6 V ÷ 171 kΩ + 850 nA leaked"]
  tab.type("Drain limit", "21.849")
  expect tab.texts(css(".notice :is(h2, button)"))
    == ["Everything that would work drains too much", "Allow 50 µA"]
}

test "leakage counts toward the error, and so changes which divider is best" {
  tab = open_tab("/")
  tab.type("Leakage", "1")
  expect suggested(tab)[..3] == ["47 kΩ 1% + 4.7 kΩ 5%", "150 kΩ 1% + 22 kΩ 1%", "±2.3%"]
  expect tab.has_text(css(".verdict"), "At worst the input sees 3.286 V")
}

test "the reference's error changes which divider is best" {
  tab = open_tab("/")
  tab.type("Reference error", "2")
  expect suggested(tab)[..3] == ["150 kΩ 1% ∥ 100 kΩ 1%", "470 kΩ 1% ∥ 330 kΩ 1%", "±3.0%"]
}

test "leakage and the reference's error count together, and are saved" {
  tab = open_tab("/")
  tab.type("Leakage", "1")
  tab.type("Reference error", "2")
  tab.reload()
  expect rows(tab)[0] == "1 47 kΩ 1% + 10 kΩ 1% 150 kΩ 1% + 22 kΩ 1% ±4.3% 4 19.5 µA"
  expect tab.texts(css(".charge p")) == ["A battery at 4.200 V reads between 4.021 V and 4.367 V."]
  expect tab.texts(css("code")) == ["battery_mV = reading * 1.07266"]
  expect tab.texts(css(".resolution dd"))[1] == "1,118 steps"
}

test "no leakage and no error in the reference are the same as blanks" {
  tab = open_tab("/")
  first_screen = tab.texts(css("main"))
  tab.type("Leakage", "0")
  tab.type("Reference error", "0")
  expect tab.texts(css("main")) == first_screen
}

test "a known load is corrected for, and still isn't counted on for safety" {
  tab = open_tab("/")
  tab.type("Resistance", "1M")
  expect suggested(tab)[2] == "±3.8%" and not tab.has_text(css(".firmware"), "load")
  for (highest, error, factor, ratio, steps) in [
    ("1M", "±0.53%", "1.08120", "0.7452", "1,109 steps"),
    ("1.2M", "±0.88%", "1.07736", "0.7478", "1,113 steps"),
  ] {
    tab.type("Highest resistance", highest)
    expect suggested(tab)[..3] == ["47 kΩ 1% + 10 kΩ 1%", "100 kΩ 1% + 100 kΩ 1%", error]
    expect tab.texts(css("code")) == ["battery_mV = reading * {factor}"]
    expect tab.has_text(css(".firmware"), "It allows for the input's load.")
    expect tab.texts(css(".resolution :is(p, dd)"))[..4]
      == ["1.08 mV a step", "3.3 V ÷ 4,096 ÷ {ratio}", ratio, steps]
    expect tab.has_text(css(".verdict"), "At worst the input sees 3.283 V")
  }

  expect tab.texts(css(".accuracy :is(.sum, dd)"))
    == ["36.7 mV ÷ 4.2 V", "+19.4 mV", "−19.6 mV", "±14.9 mV", "±2.15 mV"]
  tab.type("Leakage", "0.1")
  tab.type("Reference error", "0.5")
  tab.reload()
  expect suggested(tab)[..3] == ["150 kΩ 1% ∥ 100 kΩ 1%", "470 kΩ 1% ∥ 330 kΩ 1%", "±1.6%"]
}

test "the example in README.md runs as shown" {
  tab = with_only("1M x2, 470k x2, 220k x1, 100k x3")
  tab.click("2S")
  tab.type("Full scale", "3.3")
  expect on_show(tab) == ["Best from your drawer", "470 kΩ over 470 kΩ ∥ 100 kΩ"]
  expect rows(tab)[0] == "1 470 kΩ 1% 470 kΩ 1% ∥ 100 kΩ 1% ±2.5% 3 15.4 µA"
  expect tab.has_text(css(".verdict"), "At worst the input sees 1.275 V")
  expect tab.texts(css("code")) == ["battery_mV = reading * 5.39795"]
  expect tab.texts(css(".limits button"))[0] == "2 parts ±2.6%"
  expect tab.texts(css(".in-use :is(.used, .name)")) == ["Use 1", "100 kΩ 1%", "Use 2", "470 kΩ 1%"]
}

test "on a phone the bar says when there's no divider" {
  tab = open_tab("/")
  tab.resize(360, 740)
  tab.click("Empty the drawer")
  expect tab.is_visible("No divider yet. See why")
}
