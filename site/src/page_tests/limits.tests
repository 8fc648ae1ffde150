// The limits on drain, heat and voltage, of which exactly the limit passes.
// The expected dividers and figures come from a separate calculation in exact fractions.
import test_tabs { BrowserTab, css, open_tab }
import ./helpers { advice, rows, suggested, verdict, with_only }

with test_tabs

test "a divider that draws just its limit is suggested, and refused a nanoamp below" {
  tab = with_only("150k 10% x1, 68k 10% x1", fields: [
    ("Full", "3.6"), ("Resistance", "90k"), ("Drain limit", "21"),
  ])

  expect tab.texts(css("tbody td:is(:nth-child(2), :nth-child(3))")) == ["150 kΩ 10%", "68 kΩ 10%"]
  expect tab.texts(css(".verdict strong")) == ["Accepted"] and tab.count(css(".over")) == 0
  tab.click("Try your own")
  tab.type("Drain limit", "20.999")
  expect rows(tab).is_empty() and tab.texts(css(".over")) == ["21.0 µA"]
  expect tab.texts(css(".verdict li"))
    == ["It could drain 21.000 µA, which is over your limit of 20.999 µA."]
}

test "a resistor at just half of its rating is suggested, and refused a millivolt above" {
  tab = with_only("120 1% x1, 200 1% x1", fields: [
    ("Resistor rating", "1/16 W"), ("Drain limit", "20000"), ("Full", "4"),
  ])

  expect tab.texts(css("tbody td:is(:nth-child(2), :nth-child(3))")) == ["120 Ω 1%", "200 Ω 1%"]
  expect tab.texts(css(".verdict strong")) == ["Accepted"] and tab.count(css(".over")) == 0
  tab.click("Try your own")
  tab.type("Full", "4.001")
  expect rows(tab).is_empty() and tab.texts(css(".over")) == ["31.3 mW"]
  expect tab.texts(css(".verdict li"))
    == ["A resistor would use more than half of its 1/16 W rating."]
}

fn at_400_volts() -> BrowserTab {
  with_only("10M 1% x2, 47k 1% x1", fields: [
    ("Empty", "300"), ("Full", "400"), ("Drain limit", "100"),
  ])
}

test "nothing is suggested that would put more than 200 V across a quarter-watt resistor" {
  expect rows(at_400_volts()).is_empty()
}

test "the advice names the voltage rating, and the drain too if that's also in the way" {
  tab = at_400_volts()
  expect advice(tab) == [
    "Everything that would work is over the voltage rating",
    "Each one could put more than 200 V across one of its resistors. A higher voltage rating would help.",
  ]

  tab.type("Drain limit", "20")
  expect tab.texts(css(".notice p"))[1..] == ["You'd also have to allow more current."]
  tab.type("Voltage rating", "250")
  expect tab.is_visible("Allow 50 µA")
}

test "a higher voltage rating lets a series pair in, and then a single resistor" {
  tab = at_400_volts()
  tab.type("Voltage rating", "250")
  expect suggested(tab) == ["10 MΩ 1% + 10 MΩ 1%", "47 kΩ 1%", "±2.7%"]
  tab.type("Voltage rating", "400")
  expect suggested(tab) == ["10 MΩ 1%", "47 kΩ 1%", "±2.6%"]
  expect tab.texts(css(".heat .volts")) == ["398 V max", "1.91 V max"]
}

test "small resistors have to share a 13S pack's voltage, unless they're rated for it" {
  tab = open_tab("/")
  tab.click("13S")
  tab.type("Drain limit", "200")
  tab.type("Resistor rating", "1/16 W")
  expect tab.attribute("Voltage rating", "placeholder") == "50"
  expect suggested(tab)[..3] == ["470 kΩ 1% + 100 kΩ 1%", "22 kΩ 1%", "±2.2%"]
  tab.type("Voltage rating", "75")
  expect tab.texts(css(".result h2")) == ["470 kΩ over 22 kΩ"]
  tab.click("Try your own")
  tab.type("Voltage rating", "")
  expect verdict(tab)
    == ["Refused", "R1 (470 kΩ 1%) can see 52.2 V, which is over its voltage rating of 50.0 V."]
}

test "exactly the voltage rating passes, and a millivolt over doesn't" {
  tab = with_only("110k 10% x1, 270k 10% x1", fields: [("Full", "4")])
  tab.click("Try your own")
  tab.type("Top resistor", "110 kΩ 10%")
  tab.type("Bottom resistor", "270 kΩ 10%")
  tab.type("Voltage rating", "3")
  expect tab.texts(css(".verdict strong")) == ["Accepted"]
  expect suggested(tab)[..2] == ["110 kΩ 10%", "270 kΩ 10%"] and tab.count(css(".over")) == 0
  tab.type("Voltage rating", "2.999")
  expect tab.texts(css(".over")) == ["3.00 V max"]
  expect verdict(tab)
    == ["Refused", "R2 (270 kΩ 10%) can see 3.000 V, which is over its voltage rating of 2.999 V."]
}
