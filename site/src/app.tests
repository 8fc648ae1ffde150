// The expected dividers and figures come from a separate calculation in exact fractions.
import test_tabs { css, open_tab, role, wait }
import ./page_tests/helpers { fill_in, on_show, rows, with_only }

with test_tabs

test "the page opens with the best dividers in the example drawer" {
  tab = open_tab("/")
  expect rows(tab) == [
    "1 100 kΩ 1% ∥ 100 kΩ 1% 150 kΩ 1% + 22 kΩ 1% ±0.89% 4 19.4 µA",
    "2 47 kΩ 1% + 1 kΩ 5% 150 kΩ 1% + 22 kΩ 1% ±0.89% 4 19.5 µA",
    "3 47 kΩ 1% + 10 kΩ 1% 100 kΩ 1% + 100 kΩ 1% ±0.94% 4 16.8 µA",
    "4 47 kΩ 1% + 10 kΩ 1% 150 kΩ 1% + 47 kΩ 1% ±0.95% 4 17.0 µA",
    "5 47 kΩ 1% + 10 kΩ 1% 470 kΩ 1% ∥ 330 kΩ 1% ±0.95% 4 17.2 µA",
    "6 47 kΩ 1% + 10 kΩ 1% 150 kΩ 1% + 22 kΩ 1% ±0.98% 4 18.8 µA",
    "7 150 kΩ 1% ∥ 100 kΩ 1% 470 kΩ 1% ∥ 330 kΩ 1% ±0.99% 4 17.0 µA",
    "8 47 kΩ 1% + 4.7 kΩ 5% 150 kΩ 1% + 22 kΩ 1% ±1.0% 4 19.2 µA",
  ]
}

test "a common battery fills in its voltages, and fewer parts win a tie" {
  tab = open_tab("/")
  tab.click("12 V lead")
  expect tab.value("Empty") == "10.5" and tab.value("Full") == "14.8"
  expect tab.texts(css(".presets [aria-pressed=true]")) == ["12 V lead"]
  expect rows(tab)[..2] == [
    "1 470 kΩ 1% + 330 kΩ 1% 47 kΩ 1% ±2.5% 3 17.7 µA",
    "2 470 kΩ 1% + 330 kΩ 1% 22 kΩ 1% + 22 kΩ 1% ±2.5% 4 17.7 µA",
  ]
}

test "a term is explained when the pointer rests on it" {
  tab = open_tab("/")
  tab.hover(css(".term", text: "Full"))
  wait(1s)
  expect tab.is_visible("The highest that the battery can reach, charger included")
}

test "a term is explained when the keyboard comes to its field" {
  tab = open_tab("/")
  tab.press_in("Empty", "tab")
  wait(1s)
  expect tab.is_visible("The highest that the battery can reach, charger included")
}

test "a resistor's bands are named when the keyboard comes to its count" {
  tab = open_tab("/")
  tab.press_in("One fewer 4.7 kΩ 5%", "tab")
  wait(1s)
  expect tab.texts(role(:tooltip)) == ["yellow, violet, red, gold"]
}

// The schematic's resistors are left out, since each has a compartment.
test "whatever has a tip under the pointer has a control that gives one to the keyboard" {
  tab = open_tab("/")
  tips = ":is([data-tip], svg:not(.schematic):has(title))"
  reached = ":is(button, input, select, :is(label, li):has(input[data-tip]) *)"
  expect tab.count(css(tips)) >= 29
  expect tab.count(css("{tips}:not({reached})")) == 0
}

test "a mistake is explained, and leaves no stale suggestions" {
  tab = open_tab("/")
  tab.type("Full", "2")
  expect tab.texts(css(".problem")) == ["Full can't be below Empty."]
  expect tab.attribute("Full", "aria-invalid") == "true"
  expect rows(tab).is_empty()
  tab.type("Full", "4.2")
  expect tab.count(css(".problem")) == 0 and rows(tab).size == 8
}

test "a limit on parts shows its cost, and narrows the suggestions" {
  tab = open_tab("/")
  expect tab.texts(css(".limits button")) == ["2 parts ±1.3%", "Up to 3 ±1.2%", "Up to 4 ±0.89%"]
  tab.click("Up to 3 ±1.2%")
  expect rows(tab)[..3] == [
    "1 47 kΩ 1% + 22 kΩ 1% 150 kΩ 1% ±1.2% 3 19.6 µA",
    "2 100 kΩ 1% 330 kΩ 1% ±1.3% 2 10.1 µA",
    "3 47 kΩ 1% + 47 kΩ 1% 330 kΩ 1% ±1.3% 3 10.3 µA",
  ]

  tab.click("2 parts ±1.3%")
  expect tab.texts(css(".result h2")) == ["100 kΩ over 330 kΩ"]
}

test "on a phone the page fits, and the result follows the edits in a bar" {
  tab = open_tab("/")
  tab.resize(360, 740)
  tab.click("12 V lead")
  expect tab.texts(css(".summary")) == ["470 kΩ + 330 kΩ over 47 kΩ ±2.5%"]
  expect tab.bounding_box(css(".summary")).y < 740.0
  tab.click("Try your own")
  expect not tab.overflows_horizontally(css("html"))
  tab.click("13S")
  expect tab.texts(css(".summary b")) == ["Refused"]
}

test "the three fields and their rows fit on a small phone" {
  tab = open_tab("/")
  tab.resize(320, 640)
  fill_in(tab, [("Leakage", "0.5"), ("Reference error", "1"), ("Highest resistance", "12M")])

  expect tab.count(css(".accuracy dt")) == 6
  for part in ["html", ".accuracy", ".drain", "fieldset:nth-of-type(2)"] {
    expect not tab.overflows_horizontally(css(part))
  }
}

test "no run of clicks and typing breaks the page" {
  set_time_limit(120s)
  open_tab("/").run_random_steps(120)
}

test "each limit on parts holds for every row, and goes on holding after an edit" {
  tab = open_tab("/")
  tab.click("Up to 3 ±1.2%")
  parts = tab.texts(css("tbody td:nth-child(5)"))
  expect parts.size == 8 and parts.all(count => count == "2" or count == "3")
  tab.click("2 parts ±1.3%")
  expect tab.texts(css("tbody td:nth-child(5)")) == List.filled(8, "2")
  tab.click("Add an E6 kit")
  tab.click("2S")
  expect tab.texts(css("tbody td:nth-child(5)")) == List.filled(8, "2")
}

test "an error of just 20% is quoted as that everywhere, and the fewer parts come first" {
  tab = with_only("27k 10% x1, 3k 10% x1, 1k8 10% x1, 1k2 10% x1", fields: [
    ("Full", "4.6"), ("Safe maximum", "0.551"), ("Full scale", "4.096"), ("Drain limit", "171"),
  ])

  expect rows(tab)[..2]
    == ["1 27 kΩ 10% 3 kΩ 10% ±20% 2 170 µA", "2 27 kΩ 10% 1.8 kΩ 10% + 1.2 kΩ 10% ±20% 3 170 µA"]

  expect tab.texts(css(".accuracy .figure")) == ["±20%"]
}

test "the example in README.md runs as shown" {
  tab = with_only("1M x2, 470k x2, 220k x1, 100k x3")
  tab.click("2S")
  tab.type("Full scale", "3.3")
  expect on_show(tab) == ["Best from your drawer", "470 kΩ over 470 kΩ ∥ 100 kΩ"]
  expect rows(tab)[0] == "1 470 kΩ 1% 470 kΩ 1% ∥ 100 kΩ 1% ±2.5% 3 15.4 µA"
  expect tab.has_text(css(".verdict"), "At worst the input sees 1.275 V")
  expect tab.texts(css("code")) == ["battery_mV = reading * 5.39795"]
  expect tab.texts(css(".limits button"))[0] == "2 parts ±2.6%"
  expect tab.texts(css(".in-use :is(.used, .name)")) == ["Use 1", "100 kΩ 1%", "Use 2", "470 kΩ 1%"]
}

test "on a phone the bar says when there's no divider" {
  tab = open_tab("/")
  tab.resize(360, 740)
  tab.click("Empty the drawer")
  expect tab.is_visible("No divider yet. See why")
}
