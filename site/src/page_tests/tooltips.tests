// Tips, by the pointer and by the keyboard.
import test_tabs { css, open_tab, role, wait }

with test_tabs

test "a term is explained when the pointer rests on it" {
  tab = open_tab("/")
  tab.hover(css(".term", text: "Full"))
  wait(1s)
  expect tab.is_visible("The highest that the battery can reach, charger included")
}

test "a term is explained when the keyboard comes to its field" {
  tab = open_tab("/")
  tab.press_in("Empty", "tab")
  wait(1s)
  expect tab.is_visible("The highest that the battery can reach, charger included")
}

test "a resistor's bands are named when the keyboard comes to its count" {
  tab = open_tab("/")
  tab.press_in("One fewer 4.7 kΩ 5%", "tab")
  wait(1s)
  expect tab.texts(role(:tooltip)) == ["yellow, violet, red, gold"]
}

// The schematic's resistors are left out, since each has a compartment.
test "whatever has a tip under the pointer has a control that gives one to the keyboard" {
  tab = open_tab("/")
  tips = ":is([data-tip], svg:not(.schematic):has(title))"
  reached = ":is(button, input, select, :is(label, li):has(input[data-tip]) *)"
  expect tab.count(css(tips)) >= 29
  expect tab.count(css("{tips}:not({reached})")) == 0
}
