// Full drawers that mustn't freeze the page. test/timing.py times the built page.
import json
import random
import test_tabs { BrowserTab, css, open_tab }
import ../notation/form { Field, Form }
import ./helpers { add_list, rows, with_only }

with test_tabs

test "a drawer of nearly 200 kinds is searched at 400 V" {
  set_time_limit(120s)
  tab = open_tab("/")
  tab.click("Add an E24 kit")
  tab.type("Tolerance", "0.1%")
  tab.click("Add an E12 kit")
  expect tab.count(css(".bin")) == 187
  tab.type("Drain limit", "1000000")
  tab.type("Full", "400")
  expect tab.texts(css(".verdict strong")) == ["Accepted"] and rows(tab).size == 8
}

// Two kits and a single large resistor, which every divider under a low drain limit needs. The
// circuit is left unfinished, so that nothing is searched yet.
fn with_hard_drawer() -> BrowserTab {
  tab = open_tab("/")
  tab.type("ADC bits", "")
  tab.click("Empty the drawer")
  tab.click("Add an E24 kit")
  tab.type("Tolerance", "5%")
  tab.click("Add an E12 kit")
  add_list(tab, "22M x1")
  tab
}

// Changes the whole circuit at once, as another tab would, so that it's only searched once.
fn store_circuit(tab: BrowserTab, fields: [(Field, Str)]) {
  var form = Form()
  for (field, text) in fields { form.set(field, text) }
  tab.store(:local, "circuit", json.encode(form))
}

// This and the next take about ten seconds. A freeze is caught by their limit, so don't raise it.
test "a drain limit that's hard to meet doesn't freeze the page" {
  set_time_limit(60s)
  tab = with_hard_drawer()
  tab.click("13S")
  tab.type("Resistance", "100M")
  tab.type("Drain limit", "0.5")
  tab.paste("ADC bits", "24")
  expect tab.is_visible("Allow 5 µA")
  for capacity in 1..=8 { tab.type("Capacity", "{capacity}") }
  expect tab.is_visible("Allow 5 µA")
}

test "a full drawer answers one odd circuit after another without freezing" {
  set_time_limit(60s)
  tab = with_hard_drawer()
  var rng = random.new(1)
  for _ in 0..12 {
    store_circuit(tab, [
      (:full, ["3", "4.2", "14.8", "54.6"][rng.below(4)]),
      (:resistance, ["10M", "100M", "1G"][rng.below(3)]),
      (:max_drain, ["0.1", "0.2", "0.5"][rng.below(3)]),
      (:bits, ["16", "24"][rng.below(2)]),
    ])
    expect tab.count(css(".verdict, .notice button")) == 1
  }
}

// At 400 V, a little over 200 V allows only the evenest pairs on top, and a little under allows
// none.
test "a voltage rating that's hard to meet doesn't freeze the page" {
  set_time_limit(60s)
  tab = with_hard_drawer()
  for (rating, listed) in [("100", 0), ("190", 0), ("201", 8), ("210", 8), ("300", 8)] {
    store_circuit(tab, [(:full, "400"), (:max_drain, "1000"), (:voltage_rating, rating)])
    expect rows(tab).size == listed
  }
}

// A wide error makes many dividers tie. A large leakage leaves only those with a tiny bottom half.
test "a full drawer doesn't freeze on leakage, a poor reference or a known load" {
  set_time_limit(120s)
  tab = with_hard_drawer()
  for (leakage, reference, highest, drain, listed) in [
    ("1", "2", "10M", "20", 8), ("", "20", "", "20", 8), ("", "", "10M", "20", 8),
    ("15", "20", "1G", "20", 8), ("1000", "", "", "20", 8), ("1000", "", "", "0.1", 0),
  ] {
    store_circuit(tab, [
      (:leakage, leakage),
      (:reference_error, reference),
      (:highest_resistance, highest),
      (:max_drain, drain),
    ])
    expect rows(tab).size == listed and tab.count(css(".verdict, .notice button")) == 1
  }
}

// Fills in those fields and adds the list, and then has it searched again at each keystroke and on
// a reload. test/timing.py holds each of those steps to 3 s.
fn after_edits(list: [Text], fields: [(Str, Str)]) -> BrowserTab {
  tab = with_only(list.join(", "), fields: fields)
  added = rows(tab)
  for typed in ["2", "25", "250", "2500"] { tab.type("Capacity", typed) }
  tab.reload()
  expect rows(tab) == added
  tab
}

// Ten each of that many E96 values.
fn e96(first_ohms: Int, kinds: Int, tolerance: Str) -> List<Text> {
  List.filled_by(kinds, i => {
    digits = (100.0 * (10.0).pow(F64(i % 96) / 96.0)).round().to_int() else panic("it's under 1000")
    "{digits * 10.pow(i / 96) * first_ohms / 100} {tolerance} x10"
  })
}

test "200 measured resistors don't freeze the page" {
  set_time_limit(120s)
  (tolerance, safe_max, of_three, figures) =
    each(("0.1%", "3.3", "±0.78%", "±0.75% 4 16.8 µA"), ("1%", "3.6", "±1.4%", "±0.85% 4 17.1 µA"))
  list = List.filled_by(200, i => "{99_000 + 10 * i} {tolerance} x1")
  tab = after_edits(list, [("Safe maximum", safe_max)])
  expect tab.texts(css(".limits button"))[..2] == ["2 parts none", "Up to 3 {of_three}"]
  expect rows(tab).map(row => row.ends_with(figures)) == List.filled(8, true)
}

test "standard kilohms and tighter megohms don't freeze the page" {
  set_time_limit(60s)
  tab = after_edits(e96(1000, 96, "1%") + e96(1_000_000, 96, "0.5%"), [
    ("Full scale", "1.1"), ("Resistance", "10k"), ("Highest resistance", "10k"),
    ("Drain limit", "1000"),
  ])

  expect tab.texts(css(".limits b")) == ["±1.5%", "±1.5%", "±1.5%"]
  expect tab.texts(css("tbody tr:is(:first-child, :last-child)"))
    == ["1 9.76 kΩ 1% 3.32 kΩ 1% ±1.5% 2 346 µA", "8 9.53 kΩ 1% 3.01 kΩ 1% ±1.5% 2 358 µA"]
}

test "standard values at 5% and 2% don't freeze the page" {
  set_time_limit(60s)
  tab = after_edits(e96(10_000, 96, "5%") + e96(100_000, 104, "2%"), [
    ("Full", "3.65"), ("Safe maximum", "3.6"), ("Resistance", "10k"), ("Highest resistance", "10k"),
    ("Reference error", "2"), ("Drain limit", "1000"),
  ])

  expect tab.texts(css(".limits button"))[0] == "2 parts ±4.5%"
  expect tab.texts(css("tbody tr:is(:first-child, :last-child)")) == [
    "1 10.2 kΩ 5% ∥ 10.2 kΩ 5% 137 kΩ 2% ±4.0% 3 258 µA",
    "8 10 kΩ 5% ∥ 10 kΩ 5% 124 kΩ 2% ±4.0% 3 261 µA",
  ]
}
