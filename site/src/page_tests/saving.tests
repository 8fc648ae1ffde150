// What the browser keeps between visits and tabs, and what the page does when that can't be read.
import random
import test_tabs { BrowserTab, css, open_tab, role }
import ./example { labels }
import ./helpers { add_list, rows, starred_rows, suggested, with_only }

with test_tabs

test "the circuit is still there after a reload, even half typed" {
  tab = open_tab("/")
  tab.type("Resistance", "470k")
  tab.type("Safe maximum", "")
  tab.type("Resistor rating", "1/8 W")
  tab.reload()
  expect tab.value("Resistance") == "470k" and tab.value("Safe maximum") == ""
  expect tab.value("Resistor rating") == "eighth"
}

test "two tabs share one drawer, and an emptied one stays empty" {
  (first, second) = (open_tab("/"), open_tab("/"))
  first.click("One more 330 kΩ 1%")
  second.click("One more 330 kΩ 1%")
  expect first.value("Count of 330 kΩ 1%") == "3"
  second.click("Empty the drawer")
  first.reload()
  expect first.count(css(".bin")) == 0
}

test "a circuit saved without a voltage rating has it blank, and shows what that means" {
  tab = open_tab("/")
  expect tab.value("Voltage rating") == ""
    and tab.attribute("Voltage rating", "placeholder") == "200"
  tab.store(:local, "circuit", `{"typed":[["full","4.1"]],"rating":"eighth"}`)
  tab.reload()
  expect tab.value("Full") == "4.1" and tab.value("Voltage rating") == ""
  expect tab.attribute("Voltage rating", "placeholder") == "150"
  tab.type("Voltage rating", "75")
  tab.reload()
  expect tab.value("Voltage rating") == "75"
}

test "a circuit saved without leakage, a reference error or a known load has them blank" {
  tab = open_tab("/")
  tab.store(:local, "circuit", `{"typed":[["voltage_rating","75"]],"rating":"eighth"}`)
  tab.reload()
  expect ["Voltage rating", "Leakage", "Reference error", "Highest resistance"].map(
    it => tab.value(it)
  ) == ["75", "", "", ""]
  expect suggested(tab)[2] == "±0.89%"
}

test "the page goes on working when nothing can be saved, or what's saved is damaged" {
  tab = open_tab("/")
  tab.store(:local, "drawer", `{"counts": 7}`)
  tab.reload()
  expect tab.texts(css(".total")) == ["94 resistors"]
  tab.set_storage_full(true)
  tab.click("12 V lead")
  expect tab.texts(css(".result h2")) == ["470 kΩ + 330 kΩ over 47 kΩ"]
}

fn example_alert(saved: Str) -> Text {
  "Your saved {saved} couldn't be read, so this is the example. Check it before you build."
}

fn kept_alert(saved: Str) -> Text {
  "Your saved {saved} couldn't be read, so this is what this tab had. Check it before you build."
}

test "the example doesn't pass for a drawer or a circuit that couldn't be read" {
  saved = each("drawer", "circuit")
  tab = open_tab("/")
  expect tab.count(role(:alert)) == 0
  tab.store(:local, saved, each("7", `{"counts": 7, "typed": 7}`, `{"counts": [`))
  tab.reload()
  expect tab.texts(role(:alert)) == [example_alert(saved)]
}

test "her own drawer isn't called the example when the saved one is damaged" {
  tab = with_only("150k 1% x2, 1k 1% x1")
  tab.store(:local, "drawer", "7")
  expect tab.texts(css(".total")) == ["3 resistors"]
  expect labels(tab) == (false, "Best from your drawer")
  expect tab.texts(role(:alert)) == [kept_alert("drawer")]
  if each(true, false) {
    add_list(tab, "10k x1")
    expect tab.count(role(:alert)) == 0
    tab.reload()
    expect tab.texts(css(".total")) == ["4 resistors"] and tab.count(role(:alert)) == 0
  } else {
    tab.reload()
    expect tab.texts(css(".total")) == ["94 resistors"]
    expect tab.texts(role(:alert)) == [example_alert("drawer")]
  }
}

test "her own circuit isn't called the example when the saved one is damaged" {
  tab = open_tab("/")
  tab.type("Drain limit", "100")
  tab.store(:local, "circuit", "7")
  expect tab.value("Drain limit") == "100"
  expect tab.texts(css(".result h2")) == ["10 kΩ over 150 kΩ ∥ 47 kΩ"]
  expect tab.texts(role(:alert)) == [kept_alert("circuit")]
  tab.type("Capacity", "2500")
  expect tab.count(role(:alert)) == 0
  tab.reload()
  expect tab.value("Drain limit") == "100"
}

type Happening = edit_here | edit_elsewhere | edit_unsaved | reload

// Whatever came before the damage or after it, the alert has to agree with what's in the field.
test "an alert says that this is the example just when nothing of hers is showing" {
  set_time_limit(120s)
  (saved, field, example) =
    each(("drawer", "Count of 10 kΩ 1%", "25"), ("circuit", "Capacity", "1200"))
  var rng = random.new(each(1..=3)), alerts_seen = 0
  (tab, other) = (open_tab("/"), open_tab("/"))
  for count in 1..=8 {
    if rng.below(3) > 0 {
      tab.store(:local, saved, ["7", `{"counts": [`][rng.below(2)])
    }

    for is_after in [false, true] {
      if is_after {
        undergo(Happening.all[rng.below(4)], tab, other, field, "{count}")
      }

      for alert in tab.texts(css(".problem[role=alert]")) {
        alerts_seen += 1
        expect alert
          == if tab.value(field) == example { example_alert(saved) } else { kept_alert(saved) }
      }
    }
  }

  expect alerts_seen >= 3
}

fn undergo(happening: Happening, tab: BrowserTab, other: BrowserTab, field: Str, text: Str) {
  if happening == :reload { return tab.reload() }
  tab.set_storage_full(happening == :edit_unsaved)
  editor = if happening == :edit_elsewhere { other } else { tab }
  editor.type(field, text)
  editor.press_in(field, "enter")
  tab.set_storage_full(false)
}

test "a saved star that can't be read is no star, and one that can't be saved still shows" {
  tab = open_tab("/")
  tab.store(:local, "star", each("7", `{"divider": 7}`, `{"divider": {`))
  tab.reload()
  expect rows(tab).size == 8 and starred_rows(tab).is_empty()
  tab.set_storage_full(true)
  tab.click("Star")
  expect starred_rows(tab) == rows(tab)[..1]
}
