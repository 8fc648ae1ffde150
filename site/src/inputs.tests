// Several Undos can be on offer at once, and be pressed in any order.
import test_tabs { BrowserTab, css, open_tab, wait }

with test_tabs

fn add_list(tab: BrowserTab, list: Str) {
  tab.type("Values to add", list)
  tab.click("Add")
}

// The newest notice is the first.
fn press_button_of(tab: BrowserTab, notice: Int) {
  tab.click(css(".toast:nth-of-type({notice}) button:first-of-type"))
}

test "undoing a mistaken addition leaves the one that replaced it" {
  tab = open_tab("/")
  add_list(tab, "680 x50")
  tab.click("Remove 680 Ω 1%")
  add_list(tab, "680 x5")
  press_button_of(tab, 3)
  expect tab.texts(css(".total")) == ["99 resistors"]
}

test "counts that a kit keeps from being put back aren't lost" {
  tab = open_tab("/")
  tab.click("Empty the drawer")
  tab.click("Add an E6 kit")
  press_button_of(tab, 2)
  expect tab.value("Count of 10 kΩ 1%") == "10"
  tab.click("Undo")
  expect tab.is_visible("Try again")
  tab.click("Try again")
  expect tab.value("Count of 10 kΩ 1%") == "25" and tab.texts(css(".total")) == ["94 resistors"]
}

test "a drawer that there's no room to put back isn't lost" {
  tab = open_tab("/")
  tab.type("Full", "")
  tab.click("Empty the drawer")
  add_list(tab, List.filled_by(189, i => "{i + 1}").join(", "))
  press_button_of(tab, 2)
  tab.click("Undo")
  wait(10m)
  expect tab.is_visible("Try again")
  tab.click("Try again")
  expect tab.texts(css(".total")) == ["94 resistors"]
}

// The example drawer has the first, and not the second.
table Value | label: Str {
  stocked   | "22 kΩ 1%"
  unstocked | "680 Ω 1%"
}

type Few = Int where 1 <= it <= 4
type Edit = add(Value, Few) | remove(Value) | empty

// There's nothing to search for while the circuit is unfinished, which keeps these tests quick.
fn open_drawer(browser: Str) -> BrowserTab {
  tab = open_tab("/", browser: browser)
  tab.type("Full", "")
  tab
}

fn make(tab: BrowserTab, change: Edit) {
  match change {
    :add(value, count) => add_list(tab, "{value.label} x{count}")
    :remove(value) => if tab.is_visible("Remove {value.label}") {
      tab.click("Remove {value.label}")
    }
    :empty => if tab.is_enabled("Empty the drawer") { tab.click("Empty the drawer") }
  }
}

fn stock(tab: BrowserTab) -> List<Text> {
  tab.texts(css(".bin .name")).map(name => "{tab.value("Count of {name}")} × {name}")
}

fn notices(tab: BrowserTab) -> Int { tab.count(css(".toast")) }

test "undoing an addition leaves the drawer as if it had never been made" (
  earlier: [Edit; 2],
  value: Value,
  later: [Edit; 4],
) {
  set_time_limit(120s)
  (undone, never_made) = (open_drawer("first"), open_drawer("second"))
  for change in earlier { make(undone, change) }
  make(undone, :add(value, 3))
  place = notices(undone)
  for change in later { make(undone, change) }
  press_button_of(undone, notices(undone) - place + 1)
  for change in earlier { make(never_made, change) }
  for change in later { make(never_made, change) }
  expect stock(undone) == stock(never_made)
}

// After each edit, she may press one of the buttons on offer.
test "undoing everything, in any order, gives back the drawer as it was" (
  steps: [(Edit, u8?); 6],
  order: [u8; 6],
) {
  set_time_limit(120s)
  tab = open_drawer("first")
  original = stock(tab)
  for (change, pressed) in steps {
    make(tab, change)
    if pressed is some(any_one) and notices(tab) > 0 {
      press_button_of(tab, Int(any_one) % notices(tab) + 1)
    }
  }

  for any_one in order {
    if notices(tab) > 0 { press_button_of(tab, Int(any_one) % notices(tab) + 1) }
  }

  // An Undo that has to wait for another goes back to the top, so this gives each a turn or two.
  for _ in 0..2 * notices(tab) {
    if notices(tab) > 0 { press_button_of(tab, notices(tab)) }
  }

  expect stock(tab) == original
}
