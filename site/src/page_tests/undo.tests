// Undoing additions and removals. Several Undos can be on offer at once, and be pressed in any
// order.
import test_tabs { BrowserTab, css, open_tab, wait }
import ./helpers { add_list, after_unheard_recount, press_button_of, with_only }

with test_tabs

fn undo_the_addition(tab: BrowserTab) {
  tab.click(css(".toast[data-kind=success] button", text: "Undo"))
}

fn undo_the_removal(tab: BrowserTab) {
  tab.click(css(".toast[data-kind=info] button", text: "Undo"))
}

// The emptied example has 12 kinds, which is one too many to go back. The circuit is left
// unfinished, so that nothing is searched.
fn with_no_room_to_undo() -> BrowserTab {
  with_only(List.filled_by(189, i => "{i + 1}").join(", "), fields: [("Full", "")])
}

test "a removal can be undone" {
  tab = open_tab("/")
  tab.click("Remove 22 kΩ 1%")
  expect tab.count(css(".bin")) == 11
  tab.click("Undo")
  expect tab.value("Count of 22 kΩ 1%") == "6"
  tab.click("Empty the drawer")
  expect tab.is_visible("Nothing in here yet.")
  tab.click("Undo")
  expect tab.texts(css(".total")) == ["94 resistors"]
}

test "a kit that was added by mistake can be taken back" {
  tab = open_tab("/")
  tab.click("Add an E6 kit")
  expect tab.value("Count of 10 kΩ 1%") == "35"
  tab.click("One more 10 kΩ 1%")
  tab.click("Undo")
  expect tab.value("Count of 10 kΩ 1%") == "26" and tab.count(css(".bin")) == 12
}

test "an Undo puts back what was really removed, and not what was on show" {
  tab = after_unheard_recount("3")
  tab.click("Remove 10 kΩ 1%")
  tab.click("Undo")
  expect tab.value("Count of 10 kΩ 1%") == "3"
}

test "undoing a removal doesn't double a resistor that was typed in again" {
  tab = open_tab("/")
  tab.click("Remove 22 kΩ 1%")
  add_list(tab, "22k x5")
  undo_the_removal(tab)
  expect tab.value("Count of 22 kΩ 1%") == "5"
}

test "a removal's Undo says what it didn't put back, and offers to try again" {
  tab = open_tab("/")
  tab.click("Remove 22 kΩ 1%")
  add_list(tab, "22k x5")
  undo_the_removal(tab)
  expect tab.is_visible("Didn't put back 6 × 22 kΩ 1%, which the drawer has again.")
  expect tab.is_visible("Try again") and tab.texts(css(".total")) == ["93 resistors"]
}

test "undoing a removal doesn't bring back an addition that has been undone" {
  tab = open_tab("/")
  add_list(tab, "330k x5, 680 x2")
  tab.click("Empty the drawer")
  undo_the_addition(tab)
  undo_the_removal(tab)
  expect tab.value("Count of 330 kΩ 1%") == "1" and tab.count(css(".bin")) == 12
}

test "undoing an addition takes nothing from what was removed before it" {
  tab = open_tab("/")
  tab.click("Remove 22 kΩ 1%")
  add_list(tab, "22k x5")
  undo_the_addition(tab)
  undo_the_removal(tab)
  expect tab.value("Count of 22 kΩ 1%") == "6"
}

test "undoing a mistaken addition leaves the one that replaced it" {
  tab = open_tab("/")
  add_list(tab, "680 x50")
  tab.click("Remove 680 Ω 1%")
  add_list(tab, "680 x5")
  press_button_of(tab, 3)
  expect tab.texts(css(".total")) == ["99 resistors"]
}

test "counts that a kit keeps from being put back aren't lost" {
  tab = open_tab("/")
  tab.click("Empty the drawer")
  tab.click("Add an E6 kit")
  press_button_of(tab, 2)
  expect tab.value("Count of 10 kΩ 1%") == "10"
  tab.click("Undo")
  expect tab.is_visible("Try again")
  tab.click("Try again")
  expect tab.value("Count of 10 kΩ 1%") == "25" and tab.texts(css(".total")) == ["94 resistors"]
}

test "an Undo that has no room says so, and puts nothing back" {
  tab = with_no_room_to_undo()
  undo_the_removal(tab)
  expect tab.is_visible("The drawer has no room to put that back.")
  expect tab.count(css(".bin")) == 189
}

test "a drawer that there's no room to put back isn't lost" {
  tab = with_no_room_to_undo()
  press_button_of(tab, 2)
  tab.click("Undo")
  wait(10m)
  expect tab.is_visible("Try again")
  tab.click("Try again")
  expect tab.texts(css(".total")) == ["94 resistors"]
}
