// The example drawer says that it's one, until she keeps it or empties it.
import random
import test_tabs { BrowserTab, css, open_tab }
import ./helpers { add_list, press_button_of, with_only }

with test_tabs

const example_notice = "These resistors started as an example, so you may not have them."

// Whether the drawer says that it's the example, and the result's heading.
pub fn labels(tab: BrowserTab) -> (Bool, Text) {
  (tab.is_visible(example_notice), tab.texts(css(".origin")).join(""))
}

test "the example says that it's one until it's kept or emptied" {
  tab = open_tab("/")
  add_list(tab, "680k x2")
  tab.reload()
  expect tab.texts(css(".total")) == ["96 resistors"]
  expect labels(tab) == (true, "Best from the example drawer")
  tab.click("Empty the drawer")
  expect labels(tab) == (false, "")
  tab.click("Undo")
  expect labels(tab) == (true, "Best from the example drawer")
  tab.click("Keep these")
  tab.reload()
  expect tab.texts(css(".total")) == ["96 resistors"]
  expect labels(tab) == (false, "Best from your drawer") and not tab.is_visible("Keep these")
}

test "each heading says that it's from the example, until that's kept in any tab" {
  (tab, other) = (open_tab("/"), open_tab("/"))
  tab.click("Show suggestion 2")
  other.click("Try your own")
  expect labels(tab) == (true, "Suggestion 2 from the example drawer")
  expect labels(other) == (true, "Your own divider from the example drawer")
  tab.click("Keep these")
  expect labels(tab) == (false, "Suggestion 2") and labels(other) == (false, "Your own divider")
}

test "a drawer that was saved before examples were marked is hers" {
  tab = open_tab("/")
  tab.store(:local, "drawer", `{"counts":[[{"milliohms":220000000,"tolerance":"one_percent"},2]]}`)
  tab.reload()
  tab.click("One more 220 kΩ 1%")
  expect labels(tab) == (false, "Best from your drawer")
  tab.click("Empty the drawer")
  tab.click("Undo")
  expect labels(tab) == (false, "Best from your drawer")
}

test "an example that stands in for an unreadable drawer is marked like any other" {
  tab = open_tab("/")
  tab.click("Keep these")
  tab.store(:local, "drawer", `{"counts": 7}`)
  tab.reload()
  expect labels(tab) == (true, "Best from the example drawer")
  add_list(tab, "680k x2")
  tab.reload()
  expect labels(tab) == (true, "Best from the example drawer")
}

test "a compartment of the example's that's put back after an emptying is marked" {
  tab = open_tab("/")
  tab.click("Remove 220 kΩ 5%")
  tab.click("Empty the drawer")
  press_button_of(tab, 2)
  expect labels(tab) == (true, "Best from the example drawer")

  // Keeping that one doesn't keep those that are still out.
  tab.click("Keep these")
  tab.click("Undo")
  expect labels(tab) == (true, "Best from the example drawer")
}

test "once the example is kept, in any tab, an earlier removal's Undo doesn't mark it again" {
  (tab, other) = (open_tab("/"), open_tab("/"))
  tab.click("Remove 220 kΩ 5%")
  other.click("Keep these")
  tab.click("Undo")
  expect labels(tab) == (false, "Best from your drawer")
}

test "what she adds to the emptied example is hers, even after it's removed and put back" {
  tab = with_only("680k x2")
  tab.click(each("Empty the drawer", "Remove 680 kΩ 1%"))
  press_button_of(tab, 1)
  expect labels(tab) == (false, "Best from your drawer")
}

test "what another tab puts back during an emptying is still the example" {
  tab = open_tab("/")
  tab.click("One more 220 kΩ 5%")
  whole = tab.stored(:local, "drawer")
  tab.click("Remove 220 kΩ 5%")
  tab.store(:local, "drawer", whole else "", is_heard: false)
  tab.click("Empty the drawer")
  expect labels(tab) == (true, "Best from the example drawer")
}

type Step = add_own | recount | remove | empty | keep | reload | undo_newest | undo_oldest

// Returns false if the page has no button for the step.
fn take_step(tab: BrowserTab, step: Step) -> Bool {
  (has_bins, notices) = (tab.count(css(".bin")) > 0, tab.count(css(".toast")))
  match step {
    :add_own => add_list(tab, "680k x2")
    :recount if has_bins => tab.click(css(".bin:first-child .count button:last-child"))
    :remove if has_bins => tab.click(css(".bin:first-child .remove"))
    :empty if has_bins => tab.click("Empty the drawer")
    :keep if tab.is_visible("Keep these") => tab.click("Keep these")
    :reload => tab.reload()
    :undo_newest if notices > 0 => press_button_of(tab, 1)
    :undo_oldest if notices > 0 => press_button_of(tab, notices)
    else => return false
  }

  true
}

// Her own resistors are all 680 kΩ, so any other came from the example. A run takes a second, so
// there are few of them here, and undos.tests draws many more.
test "no run of changes passes the example off as hers, or marks her own drawer" {
  set_time_limit(120s)
  var rng = random.new(each(1..=12))
  tab = open_tab("/")
  var taken = List<Step>(), was_marked = true
  for _ in 0..10 {
    step = Step.all[rng.below(Step.all.size)]
    if not take_step(tab, step) { continue }
    taken.push(step)
    (is_marked, heading) = labels(tab)
    expect heading == "" or heading.contains("example") == is_marked
    if not taken.has(:keep) and tab.texts(css(".bin .name")).any(it => it != "680 kΩ 1%") {
      expect is_marked and not tab.screen().lower_ascii().contains("your drawer")
    }

    match step {
      :keep | :empty => expect not is_marked
      :undo_newest | :undo_oldest if taken.has(:empty) => expect is_marked or not was_marked
      else => expect is_marked == was_marked
    }

    was_marked = is_marked
  }
}
