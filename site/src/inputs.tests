// The example drawer's mark, and the alerts for a saved copy that can't be read.
import random
import test_tabs { BrowserTab, css, open_tab, role }
import ./page_tests/helpers { add_list, press_button_of, with_only }

with test_tabs

const example_notice = "These resistors started as an example, so you may not have them."

// Whether the drawer says that it's the example, and the result's heading.
fn labels(tab: BrowserTab) -> (Bool, Text) {
  (tab.is_visible(example_notice), tab.texts(css(".origin")).join(""))
}

test "the example says that it's one until it's kept or emptied" {
  tab = open_tab("/")
  add_list(tab, "680k x2")
  tab.reload()
  expect tab.texts(css(".total")) == ["96 resistors"]
  expect labels(tab) == (true, "Best from the example drawer")
  tab.click("Empty the drawer")
  expect labels(tab) == (false, "")
  tab.click("Undo")
  expect labels(tab) == (true, "Best from the example drawer")
  tab.click("Keep these")
  tab.reload()
  expect tab.texts(css(".total")) == ["96 resistors"]
  expect labels(tab) == (false, "Best from your drawer") and not tab.is_visible("Keep these")
}

test "each heading says that it's from the example, until that's kept in any tab" {
  (tab, other) = (open_tab("/"), open_tab("/"))
  tab.click("Show suggestion 2")
  other.click("Try your own")
  expect labels(tab) == (true, "Suggestion 2 from the example drawer")
  expect labels(other) == (true, "Your own divider from the example drawer")
  tab.click("Keep these")
  expect labels(tab) == (false, "Suggestion 2") and labels(other) == (false, "Your own divider")
}

test "a drawer that was saved before examples were marked is hers" {
  tab = open_tab("/")
  tab.store(:local, "drawer", `{"counts":[[{"milliohms":220000000,"tolerance":"one_percent"},2]]}`)
  tab.reload()
  tab.click("One more 220 kΩ 1%")
  expect labels(tab) == (false, "Best from your drawer")
  tab.click("Empty the drawer")
  tab.click("Undo")
  expect labels(tab) == (false, "Best from your drawer")
}

test "an example that stands in for an unreadable drawer is marked like any other" {
  tab = open_tab("/")
  tab.click("Keep these")
  tab.store(:local, "drawer", `{"counts": 7}`)
  tab.reload()
  expect labels(tab) == (true, "Best from the example drawer")
  add_list(tab, "680k x2")
  tab.reload()
  expect labels(tab) == (true, "Best from the example drawer")
}

test "a compartment of the example's that's put back after an emptying is marked" {
  tab = open_tab("/")
  tab.click("Remove 220 kΩ 5%")
  tab.click("Empty the drawer")
  press_button_of(tab, 2)
  expect labels(tab) == (true, "Best from the example drawer")

  // Keeping that one doesn't keep those that are still out.
  tab.click("Keep these")
  tab.click("Undo")
  expect labels(tab) == (true, "Best from the example drawer")
}

test "once the example is kept, in any tab, an earlier removal's Undo doesn't mark it again" {
  (tab, other) = (open_tab("/"), open_tab("/"))
  tab.click("Remove 220 kΩ 5%")
  other.click("Keep these")
  tab.click("Undo")
  expect labels(tab) == (false, "Best from your drawer")
}

test "what she adds to the emptied example is hers, even after it's removed and put back" {
  tab = with_only("680k x2")
  tab.click(each("Empty the drawer", "Remove 680 kΩ 1%"))
  press_button_of(tab, 1)
  expect labels(tab) == (false, "Best from your drawer")
}

test "what another tab puts back during an emptying is still the example" {
  tab = open_tab("/")
  tab.click("One more 220 kΩ 5%")
  whole = tab.stored(:local, "drawer")
  tab.click("Remove 220 kΩ 5%")
  tab.store(:local, "drawer", whole else "", is_heard: false)
  tab.click("Empty the drawer")
  expect labels(tab) == (true, "Best from the example drawer")
}

type Step = add_own | recount | remove | empty | keep | reload | undo_newest | undo_oldest

// Returns false if the page has no button for the step.
fn take_step(tab: BrowserTab, step: Step) -> Bool {
  (has_bins, notices) = (tab.count(css(".bin")) > 0, tab.count(css(".toast")))
  match step {
    :add_own => add_list(tab, "680k x2")
    :recount if has_bins => tab.click(css(".bin:first-child .count button:last-child"))
    :remove if has_bins => tab.click(css(".bin:first-child .remove"))
    :empty if has_bins => tab.click("Empty the drawer")
    :keep if tab.is_visible("Keep these") => tab.click("Keep these")
    :reload => tab.reload()
    :undo_newest if notices > 0 => press_button_of(tab, 1)
    :undo_oldest if notices > 0 => press_button_of(tab, notices)
    else => return false
  }

  true
}

// Her own resistors are all 680 kΩ, so any other came from the example. A run takes a second, so
// there are few of them here, and undos.tests draws many more.
test "no run of changes passes the example off as hers, or marks her own drawer" {
  set_time_limit(120s)
  var rng = random.new(each(1..=12))
  tab = open_tab("/")
  var taken = List<Step>(), was_marked = true
  for _ in 0..10 {
    step = Step.all[rng.below(Step.all.size)]
    if not take_step(tab, step) { continue }
    taken.push(step)
    (is_marked, heading) = labels(tab)
    expect heading == "" or heading.contains("example") == is_marked
    if not taken.has(:keep) and tab.texts(css(".bin .name")).any(it => it != "680 kΩ 1%") {
      expect is_marked and not tab.screen().lower_ascii().contains("your drawer")
    }

    match step {
      :keep | :empty => expect not is_marked
      :undo_newest | :undo_oldest if taken.has(:empty) => expect is_marked or not was_marked
      else => expect is_marked == was_marked
    }

    was_marked = is_marked
  }
}

fn example_alert(saved: Str) -> Text {
  "Your saved {saved} couldn't be read, so this is the example. Check it before you build."
}

fn kept_alert(saved: Str) -> Text {
  "Your saved {saved} couldn't be read, so this is what this tab had. Check it before you build."
}

test "her own drawer isn't called the example when the saved one is damaged" {
  tab = with_only("150k 1% x2, 1k 1% x1")
  tab.store(:local, "drawer", "7")
  expect tab.texts(css(".total")) == ["3 resistors"]
  expect labels(tab) == (false, "Best from your drawer")
  expect tab.texts(role(:alert)) == [kept_alert("drawer")]
  if each(true, false) {
    add_list(tab, "10k x1")
    expect tab.count(role(:alert)) == 0
    tab.reload()
    expect tab.texts(css(".total")) == ["4 resistors"] and tab.count(role(:alert)) == 0
  } else {
    tab.reload()
    expect tab.texts(css(".total")) == ["94 resistors"]
    expect tab.texts(role(:alert)) == [example_alert("drawer")]
  }
}

test "her own circuit isn't called the example when the saved one is damaged" {
  tab = open_tab("/")
  tab.type("Drain limit", "100")
  tab.store(:local, "circuit", "7")
  expect tab.value("Drain limit") == "100"
  expect tab.texts(css(".result h2")) == ["10 kΩ over 150 kΩ ∥ 47 kΩ"]
  expect tab.texts(role(:alert)) == [kept_alert("circuit")]
  tab.type("Capacity", "2500")
  expect tab.count(role(:alert)) == 0
  tab.reload()
  expect tab.value("Drain limit") == "100"
}

type Happening = edit_here | edit_elsewhere | edit_unsaved | reload

// Whatever came before the damage or after it, the alert has to agree with what's in the field.
test "an alert says that this is the example just when nothing of hers is showing" {
  set_time_limit(120s)
  (saved, field, example) =
    each(("drawer", "Count of 10 kΩ 1%", "25"), ("circuit", "Capacity", "1200"))
  var rng = random.new(each(1..=3)), alerts_seen = 0
  (tab, other) = (open_tab("/"), open_tab("/"))
  for count in 1..=8 {
    if rng.below(3) > 0 {
      tab.store(:local, saved, ["7", `{"counts": [`][rng.below(2)])
    }

    for is_after in [false, true] {
      if is_after {
        undergo(Happening.all[rng.below(4)], tab, other, field, "{count}")
      }

      for alert in tab.texts(css(".problem[role=alert]")) {
        alerts_seen += 1
        expect alert
          == if tab.value(field) == example { example_alert(saved) } else { kept_alert(saved) }
      }
    }
  }

  expect alerts_seen >= 3
}

fn undergo(happening: Happening, tab: BrowserTab, other: BrowserTab, field: Str, text: Str) {
  if happening == :reload { return tab.reload() }
  tab.set_storage_full(happening == :edit_unsaved)
  editor = if happening == :edit_elsewhere { other } else { tab }
  editor.type(field, text)
  editor.press_in(field, "enter")
  tab.set_storage_full(false)
}
