// Which divider is on show.
import test_tabs { css, open_tab }
import ./page_tests/helpers {
  add_list, first_best, first_heading, on_show, rows, starred_rows, with_best_starred,
  with_extra_row,
}

with test_tabs

test "a chosen suggestion is on show until it's no longer suggested" {
  tab = open_tab("/")
  tab.click("Show suggestion 2")
  expect tab.texts(css(".result h2")) == ["47 kΩ + 1 kΩ over 150 kΩ + 22 kΩ"]
  tab.type("Capacity", "500")
  expect tab.texts(css(".origin")) == ["Suggestion 2 from the example drawer"]

  // It peaks at 3.298 V.
  tab.type("Safe maximum", "3.29")
  expect tab.texts(css(".origin")) == ["Best from the example drawer"]
  expect tab.texts(css(".result h2")) == ["100 kΩ ∥ 100 kΩ over 150 kΩ + 22 kΩ"]
}

test "an ordinary suggestion that was pressed comes back on show when it's ranked again" {
  tab = open_tab("/")
  tab.click("Show suggestion 2")
  tab.type("Drain limit", "100")
  expect on_show(tab) == ["Best from the example drawer", "10 kΩ over 150 kΩ ∥ 47 kΩ"]
  tab.type("Drain limit", "20")
  expect on_show(tab)
    == ["Suggestion 2 from the example drawer", "47 kΩ + 1 kΩ over 150 kΩ + 22 kΩ"]
}

test "the extra row brings its divider up, and unstarring it goes back to the best" {
  tab = with_best_starred()
  add_list(tab, "56k 0.1% x2, 180k 0.1% x2")
  tab.reload()
  best: List<Text> = ["Best from the example drawer", "470 kΩ ∥ 56 kΩ over 180 kΩ"]
  expect on_show(tab) == best and rows(tab)[0].contains("±0.51%")
  expect rows(tab)[8..] == ["{first_best} ±0.89% 4 19.4 µA"]
  tab.click("Show starred suggestion")
  expect on_show(tab) == ["Starred suggestion from the example drawer", first_heading]
  expect tab.texts(css("code")) == ["battery_mV = reading * 1.03987"]
  expect tab.texts(css("tbody tr:has([aria-pressed=true])")) == rows(tab)[8..]
  tab.click("Unstar")
  expect rows(tab).size == 8 and on_show(tab) == best
}

test "the extra row's divider stays on show as it gains a rank and loses it, until a reload" {
  tab = with_extra_row()
  tab.click("Show starred suggestion")
  tab.type("Drain limit", "20")
  expect on_show(tab) == ["Best from the example drawer", first_heading] and rows(tab).size == 8
  tab.type("Drain limit", "100")
  expect on_show(tab) == ["Starred suggestion from the example drawer", first_heading]
  tab.reload()
  expect on_show(tab) == ["Best from the example drawer", "10 kΩ over 150 kΩ ∥ 47 kΩ"]
}

test "a star stays on show as the drawer is emptied, and can be taken off there" {
  tab = with_extra_row()
  tab.click("Show starred suggestion")
  tab.click("Empty the drawer")
  expect on_show(tab) == ["Starred divider", first_heading] and rows(tab).is_empty()
  expect tab.texts(css(".verdict strong, code")) == ["Refused", "battery_mV = reading * 1.03987"]
  expect tab.is_visible("It takes two resistors") and tab.is_visible("See why")
  tab.click("Unstar")
  expect on_show(tab).is_empty() and not tab.is_visible("See why")
}

test "unstarring a ranked divider or her own leaves it on show" {
  tab = open_tab("/")
  tab.click("Show suggestion 3")
  if each(false, true) { tab.click("Try your own") }
  before = on_show(tab)
  tab.click("Star")
  expect starred_rows(tab) == rows(tab)[2..3] and tab.is_visible("Show suggestion 3, starred")
  tab.click("Unstar")
  expect on_show(tab) == before and starred_rows(tab).is_empty()
}

test "once the extra row is unstarred, the page follows the best, even if that row gets a rank" {
  tab = open_tab("/")
  tab.click("Show suggestion 3")
  tab.click("Star")
  tab.type("Drain limit", "100")
  expect on_show(tab)[0] == "Starred suggestion from the example drawer"
  tab.click("Unstar")
  tab.type("Drain limit", "20")
  expect on_show(tab) == ["Best from the example drawer", first_heading]
}

test "a star that's moved in another tab takes its row away, and the best is on show again" {
  (tab, other) = (with_extra_row(), open_tab("/"))
  tab.click("Show starred suggestion")
  other.click("Show suggestion 2")
  other.click("Star")
  expect rows(tab).size == 8 and starred_rows(tab) == rows(tab)[1..2]
  expect on_show(tab)[0] == "Best from the example drawer"
}

test "a divider that lost its star in another tab doesn't come back on show" {
  (tab, other) = (with_extra_row(), open_tab("/"))
  tab.click("Show starred suggestion")
  if each(true, false) {
    other.click("Show starred suggestion")
    other.click("Unstar")
  } else {
    other.click("Star")
  }

  add_list(tab, "56k x1")
  tab.type("Drain limit", "20")
  expect on_show(tab) == ["Best from the example drawer", "330 kΩ ∥ 56 kΩ over 150 kΩ + 22 kΩ"]
  expect tab.texts(css("code")) == ["battery_mV = reading * 1.02992"]
}

test "a divider that lost its star in another tab stays off show when it's starred again" {
  tab = with_extra_row()
  tab.click("Show starred suggestion")
  other = open_tab("/")
  for button in ["Show starred suggestion", "Try your own", "Unstar", "Star"] {
    other.click(button)
  }

  expect rows(tab)[8..] == ["{first_best} ±0.89% 4 19.4 µA"] and starred_rows(tab) == rows(tab)[8..]
  expect on_show(tab) == ["Best from the example drawer", "10 kΩ over 150 kΩ ∥ 47 kΩ"]
}

type StarChange = taken_off | moved | overwritten

// Row 2 is pressed and row 2 or 3 is starred, and at 100 µA neither has a rank.
test "whatever changes the star, a choice is forgotten just if it loses the star with no rank" {
  (starred, has_rank) = each((2, false), (2, true), (3, false))
  (tab, other) = (open_tab("/"), open_tab("/"))
  tab.click("Show suggestion 2")
  pressed = on_show(tab)
  other.click("Show suggestion {starred}")
  other.click("Star")
  if not has_rank { tab.type("Drain limit", "100") }
  match each(StarChange.all) {
    :taken_off => (if starred == 2 and each(false, true) { tab } else { other }).click("Unstar")
    :moved => {
      other.click("Show suggestion 4")
      other.click("Star")
    }
    :overwritten => tab.store(:local, "star", "\{}")
  }

  tab.type("Drain limit", "20")
  if starred == 2 and not has_rank {
    expect on_show(tab) == ["Best from the example drawer", first_heading]
  } else {
    expect on_show(tab) == pressed
  }
}
