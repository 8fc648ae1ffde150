// The star and its row. bench.tests has what it does to the divider on show.
import random
import test_tabs { BrowserTab, css, open_tab }
import ./helpers {
  add_list, fill_in, first_best, first_heading, on_show, rows, starred_rows, with_best_starred,
  with_extra_row, with_only,
}

with test_tabs

test "a ranked divider's row gets the star, after a reload and in every tab" {
  tab = open_tab("/")
  before = rows(tab)
  expect starred_rows(tab).is_empty()
  tab.click("Star")
  expect rows(tab) == before and starred_rows(tab) == ["1 {first_best} ±0.89% 4 19.4 µA"]
  tab.reload()
  other = open_tab("/")
  for open in [tab, other] {
    expect rows(open) == before and starred_rows(open) == before[..1]
  }

  other.click("Unstar")
  for open in [tab, other] {
    expect starred_rows(open).is_empty() and open.is_visible("Star")
  }
}

test "a star with no rank is one more row, which follows the circuit and sorts like the rest" {
  tab = with_extra_row()
  expect rows(tab)[0].starts_with("1 10 kΩ 1% 150 kΩ 1% ∥ 47 kΩ 1% ±0.57%")
  expect on_show(tab) == ["Best from the example drawer", "10 kΩ over 150 kΩ ∥ 47 kΩ"]
  expect rows(tab)[8..] == ["{first_best} ±0.89% 4 19.4 µA"] and starred_rows(tab) == rows(tab)[8..]
  tab.type("Resistance", "1M")
  expect rows(tab)[0].contains("±1.3%") and rows(tab)[8..] == ["{first_best} ±4.3% 4 21.5 µA"]
  tab.click("Drain")
  expect rows(tab)[0] == "{first_best} ±4.3% 4 21.5 µA"
}

test "a star is listed with more parts than are allowed, and a new one replaces it" {
  tab = with_best_starred()
  tab.click("2 parts ±1.3%")
  expect rows(tab)[0] == "1 100 kΩ 1% 330 kΩ 1% ±1.3% 2 10.1 µA"
  expect tab.texts(css(".limits button")) == ["2 parts ±1.3%", "Up to 3 ±1.2%", "Up to 4 ±0.89%"]
  expect rows(tab)[8..] == ["{first_best} ±0.89% 4 19.4 µA"]
  tab.click("Star")
  expect rows(tab).size == 8 and starred_rows(tab) == rows(tab)[..1]
  tab.click("Up to 4 ±0.89%")
  expect rows(tab)[0] == "1 {first_best} ±0.89% 4 19.4 µA"
  expect rows(tab)[8..] == ["100 kΩ 1% 330 kΩ 1% ±1.3% 2 10.1 µA"]
  expect starred_rows(tab) == rows(tab)[8..]
}

test "her own divider with a pair swapped stars the same row, and editing it leaves the star" {
  tab = open_tab("/")
  tab.click("Try your own")
  tab.type("Bottom resistor", "22 kΩ 1%")
  tab.type("Bottom second resistor", "150 kΩ 1%")
  tab.click("Star")
  expect on_show(tab)
    == ["Your own divider from the example drawer", "100 kΩ ∥ 100 kΩ over 22 kΩ + 150 kΩ"]
  expect rows(tab).size == 8 and starred_rows(tab) == rows(tab)[..1] and tab.is_visible("Unstar")
  tab.type("Top resistor", "330 kΩ 1%")
  expect tab.is_visible("Star") and not tab.is_visible("Unstar")
  expect rows(tab).size == 8 and starred_rows(tab) == ["1 {first_best} ±0.89% 4 19.4 µA"]
}

test "a star is listed though it has a spare part" {
  tab = with_only("150k 1% x2, 1k 1% x1")
  before = rows(tab)
  expect tab.texts(css("tbody td:nth-child(4)")) == ["±1.9%", "±14%"]
  tab.click("Try your own")
  tab.type("Top wiring", "in series with")
  tab.type("Top second resistor", "1 kΩ 1%")
  tab.click("Star")
  expect rows(tab) == before + ["150 kΩ 1% + 1 kΩ 1% 150 kΩ 1% ±1.9% 3 14.2 µA"]
  tab.click("Show starred suggestion")
  expect on_show(tab) == ["Starred suggestion", "150 kΩ + 1 kΩ over 150 kΩ"]
  expect tab.count(css(".editor")) == 0
}

test "the extra row is last by rank either way, and takes its place by error and by parts" {
  tab = with_best_starred()
  tab.click("2 parts ±1.3%")
  extra = starred_rows(tab)[0]
  for (header, place) in [("Rank", 8), ("Error", 0), ("Error", 8), ("Parts", 8), ("Parts", 0)] {
    tab.click(header)
    expect rows(tab).find(extra) == place
  }
}

test "a star is listed under the advice when nothing has a rank" {
  tab = open_tab("/")
  tab.click("2 parts ±1.3%")
  tab.type("Drain limit", "2")
  notice = tab.texts(css(".notice"))
  tab.click("Allow 3 parts")
  tab.click("Star")
  starred = on_show(tab)[1]
  tab.type("Drain limit", "20")
  tab.click("2 parts ±1.3%")
  tab.type("Drain limit", "2")
  expect tab.texts(css(".notice")) == notice and on_show(tab).is_empty()
  expect rows(tab).size == 1 and starred_rows(tab) == rows(tab)
  tab.click("Show starred suggestion")
  expect on_show(tab)[1] == starred and tab.texts(css(".notice")) == notice
}

test "Unstar leaves a star that another tab has just moved" {
  tab = open_tab("/")
  tab.click("Show suggestion 2")
  tab.click("Star")
  on_second = tab.stored(:local, "star")
  tab.click("Show suggestion 1")
  tab.click("Star")
  tab.store(:local, "star", on_second else "", is_heard: false)
  tab.click("Unstar")
  expect starred_rows(tab) == rows(tab)[1..2]
}

test "a star that fails any check isn't suggested, and is back when it passes" {
  (edits, reason) = each(
    ([("Safe maximum", "3.26"), ("Full scale", "3.3")], "over its safe maximum"),
    ([("Full scale", "3.26"), ("Drain limit", "100")], "could reach the ADC's full scale"),
    ([("Voltage rating", "2.8"), ("Drain limit", "100")], "over its voltage rating"),
    ([("Drain limit", "19"), ("Capacity", "500")], "over your limit"),
    ([("Count of 100 kΩ 1%", "1"), ("Capacity", "500")], "It needs 2 of 100 kΩ 1%"),
  )

  tab = with_extra_row()
  before = edits.map(((field, _)) => tab.value(field))
  fill_in(tab, edits)
  tab.reload()
  expect rows(tab).size == 8 and not rows(tab).any(row => row.contains(first_best))
  expect tab.texts(css(".refused-star p")) == [
    "Your starred divider, 100 kΩ 1% ∥ 100 kΩ 1% over 150 kΩ 1% + 22 kΩ 1%, is refused, so it isn't suggested. It'll be listed as soon as it passes.",
  ]

  tab.click("See why")
  expect on_show(tab) == ["Starred divider from the example drawer", first_heading]
  expect tab.count(css(".verdict.refused li")) == 1 and tab.has_text(css(".verdict"), reason)
  for i, (field, _) in edits { tab.type(field, before[i]) }
  expect starred_rows(tab) == ["{first_best} ±0.89% 4 19.4 µA"] and not tab.is_visible("See why")
  expect on_show(tab) == ["Starred suggestion from the example drawer", first_heading]
}

test "a divider of her own that overheats can be starred, but isn't suggested" {
  tab = open_tab("/")
  add_list(tab, "10 x2")
  tab.type("Drain limit", "1000000")
  tab.click("Try your own")
  for half in ["Top", "Bottom"] {
    tab.type("{half} wiring", "alone")
    tab.type("{half} resistor", "10 Ω 1%")
  }

  tab.click("Star")
  expect tab.texts(css(".verdict li"))
    == ["A resistor would use more than half of its 1/4 W rating."]
  expect starred_rows(tab).is_empty() and tab.is_visible("See why") and tab.is_visible("Unstar")
}

test "an unfinished circuit shows no figures for the star, and doesn't lose it" {
  tab = with_extra_row()
  tab.click("Show starred suggestion")
  tab.type("Full", "")
  expect rows(tab).is_empty() and on_show(tab).is_empty() and not tab.is_visible("See why")
  tab.type("Full", "4.2")
  expect on_show(tab) == ["Starred suggestion from the example drawer", first_heading]
}

// What a star mustn't change.
fn answers(tab: BrowserTab) -> List<Text> {
  tab.texts(
    css("tbody tr:not(:has([aria-label='Show starred suggestion'])), .limits, .notice, .bins")
  )
    + tab.texts(css(".total"))
    + on_show(tab)
}

test "through any run of edits, a star is there just once, and changes no other answer" {
  set_time_limit(120s)
  var rng = random.new(each(1..=6))
  (tab, plain) = (open_tab("/"), open_tab("/", browser: "plain"))
  tab.click("Show suggestion {rng.below(8) + 1}")
  tab.click("Star")
  halves = tab.texts(css("tbody tr:has(.star) td:is(:nth-child(2), :nth-child(3))")).join(" ")
  tab.reload()
  edits = [
    ("Drain limit", "1"), ("Drain limit", "20"), ("Drain limit", "100"), ("Full", "3.9"),
    ("Full", "4.2"), ("Full", "4.3"), ("Resistance", "1M"), ("Resistance", "10M"),
    ("Count of 47 kΩ 1%", "0"), ("Count of 47 kΩ 1%", "3"),
  ]

  for _ in 0..8 {
    (field, text) = edits[rng.below(edits.size)]
    for open in [tab, plain] {
      open.type(field, text)
      open.press_in(field, "enter")
    }

    expect answers(tab) == answers(plain)
    expect starred_rows(tab) == rows(tab).filter(row => row.contains("{halves} ±"))
    expect starred_rows(tab).size + tab.count(css(".refused-star")) == 1
  }
}
