// The page on a narrow screen.
import test_tabs { css, open_tab, wait }
import ./helpers { fill_in, with_best_starred }

with test_tabs

test "on a phone the page fits, and the result follows the edits in a bar" {
  tab = open_tab("/")
  tab.resize(360, 740)
  tab.click("12 V lead")
  expect tab.texts(css(".summary")) == ["470 kΩ + 330 kΩ over 47 kΩ ±2.5%"]
  expect tab.bounding_box(css(".summary")).y < 740.0
  tab.click("Try your own")
  expect not tab.overflows_horizontally(css("html"))
  tab.click("13S")
  expect tab.texts(css(".summary b")) == ["Refused"]
}

test "on a phone the bar says when there's no divider" {
  tab = open_tab("/")
  tab.resize(360, 740)
  tab.click("Empty the drawer")
  expect tab.is_visible("No divider yet. See why")
}

test "leakage, the reference and a known load fit on a small phone, with their rows" {
  tab = open_tab("/")
  tab.resize(320, 640)
  fill_in(tab, [("Leakage", "0.5"), ("Reference error", "1"), ("Highest resistance", "12M")])

  expect tab.count(css(".accuracy dt")) == 6
  for part in ["html", ".accuracy", ".drain", "fieldset:nth-of-type(2)"] {
    expect not tab.overflows_horizontally(css(part))
  }
}

test "on a small phone a blank Full scale is explained just under the firmware's line" {
  tab = open_tab("/")
  tab.resize(320, 640)
  (line, sentence) = (tab.bounding_box(css("code")), tab.bounding_box(css(".assumed")))
  expect 0.0 <= sentence.y - (line.y + line.height) < 20.0 and sentence.height > 20.0
  expect not tab.overflows_horizontally(css("html"))
}

test "on a small phone the star fits and can be seen, with a rank, without one and refused" {
  tab = with_best_starred()
  tab.resize(320, 640)
  for drain_limit in ["20", "100", "1"] {
    tab.type("Drain limit", drain_limit)
    star = tab.bounding_box(css(".star"))
    expect star.width >= 20.0 and not tab.overflows_horizontally(css("html"))
  }

  // At 1 µA nothing is on show until this is pressed.
  tab.type("Drain limit", each("1", "19"))
  tab.click("See why")
  wait(1s)
  expect 0.0 <= tab.bounding_box(css(".verdict")).y < 320.0
}
