// The page as a whole. page_tests/ has the subjects that span several views.
import test_tabs { css, open_tab }
import ./page_tests/helpers { on_show, rows, with_only }

with test_tabs

test "the example in README.md runs as shown" {
  tab = with_only("1M x2, 470k x2, 220k x1, 100k x3")
  tab.click("2S")
  tab.type("Full scale", "3.3")
  expect on_show(tab) == ["Best from your drawer", "470 kΩ over 470 kΩ ∥ 100 kΩ"]
  expect rows(tab)[0] == "1 470 kΩ 1% 470 kΩ 1% ∥ 100 kΩ 1% ±2.5% 3 15.4 µA"
  expect tab.has_text(css(".verdict"), "At worst the input sees 1.275 V")
  expect tab.texts(css("code")) == ["battery_mV = reading * 5.39795"]
  expect tab.texts(css(".limits button"))[0] == "2 parts ±2.6%"
  expect tab.texts(css(".in-use :is(.used, .name)")) == ["Use 1", "100 kΩ 1%", "Use 2", "470 kΩ 1%"]
}

test "no run of clicks and typing breaks the page" {
  set_time_limit(120s)
  open_tab("/").run_random_steps(120)
}
