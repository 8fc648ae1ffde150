// The page opens on 50 kΩ over 172 kΩ. Each height below was worked out from those, for a plot
// whose axis runs from 128 at the bottom to 8 at the top.
import test_tabs { css, open_tab }

with test_tabs

test "the output's band runs up to just under the safe maximum" {
  tab = open_tab("/")
  expect tab.texts(css(".output .y-tick")) == ["2.00 V", "2.50 V", "3.00 V", "3.50 V"]
  expect tab.texts(css(".output .x-tick")) == ["3.00 V", "3.30 V", "3.60 V", "3.90 V", "4.20 V"]
  expect tab.attribute(css(".output polygon.spread"), "points")
    == "62,101.2 512,26.5 512,29.9 62,103.6"
  expect tab.attribute(css(".output .limit"), "points") == "62,24 512,24"
}

test "the error's band is drawn from tolerance, loading and the ADC" {
  tab = open_tab("/")
  expect tab.texts(css(".error .y-tick")) == ["−40.0 mV", "−20.0 mV", "0 V", "20.0 mV", "40.0 mV"]
  expect tab.attribute(css(".error polygon.spread"), "points")
    == "62,47.8 512,39.8 512,120.9 62,105.8"
  expect tab.attribute(css(".adc.above"), "points") == "62,44.7 512,36.7 512,39.8 62,47.8"
  expect tab.attribute(css(".adc.below"), "points") == "62,105.8 512,120.9 512,124 62,108.9"
  expect tab.attribute(css("polyline.loading"), "points") == "62,85.4 512,92.3"
}

test "the slider moves the cursor, the reading and the schematic's voltages" {
  tab = open_tab("/")
  tab.type("Battery voltage", "50")
  expect tab.attribute(css(".error .cursor"), "x1") == "287"
  expect tab.texts(css(".charge p")) == ["A battery at 3.600 V reads between 3.568 V and 3.618 V."]
  expect tab.texts(css(".schematic .reading")) == ["3.600 V", "2.778 V"]
}

test "a full scale below the safe maximum is drawn too" {
  tab = open_tab("/")
  expect tab.count(css("polyline.full-scale")) == 0
  tab.type("Safe maximum", "3.4")
  tab.type("Full scale", "3.3")
  expect tab.attribute(css("polyline.full-scale"), "points") == "62,24 512,24"
  expect tab.attribute(css(".output .limit"), "points") == "62,16 512,16"
}

test "a supply that never varies still has a band" {
  tab = open_tab("/")
  tab.type("Empty", "4.2")
  expect tab.attribute(css(".error polygon.spread"), "points")
    == "62,39.8 512,39.8 512,120.9 62,120.9"
}
