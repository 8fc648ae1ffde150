// The page opens on 50 kΩ over 172 kΩ. Each height below was worked out from those, for a plot
// whose axis runs from 128 at the bottom to 8 at the top.
import test_tabs { BrowserTab, css, open_tab }
import ../page_tests/helpers { fill_in }

with test_tabs

test "the output's band runs up to just under the safe maximum" {
  tab = open_tab("/")
  expect tab.texts(css(".output .y-tick")) == ["2.00 V", "2.50 V", "3.00 V", "3.50 V"]
  expect tab.texts(css(".output .x-tick")) == ["3.00 V", "3.30 V", "3.60 V", "3.90 V", "4.20 V"]
  expect tab.attribute(css(".output polygon.spread"), "points")
    == "62,101.2 512,26.5 512,29.9 62,103.6"
  expect tab.attribute(css(".output .limit"), "points") == "62,24 512,24"
}

test "the error's band is drawn from tolerance, loading and the ADC" {
  tab = open_tab("/")
  expect tab.texts(css(".error .y-tick")) == ["−40.0 mV", "−20.0 mV", "0 V", "20.0 mV", "40.0 mV"]
  expect tab.attribute(css(".error polygon.spread"), "points")
    == "62,47.8 512,39.8 512,120.9 62,105.8"
  expect tab.attribute(css(".adc.above"), "points") == "62,44.7 512,36.7 512,39.8 62,47.8"
  expect tab.attribute(css(".adc.below"), "points") == "62,105.8 512,120.9 512,124 62,108.9"
  expect tab.attribute(css("polyline.loading"), "points") == "62,85.4 512,92.3"
}

test "the slider moves the cursor, the reading and the schematic's voltages" {
  tab = open_tab("/")
  tab.type("Battery voltage", "50")
  expect tab.attribute(css(".error .cursor"), "x1") == "287"
  expect tab.texts(css(".charge p")) == ["A battery at 3.600 V reads between 3.568 V and 3.618 V."]
  expect tab.texts(css(".schematic .reading")) == ["3.600 V", "2.778 V"]
}

test "a full scale below the safe maximum is drawn too" {
  tab = open_tab("/")
  expect tab.count(css("polyline.full-scale")) == 0
  tab.type("Safe maximum", "3.4")
  tab.type("Full scale", "3.3")
  expect tab.attribute(css("polyline.full-scale"), "points") == "62,24 512,24"
  expect tab.attribute(css(".output .limit"), "points") == "62,16 512,16"
}

test "a supply that never varies still has a band" {
  tab = open_tab("/")
  tab.type("Empty", "4.2")
  expect tab.attribute(css(".error polygon.spread"), "points")
    == "62,39.8 512,39.8 512,120.9 62,120.9"
}

fn points(tab: BrowserTab, shape: Str) -> Text? { tab.attribute(css(shape), "points") }

// The output can be below 0 V up to a battery of 0.758 V, and above the battery up to 2.61 V.
test "leakage and the reference widen the bands, which bend where the worst case changes" {
  tab = open_tab("/")
  tab.click("Try your own")
  fill_in(tab, [
    ("Empty", "0"), ("Safe maximum", "5"), ("Leakage", "15"), ("Reference error", "10"),
  ])

  expect tab.texts(css(".output .key")) == ["Tolerance and leakage", "Unsafe", "Lowest full scale"]
  expect tab.texts(css(".output .y-tick")) == ["−2.00 V", "0 V", "2.00 V", "4.00 V", "6.00 V"]
  expect points(tab, ".output polygon.spread")
    == "62,89.2 143.2,80.4 341.2,58.9 512,40.3 512,58.3 341.2,76.7 143.2,98 62,106.8"
  expect points(tab, "polyline.full-scale") == "62,30.5 512,30.5"

  expect tab.texts(css(".error .key"))
    == ["Tolerance and loading", "Leakage", "Reference", "ADC", "Loading alone"]
  expect tab.texts(css(".error .y-tick")) == ["−2.00 V", "−1.00 V", "0 V", "1.00 V", "2.00 V"]
  expect points(tab, ".leakage.above")
    == "62,45.3 143.2,45.3 341.2,45.3 512,45.1 512,67.4 341.2,67.6 143.2,67.9 62,68"
  expect points(tab, ".leakage.below")
    == "62,68 143.2,68.2 341.2,68.7 512,69.1 512,91.6 341.2,91.2 143.2,90.7 62,90.7"
  expect points(tab, ".reference.above")
    == "62,42.8 143.2,40.2 341.2,34.1 512,28.5 512,45.1 341.2,45.3 143.2,45.3 62,45.3"
  expect points(tab, ".reference.below")
    == "62,90.7 143.2,90.7 341.2,91.2 512,91.6 512,100.9 341.2,96.2 143.2,90.7 62,93.3"
}

// This is 57 kΩ over 200 kΩ.
test "a known load centers the error, and the output's band still covers a sleeping pin" {
  tab = open_tab("/")
  tab.type("Resistance", "1M")
  tab.type("Highest resistance", "1.2M")
  expect points(tab, ".output polygon.spread") == "62,100.4 512,25.4 512,38.8 62,110"
  expect tab.texts(css(".error .y-tick")) == ["−40.0 mV", "−20.0 mV", "0 V", "20.0 mV", "40.0 mV"]
  expect points(tab, ".error polygon.spread") == "62,31.2 512,16.5 512,119.8 62,105"
  expect points(tab, ".loading.light") == "62,52 512,45.6"
  expect points(tab, "polyline.loading:not(.light)") == "62,84 512,90.4"
  expect tab.texts(css(".charge p")) == ["A battery at 4.200 V reads between 4.163 V and 4.237 V."]
}

test "the slider stays at empty when the battery and the divider change" {
  tab = open_tab("/")
  tab.type("Battery voltage", "0")
  tab.click("4 × AA")
  expect tab.texts(css(".result h2, .accuracy .figure, code"))
    == ["100 kΩ + 100 kΩ over 150 kΩ", "±2.1%", "battery_mV = reading * 1.87988"]
  expect tab.texts(css(".charge p")) == ["A battery at 3.600 V reads between 3.525 V and 3.645 V."]
}
