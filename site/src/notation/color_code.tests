import ../rules/samples { ohms }

fn names(resistor: Resistor) -> Text { bands(resistor).map(band => band.name).join(" ") }

expect names(ohms(4700, tolerance: :five_percent)) == "yellow violet red gold"
expect names(ohms(10_000)) == "brown black black red brown"
expect names(ohms(1, tolerance: :ten_percent)) == "brown black gold silver"
expect names(ohms(1, tolerance: :half_percent)) == "brown black black silver green"
expect names(ohms(68_000_000, tolerance: :two_percent)) == "blue gray blue red"
expect names(ohms(392, tolerance: :five_percent)) == "orange white red black gold"
expect names(ohms(9987)) == ""

test "any resistor has four bands, five or none" (resistor: Resistor) {
  expect bands(resistor).size is 0 | 4 | 5
}
