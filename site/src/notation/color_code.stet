// The colored bands by which a resistor is found in a drawer.
import ../rules/resistor { Resistor, Tolerance }

// Each color is a power of ten, and from black on it's also that digit.
pub table Band | paint: Literal {
  silver       | "#b9bec6"
  gold         | "#c9a227"
  black        | "#1c1917"
  brown        | "#7a4420"
  red          | "#d92d20"
  orange       | "#f27d14"
  yellow       | "#f7d51d"
  green        | "#1f9d48"
  blue         | "#1f56d6"
  violet       | "#8b3fd1"
  gray         | "#808388"
  white        | "#ffffff"
}

table tolerance_band(tolerance: Tolerance) -> Band {
  :tenth_percent => :violet
  :half_percent  => :green
  :one_percent   => :brown
  :two_percent   => :red
  :five_percent  => :gold
  :ten_percent   => :silver
}

// These are usually metal film, with a blue body and three digits.
pub fn is_precision(resistor: Resistor) -> Bool { resistor.tolerance.per_mille <= 10 }

// A value that needs more than three digits, such as a measured one, has no bands.
pub fn bands(resistor: Resistor) -> List<Band> {
  if not is_precision(resistor) and with_digits(resistor, 2) is some(found) { return found }
  with_digits(resistor, 3) else []
}

// As in "yellow, violet, red, gold".
pub fn band_names(resistor: Resistor) -> Text? {
  found = bands(resistor)
  if found.is_empty() { none } else { found.map(band => band.name).join(", ") }
}

fn with_digits(resistor: Resistor, count: Int) -> List<Band>? {
  digits = "{resistor.milliohms}".bytes.map(digit => Int(digit - '0'))
  if digits[count..].any(digit => digit != 0) { return none }
  exponent = digits.size - count - 3
  digits[..count].map(band_for) + [band_for(exponent), tolerance_band(resistor.tolerance)]
}

fn band_for(number: Int) -> Band { Band.all[Int(Band.black) + number] }
