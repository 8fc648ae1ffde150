// Writes quantities as an engineer would.
import ../rules/divider { Half }
import ../rules/resistor { Resistor }

// As in "4.70 mV". The prefix is chosen after rounding, so 999.9 mV is "1.00 V".
pub fn quantity(amount: F64, unit: Str, figures: Int = 3) -> Text {
  if amount == 0.0 { return "0 {unit}" }
  prefixes = ["p", "n", "µ", "m", "", "k", "M", "G"]
  thousands = magnitude(amount, figures).floor_div(3).clamp(-4, 3)
  "{number(amount / (1000.0).powi(thousands), figures: figures)} {prefixes[thousands + 4]}{unit}"
}

// Rounds to that many significant figures, but keeps every digit before the point.
pub fn number(amount: F64, figures: Int = 3) -> Text {
  if amount == 0.0 { return "0" }
  amount.to_fixed((figures - 1 - magnitude(amount, figures)).clamp(0, 20)).replace("-", "−")
}

// The power of ten of the first digit, once the amount has been rounded.
fn magnitude(amount: F64, figures: Int) -> Int {
  half_a_last_digit = 0.5 / (10.0).powi(figures)
  (amount.abs() / (1.0 - half_a_last_digit)).log10().floor().to_int_clamped(-300, 300)
}

pub fn percent(fraction: F64) -> Text { "{number(fraction * 100.0, figures: 2)}%" }

pub fn error(ppm: Int) -> Text { "±{percent(F64(ppm) / 1e6)}" }

// Writes every digit of a count of thousandths, with no zeros at the end: 3300 mV is "3.3 V".
pub fn exact(thousandths: Int, unit: Str) -> Text { every_digit(F64(thousandths), 1e3, unit) }

pub fn exact_nanovolts(nanovolts: Int) -> Text { every_digit(F64(nanovolts), 1e9, "V") }

fn every_digit(count: F64, per_unit: F64, unit: Str) -> Text {
  (size, prefix) = if count >= per_unit * 1e6 {
    (1e6, "M")
  } else if count >= per_unit * 1e3 {
    (1e3, "k")
  } else {
    (1.0, "")
  }

  "{(count / (per_unit * size)).without_exponent()} {prefix}{unit}"
}

pub fn value(resistor: Resistor) -> Text { exact(resistor.milliohms, "Ω") }

// Two resistors never have the same name.
pub fn name(resistor: Resistor) -> Text { "{value(resistor)} {resistor.tolerance.label}" }

pub fn half(shown: Half) -> Text { joined(shown, name) }

pub fn half_values(shown: Half) -> Text { joined(shown, value) }

fn joined(shown: Half, describe: fn(Resistor) -> Text) -> Text {
  match shown {
    :single(only) => describe(only)
    :series(first, second) => "{describe(first)} + {describe(second)}"
    :parallel(first, second) => "{describe(first)} ∥ {describe(second)}"
  }
}

pub fn hours(amount: F64) -> Text {
  days = amount / 24.0
  if amount < 2.0 { return "{number(amount * 60.0, figures: 2)} minutes" }
  if days < 2.0 { return "{number(amount, figures: 2)} hours" }
  if days < 730.0 { return "{number(days, figures: 2)} days" }
  "{number(days / 365.25, figures: 2)} years"
}

expect quantity(0.0047, "V") == "4.70 mV"
expect quantity(-0.0000123, "A") == "−12.3 µA"
expect quantity(0.99999, "V") == "1.00 V"
expect quantity(0.9994, "V") == "999 mV"
expect quantity(1000.0, "Ω", figures: 4) == "1.000 kΩ"
expect quantity(0.0, "W") == "0 W"
expect [4400, 10_000, 870, 1_100_000].map(error) == ["±0.44%", "±1.0%", "±0.087%", "±110%"]

expect [1000, 4_700_000, 12_345_678, 100_000_000_000].map(it => exact(it, "Ω"))
  == ["1 Ω", "4.7 kΩ", "12.345678 kΩ", "100 MΩ"]

expect [800_010, 3_234_000_000, 1_000_000_000_000].map(exact_nanovolts)
  == ["0.00080001 V", "3.234 V", "1 kV"]

expect [0.5, 30.0, 2400.0, 87_660.0].map(hours)
  == ["30 minutes", "30 hours", "100 days", "10 years"]
