// Facts about fractions and resistances that several of the proofs use.
import ../divider { Half }
import ../ohms_law {
  Fraction, Measured, at_end, may_measure, output_ratio, plus, resistance, with_load,
}

// Raising either resistor of a parallel pair raises the pair.
pub proof fn parallel_grows(a: Int, b: Int, larger_a: Int, larger_b: Int) {
  require 0 < a <= larger_a and 0 < b <= larger_b
  claim a * b * (larger_a + larger_b) <= larger_a * larger_b * (a + b)
}

// If a / b <= c / d and c / d <= e / f, then a / b <= e / f.
pub proof fn fractions_in_order(a: Int, b: Int, c: Int, d: Int, e: Int, f: Int) {
  require b > 0 and d > 0 and f > 0
  require a * d <= c * b and c * f <= e * d
  claim a * f <= e * b
}

// a <= b, where both have a positive denominator.
pub spec fn in_order(a: Fraction, b: Fraction) -> Bool {
  a.under > 0 and b.under > 0 and a.over * b.under <= b.over * a.under
}

pub proof fn order_carries(a: Fraction, b: Fraction, c: Fraction) {
  require in_order(a, b) and in_order(b, c)
  claim in_order(a, c)
}

// It has the sign of b - a.
pub spec fn gap(a: Fraction, b: Fraction) -> Int { b.over * a.under - a.over * b.under }

// 0 < a <= b.
pub spec fn positive_in_order(a: Fraction, b: Fraction) -> Bool {
  a.over > 0 and b.over > 0 and in_order(a, b)
}

pub proof fn half_is_between(half: Half, real: Measured) {
  require may_measure(half, real)
  claim positive_in_order(resistance(half, at_end(half, -1)), resistance(half, real))
  claim positive_in_order(resistance(half, real), resistance(half, at_end(half, 1)))

  (low, high) = (at_end(half, -1), at_end(half, 1))
  if half is :parallel(_, _) {
    parallel_grows(low.first, low.second, real.first, real.second)
    parallel_grows(real.first, real.second, high.first, high.second)
  }
}

pub proof fn load_lowers(low: Fraction, high: Fraction, load: Int) {
  require positive_in_order(low, high) and load > 0
  claim positive_in_order(with_load(low, load), high)
}

pub proof fn loaded_grows(low: Fraction, high: Fraction, load: Int, lighter: Int) {
  require positive_in_order(low, high) and 0 < load <= lighter
  claim positive_in_order(with_load(low, load), with_load(high, lighter))
}

pub proof fn ratio_grows(
  top: Fraction,
  bottom: Fraction,
  less_top: Fraction,
  more_bottom: Fraction,
) {
  require positive_in_order(less_top, top) and positive_in_order(bottom, more_bottom)
  claim in_order(output_ratio(top, bottom), output_ratio(less_top, more_bottom))
}

pub proof fn scaling_keeps_order(a: Fraction, b: Fraction, times: Int, per: Int) {
  require in_order(a, b) and times > 0 and per > 0
  claim in_order(
    Fraction { over: a.over * times, under: a.under * per },
    Fraction { over: b.over * times, under: b.under * per },
  )
}

pub proof fn sum_grows(a: Fraction, b: Fraction, larger_a: Fraction, larger_b: Fraction) {
  require positive_in_order(a, larger_a) and positive_in_order(b, larger_b)
  claim positive_in_order(plus(a, b), plus(larger_a, larger_b))
}
