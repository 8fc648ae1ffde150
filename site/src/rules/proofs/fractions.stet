// Facts about fractions that the proofs of both safety and accuracy use.

// Raising either resistor of a parallel pair raises the pair.
pub proof fn parallel_grows(a: Int, b: Int, larger_a: Int, larger_b: Int) {
  require 0 < a <= larger_a and 0 < b <= larger_b
  claim a * b * (larger_a + larger_b) <= larger_a * larger_b * (a + b)
}

// If a / b <= c / d and c / d <= e / f, then a / b <= e / f.
pub proof fn fractions_in_order(a: Int, b: Int, c: Int, d: Int, e: Int, f: Int) {
  require b > 0 and d > 0 and f > 0
  require a * d <= c * b and c * f <= e * d
  claim a * f <= e * b
}
