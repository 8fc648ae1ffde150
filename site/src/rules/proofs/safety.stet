part of safety

spec fn is_at_least(real: Fraction, bound: Int) -> Bool {
  real.over > 0 and real.under > 0 and real.over >= bound * real.under
}

spec fn is_at_most(real: Fraction, bound: Int) -> Bool {
  real.over > 0 and real.under > 0 and real.over <= bound * real.under
}

proof fn never_below_lowest(half: Half, real: Measured) {
  require may_measure(half, real)
  claim is_at_least(resistance(half, real), lowest(half))

  if half is :parallel(first, second) {
    (a, b) = (first.lowest(), second.lowest())
    parallel_grows(a, b, real.first, real.second)
    pair = resistance(half, real)
    fractions_in_order(lowest(half), 1, a * b, a + b, pair.over, pair.under)
  }
}

proof fn never_above_highest(half: Half, real: Measured) {
  require may_measure(half, real)
  claim is_at_most(resistance(half, real), highest(half))

  if half is :parallel(first, second) {
    (a, b) = (first.highest(), second.highest())
    parallel_grows(real.first, real.second, a, b)
    pair = resistance(half, real)
    fractions_in_order(pair.over, pair.under, a * b, a + b, highest(half), 1)
  }
}
