part of safety

spec fn is_at_least(real: Fraction, bound: Int) -> Bool {
  real.over > 0 and real.under > 0 and real.over >= bound * real.under
}

spec fn is_at_most(real: Fraction, bound: Int) -> Bool {
  real.over > 0 and real.under > 0 and real.over <= bound * real.under
}

proof fn never_below_lowest(half: Half, real: Measured) {
  require may_measure(half, real)
  claim is_at_least(resistance(half, real), lowest(half))

  if half is :parallel(first, second) {
    (a, b) = (first.lowest(), second.lowest())
    parallel_grows(a, b, real.first, real.second)
    pair = resistance(half, real)
    fractions_in_order(lowest(half), 1, a * b, a + b, pair.over, pair.under)
  }
}

proof fn never_above_highest(half: Half, real: Measured) {
  require may_measure(half, real)
  claim is_at_most(resistance(half, real), highest(half))

  if half is :parallel(first, second) {
    (a, b) = (first.highest(), second.highest())
    parallel_grows(real.first, real.second, a, b)
    pair = resistance(half, real)
    fractions_in_order(pair.over, pair.under, a * b, a + b, highest(half), 1)
  }
}

// If the output is under the limit with the least top and the most bottom, it's under it with any.
proof fn corner_is_worst(
  top: Fraction,
  bottom: Fraction,
  least_top: Int,
  most_bottom: Int,
  battery: Int,
  limit: Int,
) {
  require is_at_least(top, least_top) and is_at_most(bottom, most_bottom)
  require limit > 0
    and most_bottom > 0
    and battery * most_bottom < limit * (least_top + most_bottom)
  claim output_is_under(battery, top, bottom, limit)

  // A battery that's no higher than the limit can't bring the output up to it.
  excess = battery - limit
  if excess > 0 {
    mul_monotonic(bottom.over, most_bottom * bottom.under, excess * top.under)
  }
}
