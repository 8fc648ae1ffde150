part of safety

spec fn is_at_least(real: Fraction, bound: Int) -> Bool {
  real.over > 0 and real.under > 0 and real.over >= bound * real.under
}

spec fn is_at_most(real: Fraction, bound: Int) -> Bool {
  real.over > 0 and real.under > 0 and real.over <= bound * real.under
}

proof fn within_its_ends(resistor: Resistor, microohms: Int) {
  require is_in_tolerance(resistor, microohms)
  claim resistor.lowest() <= microohms <= resistor.highest()
}

// Raising either resistor of a parallel pair raises the pair.
proof fn parallel_grows(a: Int, b: Int, larger_a: Int, larger_b: Int) {
  require 0 < a <= larger_a and 0 < b <= larger_b
  claim a * b * (larger_a + larger_b) <= larger_a * larger_b * (a + b)

  mul_monotonic(b, larger_b, a * larger_a)
  mul_monotonic(a, larger_a, b * larger_b)
}

// If a / b <= c / d and c / d <= e / f, then a / b <= e / f.
proof fn fractions_in_order(a: Int, b: Int, c: Int, d: Int, e: Int, f: Int) {
  require b > 0 and d > 0 and f > 0
  require a * d <= c * b and c * f <= e * d
  claim a * f <= e * b

  mul_monotonic(a * d, c * b, f)
  mul_monotonic(c * f, e * d, b)
  prove (a * f) * d <= (e * b) * d
}

proof fn never_below_lowest(half: Half, real: Measured) {
  require may_measure(half, real)
  claim is_at_least(resistance(half, real), lowest(half))

  if half is :parallel(first, second) {
    within_its_ends(first, real.first)
    within_its_ends(second, real.second)
    (a, b) = (first.lowest(), second.lowest())
    parallel_grows(a, b, real.first, real.second)
    pair = resistance(half, real)
    fractions_in_order(lowest(half), 1, a * b, a + b, pair.over, pair.under)
  }
}

proof fn never_above_highest(half: Half, real: Measured) {
  require may_measure(half, real)
  claim is_at_most(resistance(half, real), highest(half))

  if half is :parallel(first, second) {
    within_its_ends(first, real.first)
    within_its_ends(second, real.second)
    (a, b) = (first.highest(), second.highest())
    parallel_grows(real.first, real.second, a, b)
    pair = resistance(half, real)
    fractions_in_order(pair.over, pair.under, a * b, a + b, highest(half), 1)
  }
}

proof fn load_only_lowers(bottom: Fraction, load: Int?, bound: Int) {
  require is_at_most(bottom, bound) and bound > 0 and (load else 1) > 0
  claim is_at_most(with_load(bottom, load), bound)

  if load is some(microohms) { mul_monotonic(bottom.over, bound * bottom.under, microohms) }
}

// If the output is under the limit with the least top and the most bottom, it's under it with any.
proof fn corner_is_worst(
  top: Fraction,
  bottom: Fraction,
  least_top: Int,
  most_bottom: Int,
  battery: Int,
  limit: Int,
) {
  require is_at_least(top, least_top) and is_at_most(bottom, most_bottom)
  require limit > 0
    and most_bottom > 0
    and battery * most_bottom < limit * (least_top + most_bottom)
  claim output_is_under(battery, top, bottom, limit)

  excess = battery - limit
  if excess > 0 {
    mul_monotonic(bottom.over, most_bottom * bottom.under, excess * top.under)
    prove excess * most_bottom * (bottom.under * top.under)
      < limit * least_top * (bottom.under * top.under)
    mul_monotonic(least_top * top.under, top.over, limit * bottom.under)
  } else {
    mul_monotonic(battery, limit, bottom.over * top.under)
    prove limit * (top.over * bottom.under) > 0
  }
}
