part of safety

spec fn is_at_least(real: Fraction, bound: Int) -> Bool {
  real.over > 0 and real.under > 0 and real.over >= bound * real.under
}

spec fn is_at_most(real: Fraction, bound: Int) -> Bool {
  real.over > 0 and real.under > 0 and real.over <= bound * real.under
}

proof fn never_below_lowest(half: Half, real: Measured) {
  require may_measure(half, real)
  claim is_at_least(resistance(half, real), lowest(half))

  if half is :parallel(first, second) {
    (a, b) = (first.lowest(), second.lowest())
    parallel_grows(a, b, real.first, real.second)
    pair = resistance(half, real)
    fractions_in_order(lowest(half), 1, a * b, a + b, pair.over, pair.under)
  }
}

proof fn never_above_highest(half: Half, real: Measured) {
  require may_measure(half, real)
  claim is_at_most(resistance(half, real), highest(half))

  if half is :parallel(first, second) {
    (a, b) = (first.highest(), second.highest())
    parallel_grows(real.first, real.second, a, b)
    pair = resistance(half, real)
    fractions_in_order(pair.over, pair.under, a * b, a + b, highest(half), 1)
  }
}

// If the output is under the limit with the most bottom and either end of the top, it's under it
// with any.
proof fn corner_is_worst(
  battery: Int,
  leak: Int,
  top: Fraction,
  bottom: Fraction,
  least_top: Int,
  most_top: Int,
  most_bottom: Int,
  limit: Int,
  circuit: Circuit,
) {
  require battery <= circuit.battery.full and may_leak(leak, circuit) and least_top > 0
  require is_at_least(top, least_top)
    and is_at_most(top, most_top)
    and is_at_most(bottom, most_bottom)

  spec full = circuit.battery.full
  spec most = circuit.input.leakage

  require is_under(output(full, whole(least_top), whole(most_bottom), most), limit)
  require is_under(output(full, whole(most_top), whole(most_bottom), most), limit)

  claim is_under(output(battery, top, bottom, leak), limit)

  no_output_is_higher(
    battery,
    leak,
    top,
    bottom,
    whole(least_top),
    whole(most_top),
    whole(most_bottom),
    circuit,
  )
  worst_top = if outdoes_battery(whole(most_bottom), circuit) { most_top } else { least_top }
  less_is_under(
    output(battery, top, bottom, leak),
    output(full, whole(worst_top), whole(most_bottom), most),
    limit,
  )
}

proof fn less_is_under(less: Fraction, more: Fraction, limit: Int) {
  require in_order(less, more) and is_under(more, limit)
  claim is_under(less, limit)
}
