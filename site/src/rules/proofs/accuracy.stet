part of accuracy

spec fn highest_conditions(divider: Divider, circuit: Circuit) -> Conditions {
  most = Build {
    top: at_end(divider.top, -1),
    bottom: at_end(divider.bottom, 1),
    load: circuit.input.highest_milliohms,
  }

  is_above_battery = outdoes_battery(below(divider, most), circuit)
  Conditions {
    build: if is_above_battery { Build { ..most, top: at_end(divider.top, 1) } } else { most },
    leak: circuit.input.leakage,
    full_scale: circuit.input.lowest_full_scale(),
    millisteps: circuit.input.error_millisteps,
  }
}

spec fn lowest_conditions(divider: Divider, circuit: Circuit) -> Conditions {
  top = at_end(divider.top, 1)
  is_below_zero = outdoes_battery(resistance(divider.top, top), circuit)
  Conditions {
    build: if is_below_zero {
      Build { top, bottom: at_end(divider.bottom, 1), load: circuit.input.highest_milliohms }
    } else {
      Build { top, bottom: at_end(divider.bottom, -1), load: circuit.input.milliohms }
    },
    leak: -circuit.input.leakage,
    full_scale: if is_below_zero {
      circuit.input.lowest_full_scale()
    } else {
      circuit.input.highest_full_scale()
    },
    millisteps: -circuit.input.error_millisteps,
  }
}

spec fn extremes_are_within(ppm: Int, divider: Divider, circuit: Circuit) -> Bool {
  is_within(ppm, reading_in(highest_conditions(divider, circuit), divider, circuit))
    and is_within(ppm, reading_in(lowest_conditions(divider, circuit), divider, circuit))
}

// Both extremes may occur, and every other reading is between them.
proof fn extremes_decide(ppm: Int, divider: Divider, circuit: Circuit) {
  claim is_good_to(ppm, divider, circuit) == extremes_are_within(ppm, divider, circuit)

  (lowest, highest) = (lowest_conditions(divider, circuit), highest_conditions(divider, circuit))
  prove may_occur(lowest, divider, circuit) and may_occur(highest, divider, circuit)
  if extremes_are_within(ppm, divider, circuit) {
    prove every real: Conditions {
      if may_occur(real, divider, circuit) { is_within(ppm, reading_in(real, divider, circuit)) }
    } by {
      if may_occur(real, divider, circuit) {
        output_is_between(real, divider, circuit)
        reading_grows(lowest, real, divider, circuit)

        // It's no higher than the highest, by the same argument.
        reading_grows(real, highest, divider, circuit)
        between_is_within(
          ppm,
          reading_in(lowest, divider, circuit),
          reading_in(real, divider, circuit),
          reading_in(highest, divider, circuit),
        )
      }
    }
  }
}

// `a` is no more than `b`, and their full scales can only move them further apart.
spec fn stays_in_order(a: Fraction, a_scale: Int, b: Fraction, b_scale: Int) -> Bool {
  in_order(a, b)
    and ((b.over >= 0 and 0 < b_scale <= a_scale) or (a.over < 0 and 0 < a_scale <= b_scale))
}

spec fn reads_no_higher(a: Conditions, b: Conditions, divider: Divider, circuit: Circuit) -> Bool {
  stays_in_order(
    output_in(a, divider, circuit),
    a.full_scale,
    output_in(b, divider, circuit),
    b.full_scale,
  )
}

proof fn output_is_between(real: Conditions, divider: Divider, circuit: Circuit) {
  require may_occur(real, divider, circuit)
  claim reads_no_higher(lowest_conditions(divider, circuit), real, divider, circuit)
  claim reads_no_higher(real, highest_conditions(divider, circuit), divider, circuit)

  half_is_between(divider.top, real.build.top)
  bottom_is_between(real.build, divider, circuit)
  (top, bottom) = (resistance(divider.top, real.build.top), below(divider, real.build))
  low_top = resistance(divider.top, at_end(divider.top, -1))
  high_top = resistance(divider.top, at_end(divider.top, 1))
  (low, high) = (least_below(divider, circuit), most_below(divider, circuit))
  no_output_is_lower(real.leak, top, bottom, high_top, low, high, circuit)
  no_output_is_higher(
    circuit.battery.full, real.leak, top, bottom, low_top, high_top, high, circuit,
  )
}

spec fn least_below(divider: Divider, circuit: Circuit) -> Fraction {
  below(divider, Build {
    top: at_end(divider.top, 0),
    bottom: at_end(divider.bottom, -1),
    load: circuit.input.milliohms,
  })
}

spec fn most_below(divider: Divider, circuit: Circuit) -> Fraction {
  below(divider, Build {
    top: at_end(divider.top, 0),
    bottom: at_end(divider.bottom, 1),
    load: circuit.input.highest_milliohms,
  })
}

proof fn bottom_is_between(real: Build, divider: Divider, circuit: Circuit) {
  require may_measure(divider.bottom, real.bottom) and may_read_with(real.load, circuit)
  claim positive_in_order(least_below(divider, circuit), below(divider, real))
  claim positive_in_order(below(divider, real), most_below(divider, circuit))

  (low, high) = (at_end(divider.bottom, -1), at_end(divider.bottom, 1))
  half_is_between(divider.bottom, real.bottom)
  below_is_between(
    divider,
    circuit,
    real,
    Build { ..real, bottom: low, load: circuit.input.milliohms },
    Build { ..real, bottom: high, load: none },
  )
  if real.load is some(milliohms) and circuit.input.highest_milliohms is some(highest) {
    loaded_grows(
      resistance(divider.bottom, real.bottom),
      resistance(divider.bottom, high),
      milliohms * 1000,
      highest * 1000,
    )
  }
}

proof fn seen_grows(
  a: Fraction,
  a_scale: Int,
  fewer: Int,
  b: Fraction,
  b_scale: Int,
  more: Int,
  circuit: Circuit,
) {
  require stays_in_order(a, a_scale, b, b_scale) and fewer <= more
  claim in_order(as_seen(a, a_scale, fewer, circuit), as_seen(b, b_scale, more, circuit))

  errors_keep_order(
    share_of(a, a_scale),
    share_of(b, b_scale),
    fewer,
    more,
    1000 * (1 << circuit.input.bits),
  )
}

spec fn share_of(femtovolts: Fraction, full_scale: Int) -> Fraction {
  Fraction { over: femtovolts.over, under: femtovolts.under * (full_scale * 1_000_000) }
}

proof fn errors_keep_order(a: Fraction, b: Fraction, fewer: Int, more: Int, steps: Int) {
  require in_order(a, b) and fewer <= more and steps > 0
  claim in_order(
    Fraction { over: a.over * steps + fewer * a.under, under: a.under * steps },
    Fraction { over: b.over * steps + more * b.under, under: b.under * steps },
  )
}

proof fn reading_grows(a: Conditions, b: Conditions, divider: Divider, circuit: Circuit) {
  require reads_no_higher(a, b, divider, circuit) and a.millisteps <= b.millisteps
  claim in_order(reading_in(a, divider, circuit), reading_in(b, divider, circuit))

  (lower, higher) = (output_in(a, divider, circuit), output_in(b, divider, circuit))
  seen_grows(lower, a.full_scale, a.millisteps, higher, b.full_scale, b.millisteps, circuit)
  scaling_keeps_order(
    as_seen(lower, a.full_scale, a.millisteps, circuit),
    as_seen(higher, b.full_scale, b.millisteps, circuit),
    circuit.input.full_scale * firmware_ratio(divider, circuit).under,
    circuit.battery.full * firmware_ratio(divider, circuit).over,
  )
}

proof fn between_is_within(ppm: Int, low: Fraction, shown: Fraction, high: Fraction) {
  require in_order(low, shown) and in_order(shown, high)
  require is_within(ppm, low) and is_within(ppm, high)
  claim is_within(ppm, shown)

  fractions_in_order(1_000_000 - ppm, 1_000_000, low.over, low.under, shown.over, shown.under)
  fractions_in_order(shown.over, shown.under, high.over, high.under, 1_000_000 + ppm, 1_000_000)
}
