part of accuracy

spec fn highest_conditions(divider: Divider, circuit: Circuit) -> Conditions {
  Conditions {
    top: at_end(divider.top, -1),
    bottom: at_end(divider.bottom, 1),
    load: none,
    millisteps: circuit.input.error_millisteps,
  }
}

spec fn lowest_conditions(divider: Divider, circuit: Circuit) -> Conditions {
  Conditions {
    top: at_end(divider.top, 1),
    bottom: at_end(divider.bottom, -1),
    load: circuit.input.milliohms,
    millisteps: -circuit.input.error_millisteps,
  }
}

spec fn extremes_are_within(ppm: Int, divider: Divider, circuit: Circuit) -> Bool {
  is_within(ppm, reading_in(highest_conditions(divider, circuit), divider, circuit))
    and is_within(ppm, reading_in(lowest_conditions(divider, circuit), divider, circuit))
}

// Both extremes may occur, and every other reading is between them.
proof fn extremes_decide(ppm: Int, divider: Divider, circuit: Circuit) {
  claim is_good_to(ppm, divider, circuit) == extremes_are_within(ppm, divider, circuit)

  (lowest, highest) = (lowest_conditions(divider, circuit), highest_conditions(divider, circuit))
  prove may_occur(lowest, divider, circuit) and may_occur(highest, divider, circuit)
  if extremes_are_within(ppm, divider, circuit) {
    prove every real: Conditions {
      if may_occur(real, divider, circuit) { is_within(ppm, reading_in(real, divider, circuit)) }
    } by {
      if may_occur(real, divider, circuit) {
        ratio_is_between(real, divider, circuit)
        reading_grows(lowest, real, divider, circuit)

        // It's no higher than the highest, by the same argument.
        reading_grows(real, highest, divider, circuit)
        between_is_within(
          ppm,
          reading_in(lowest, divider, circuit),
          reading_in(real, divider, circuit),
          reading_in(highest, divider, circuit),
        )
      }
    }
  }
}

proof fn ratio_is_between(real: Conditions, divider: Divider, circuit: Circuit) {
  require may_occur(real, divider, circuit)
  claim in_order(
    real_ratio(lowest_conditions(divider, circuit), divider),
    real_ratio(real, divider),
  )
  claim in_order(
    real_ratio(real, divider),
    real_ratio(highest_conditions(divider, circuit), divider),
  )

  half_is_between(divider.top, real.top)
  half_is_between(divider.bottom, real.bottom)
  top = resistance(divider.top, real.top)
  bottom = resistance(divider.bottom, real.bottom)
  low = resistance(divider.bottom, at_end(divider.bottom, -1))
  high = resistance(divider.bottom, at_end(divider.bottom, 1))
  least_load = circuit.input.milliohms * 1000
  below = if real.load is some(milliohms) { with_load(bottom, milliohms * 1000) } else { bottom }
  if real.load is some(milliohms) {
    loaded_grows(low, bottom, least_load, milliohms * 1000)
    load_lowers(bottom, high, milliohms * 1000)
  } else {
    // With no load, it's above any loaded one.
    load_lowers(low, bottom, least_load)
  }

  ratio_grows(
    resistance(divider.top, at_end(divider.top, 1)),
    with_load(low, least_load),
    top,
    below,
  )
  ratio_grows(top, below, resistance(divider.top, at_end(divider.top, -1)), high)
}

proof fn seen_grows(a: Fraction, b: Fraction, fewer: Int, more: Int, circuit: Circuit) {
  require in_order(a, b) and fewer <= more
  claim in_order(as_seen(a, fewer, circuit), as_seen(b, more, circuit))
}

proof fn reading_grows(a: Conditions, b: Conditions, divider: Divider, circuit: Circuit) {
  require in_order(real_ratio(a, divider), real_ratio(b, divider)) and a.millisteps <= b.millisteps
  claim in_order(reading_in(a, divider, circuit), reading_in(b, divider, circuit))

  seen_grows(real_ratio(a, divider), real_ratio(b, divider), a.millisteps, b.millisteps, circuit)
  scaling_keeps_order(
    as_seen(real_ratio(a, divider), a.millisteps, circuit),
    as_seen(real_ratio(b, divider), b.millisteps, circuit),
    marked_ratio(divider).under,
    marked_ratio(divider).over,
  )
}

proof fn between_is_within(ppm: Int, low: Fraction, shown: Fraction, high: Fraction) {
  require in_order(low, shown) and in_order(shown, high)
  require is_within(ppm, low) and is_within(ppm, high)
  claim is_within(ppm, shown)

  fractions_in_order(1_000_000 - ppm, 1_000_000, low.over, low.under, shown.over, shown.under)
  fractions_in_order(shown.over, shown.under, high.over, high.under, 1_000_000 + ppm, 1_000_000)
}
