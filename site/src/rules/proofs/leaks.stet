// Which way the output and the drain move with each half, while the pin leaks.
import ../circuit { Circuit }
import ../ohms_law { Fraction, current, femtovolts_per_millivolt, may_leak, output }
import ./fractions { gap, in_order, order_carries, positive_in_order }

pub spec fn outdoes_battery(resistance: Fraction, circuit: Circuit) -> Bool {
  circuit.input.leakage * resistance.over
    > circuit.battery.full * femtovolts_per_millivolt * resistance.under
}

// `top` is between `low_top` and `high_top`, and `bottom` is no more than `high_bottom`.
pub proof fn no_output_is_higher(
  battery: Int,
  leak: Int,
  top: Fraction,
  bottom: Fraction,
  low_top: Fraction,
  high_top: Fraction,
  high_bottom: Fraction,
  circuit: Circuit,
) {
  require battery <= circuit.battery.full and may_leak(leak, circuit)
  require positive_in_order(low_top, top) and positive_in_order(top, high_top)
  require positive_in_order(bottom, high_bottom)

  spec worst_top = if outdoes_battery(high_bottom, circuit) { high_top } else { low_top }
  spec highest = output(circuit.battery.full, worst_top, high_bottom, circuit.input.leakage)
  claim in_order(output(battery, top, bottom, leak), highest) and highest.over > 0

  // The battery and the leak go to their worst first, then the bottom, and then the top.
  (full, most) = (circuit.battery.full, circuit.input.leakage)
  output_follows_bottom(full, most, top, bottom, high_bottom)
  output_follows_top(full, most, low_top, top, high_bottom)
  output_follows_top(full, most, top, high_top, high_bottom)
  (real, moved) = (output(battery, top, bottom, leak), output(full, top, high_bottom, most))
  order_carries(real, output(full, top, bottom, most), moved)
}

pub proof fn no_output_is_lower(
  leak: Int,
  top: Fraction,
  bottom: Fraction,
  high_top: Fraction,
  low_bottom: Fraction,
  high_bottom: Fraction,
  circuit: Circuit,
) {
  require may_leak(leak, circuit) and positive_in_order(top, high_top)
  require positive_in_order(low_bottom, bottom) and positive_in_order(bottom, high_bottom)

  spec worst_bottom = if outdoes_battery(high_top, circuit) { high_bottom } else { low_bottom }
  spec lowest = output(circuit.battery.full, high_top, worst_bottom, -circuit.input.leakage)
  claim in_order(lowest, output(circuit.battery.full, top, bottom, leak))
  claim (lowest.over < 0) == outdoes_battery(high_top, circuit)

  // The leak goes to its worst first, then the top, and then the bottom.
  (full, least) = (circuit.battery.full, -circuit.input.leakage)
  output_follows_top(full, least, top, high_top, bottom)
  output_follows_bottom(full, least, high_top, low_bottom, bottom)
  output_follows_bottom(full, least, high_top, bottom, high_bottom)
  (real, moved) = (output(full, top, bottom, leak), output(full, high_top, bottom, least))
  order_carries(moved, output(full, top, bottom, least), real)
}

pub proof fn no_current_is_higher(
  leak: Int,
  top: Fraction,
  bottom: Fraction,
  low_top: Fraction,
  low_bottom: Fraction,
  high_bottom: Fraction,
  circuit: Circuit,
) {
  require may_leak(leak, circuit) and positive_in_order(low_top, top)
  require positive_in_order(low_bottom, bottom) and positive_in_order(bottom, high_bottom)

  spec worst_bottom = if outdoes_battery(low_top, circuit) { high_bottom } else { low_bottom }
  spec highest = current(circuit.battery.full, low_top, worst_bottom, -circuit.input.leakage)
  claim in_order(current(circuit.battery.full, top, bottom, leak), highest)

  (full, least) = (circuit.battery.full, -circuit.input.leakage)
  current_falls_with_top(full, least, low_top, top, bottom)
  current_follows_bottom(full, least, low_top, low_bottom, bottom)
  current_follows_bottom(full, least, low_top, bottom, high_bottom)
  (real, moved) = (current(full, top, bottom, leak), current(full, low_top, bottom, least))
  order_carries(real, current(full, top, bottom, least), moved)
}

spec fn is_positive(resistance: Fraction) -> Bool { resistance.over > 0 and resistance.under > 0 }

// It has the sign of battery + leak × resistance.
spec fn drive(battery: Int, leak: Int, resistance: Fraction) -> Int {
  battery * femtovolts_per_millivolt * resistance.under + leak * resistance.over
}

// The gap between two outputs, or two currents, is a product of which only `sign` can be negative.
proof fn sign_decides(a: Fraction, b: Fraction, sign: Int, size: Int, step: Int) {
  require a.under > 0 and b.under > 0 and size > 0 and step >= 0
  require gap(a, b) == sign * (size * step)
  claim if sign >= 0 { in_order(a, b) } else { in_order(b, a) }
}

proof fn output_follows_bottom(
  battery: Int,
  leak: Int,
  top: Fraction,
  low: Fraction,
  high: Fraction,
) {
  require is_positive(top) and positive_in_order(low, high)

  spec with_low = output(battery, top, low, leak)
  spec with_high = output(battery, top, high, leak)
  claim if drive(battery, leak, top) >= 0 {
    in_order(with_low, with_high)
  } else {
    in_order(with_high, with_low)
  }

  sign_decides(with_low, with_high, drive(battery, leak, top), top.over, gap(low, high))
}

proof fn output_follows_top(
  battery: Int,
  leak: Int,
  low: Fraction,
  high: Fraction,
  bottom: Fraction,
) {
  require positive_in_order(low, high) and is_positive(bottom)

  spec with_low = output(battery, low, bottom, leak)
  spec with_high = output(battery, high, bottom, leak)
  claim if drive(battery, -leak, bottom) >= 0 {
    in_order(with_high, with_low)
  } else {
    in_order(with_low, with_high)
  }

  sign_decides(with_high, with_low, drive(battery, -leak, bottom), bottom.over, gap(low, high))
}

proof fn current_falls_with_top(
  battery: Int,
  leak: Int,
  low: Fraction,
  high: Fraction,
  bottom: Fraction,
) {
  require leak <= 0 <= battery and positive_in_order(low, high) and is_positive(bottom)

  spec with_low = current(battery, low, bottom, leak)
  spec with_high = current(battery, high, bottom, leak)
  claim in_order(with_high, with_low)

  sign_decides(with_high, with_low, drive(battery, -leak, bottom), bottom.under, gap(low, high))
}

proof fn current_follows_bottom(
  battery: Int,
  leak: Int,
  top: Fraction,
  low: Fraction,
  high: Fraction,
) {
  require is_positive(top) and positive_in_order(low, high)

  spec with_low = current(battery, top, low, leak)
  spec with_high = current(battery, top, high, leak)
  claim if drive(battery, leak, top) >= 0 {
    in_order(with_high, with_low)
  } else {
    in_order(with_low, with_high)
  }

  sign_decides(with_high, with_low, drive(battery, leak, top), top.under, gap(low, high))
}
