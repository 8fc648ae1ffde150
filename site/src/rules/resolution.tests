import ./samples { circuit_of, pair }

// A 12-bit ADC of 4.096 V behind a halving divider has a step for every 2 mV, up to 8.192 V.
test "each whole step on the scale is counted, and no other" (empty: u16, more: u16) {
  (low, high) = (Int(empty) / 4, Int(empty) / 4 + Int(more) / 4 + 1)
  var circuit = circuit_of(high, 4096)
  circuit.battery.empty = low
  expect steps_used(pair(10_000, 10_000), circuit) == (min(high, 8192) - min(low, 8192)) / 2
}

test "a range of a whole number of steps doesn't lose one to rounding" {
  var circuit = circuit_of(8192, 4096)
  for steps in 0..=4096 {
    circuit.battery.empty = 8192 - 2 * steps
    expect steps_used(pair(10_000, 10_000), circuit) == steps
  }
}
