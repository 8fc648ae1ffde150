import ./samples { circuit_of, ohms, pair }

test "a divider that's safe by its marked values may not be by its tolerance" {
  // 6.58 V halves to 3.29 V, but 1% resistors can make that 3.3229 V.
  expect peak_microvolts(pair(10_000, 10_000), 6580) == 3_322_900
  expect not is_safe(pair(10_000, 10_000), circuit_of(6580, 3300))
}

test "an output that just reaches the safe maximum isn't under it" {
  expect not is_safe(pair(10_000, 10_000), circuit_of(10_000, 5050))
  expect is_safe(pair(10_000, 10_000), circuit_of(10_000, 5051))
}

test "a heavy load doesn't make a divider safe" {
  var circuit = circuit_of(12_000, 3300)
  circuit.input.milliohms = 1_000_000
  expect not is_safe(pair(100_000, 100_000), circuit)
}

test "each resistor of a pair brings its own tolerance" {
  // The top is at least 950 + 990 Ω, and the bottom at most 1100 ∥ 1010 Ω, or 526.54 Ω.
  divider = Divider {
    top: :series(ohms(1000, tolerance: :five_percent), ohms(1000)),
    bottom: :parallel(ohms(1000, tolerance: :ten_percent), ohms(1000)),
  }

  expect peak_microvolts(divider, 10_000) == 2_134_732
}

test "the peak is between nothing and the battery's voltage" (
  divider: Divider,
  battery: Millivolts,
) {
  expect 0 <= peak_microvolts(divider, battery) <= battery * 1000
}

test "the largest values don't overflow" {
  largest = ohms(100_000_000, tolerance: :ten_percent)
  divider = Divider { top: :parallel(largest, largest), bottom: :series(largest, largest) }
  expect peak_microvolts(divider, 1_000_000) == 830_188_679
}
