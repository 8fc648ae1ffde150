import ./breadboard { asleep_or_awake, corners }
import ./circuit { PositiveMillivolts, max_leakage }
import ./samples { circuit_of, ohms, pair }

fn peak_microvolts(divider: Divider, battery: Int, leakage: Int = 0) -> Int {
  var circuit = circuit_of(battery, 3300)
  circuit.input.leakage = leakage
  peak_nanovolts(divider, circuit) / 1000
}

test "a divider that's safe by its marked values may not be by its tolerance" {
  // 6.58 V halves to 3.29 V, but 1% resistors can make that 3.3229 V.
  expect peak_microvolts(pair(10_000, 10_000), 6580) == 3_322_900
  expect not is_safe(pair(10_000, 10_000), circuit_of(6580, 3300))
}

test "an output that just reaches the safe maximum isn't under it" {
  expect not is_safe(pair(10_000, 10_000), circuit_of(10_000, 5050))
  expect is_safe(pair(10_000, 10_000), circuit_of(10_000, 5051))
}

test "a heavy load doesn't make a divider safe" {
  var circuit = circuit_of(12_000, 3300)
  circuit.input.milliohms = 1_000_000
  expect not is_safe(pair(100_000, 100_000), circuit)
}

test "each resistor of a pair brings its own tolerance" {
  // The top is at least 950 + 990 Ω, and the bottom at most 1100 ∥ 1010 Ω, or 526.54 Ω.
  divider = Divider {
    top: :series(ohms(1000, tolerance: :five_percent), ohms(1000)),
    bottom: :parallel(ohms(1000, tolerance: :ten_percent), ohms(1000)),
  }

  expect peak_microvolts(divider, 10_000) == 2_134_732
}

test "the peak is between nothing and the battery's voltage" (
  divider: Divider,
  battery: PositiveMillivolts,
) {
  expect 0 <= peak_microvolts(divider, battery) <= battery * 1000
}

test "the largest values don't overflow" {
  largest = ohms(100_000_000, tolerance: :ten_percent)
  divider = Divider { top: :parallel(largest, largest), bottom: :series(largest, largest) }
  expect peak_microvolts(divider, 1_000_000) == 830_188_679
  expect peak_microvolts(
    Divider { ..divider, top: divider.bottom },
    1_000_000,
    leakage: max_leakage,
  ) == 110_500_000_000
}

test "a pin that lifts the output above the battery does so most with the top half high" {
  // These are (4.2 + 0.99) V × 1.01 / 2, and (4.2 + 5.05) V / 2.
  expect peak_microvolts(pair(1_000_000, 1_000_000), 4200, leakage: 1000) == 2_620_950
  expect peak_microvolts(pair(1_000_000, 1_000_000), 4200, leakage: 5000) == 4_625_000
}

// A microohm is up to three millionths of a half.
test "the peak is the most at any corner" (divider: Divider, circuit: Circuit) {
  builds = corners(divider, circuit, F64(circuit.battery.full) / 1000.0, asleep_or_awake(circuit))
  most = (builds.map(it => it.output_volts).max() else 0.0) * 1e9
  expect most * (1.0 - 1e-12) - 1.0 <= F64(peak_nanovolts(divider, circuit)) <= most * (1.0 + 5e-6)
}
