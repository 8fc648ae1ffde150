import ./breadboard { most_volts }
import ./circuit { VoltageRating }
import ./samples { circuit_of, drawer_for, drawer_of, ohms, pair }

test "each check fails for its own reason" {
  drawer = drawer_of([(ohms(100), 2), (ohms(10_000), 2)])
  expect failed(pair(10_000, 10_000), drawer, circuit_of(4200, 3300)).is_empty()
  expect failed(pair(22_000, 10_000), drawer, circuit_of(4200, 3300)) == [Check.in_stock]
  expect failed(pair(100, 100), drawer, circuit_of(4200, 3300)) == [Check.drain]
  expect failed(pair(100, 100), drawer, circuit_of(9000, 5000, max_microamps: 99_000))
    == [Check.heat]
}

test "the safe maximum and the full scale are separate limits" {
  drawer = drawer_of([(ohms(10_000), 2)])
  var circuit = circuit_of(4200, 3300)
  circuit.input.full_scale = 1100
  expect failed(pair(10_000, 10_000), drawer, circuit) == [Check.in_range]
  circuit.input.full_scale = 5000
  circuit.input.safe_max = 2000
  expect failed(pair(10_000, 10_000), drawer, circuit) == [Check.safe]
}

test "a drain that's only within the limit at marked values is refused" {
  drawer = drawer_of([(ohms(10_000), 2)])
  expect not is_accepted(pair(10_000, 10_000), drawer, circuit_of(4000, 3300, max_microamps: 201))
  expect is_accepted(pair(10_000, 10_000), drawer, circuit_of(4000, 3300, max_microamps: 203))
}

test "an output that just reaches the full scale isn't under it" {
  drawer = drawer_of([(ohms(10_000), 2)])
  var circuit = circuit_of(10_000, 6000)
  circuit.input.full_scale = 5050
  expect failed(pair(10_000, 10_000), drawer, circuit) == [Check.in_range]
  circuit.input.full_scale = 5051
  expect failed(pair(10_000, 10_000), drawer, circuit).is_empty()
}

test "the reference's error lowers the full scale, and not the safe maximum" {
  // The peak is 5.05 V, which is 80% of 6.3125 V.
  drawer = drawer_of([(ohms(10_000), 2)])
  var circuit = circuit_of(10_000, 5051)
  circuit.input.reference_error = 20_000
  circuit.input.full_scale = 6312
  expect failed(pair(10_000, 10_000), drawer, circuit) == [Check.in_range]
  circuit.input.full_scale = 6313
  expect failed(pair(10_000, 10_000), drawer, circuit).is_empty()
}

test "a drain may reach its limit, but not pass it by a nanoamp" {
  // 4 V over 9.9 kΩ and then 9.9 kΩ ∥ 10 MΩ is 202,120.1 nA.
  drawer = drawer_of([(ohms(10_000), 2)])
  var circuit = circuit_of(4000, 3300)
  circuit.max_nanoamps = 202_121
  expect failed(pair(10_000, 10_000), drawer, circuit).is_empty()
  circuit.max_nanoamps = 202_120
  expect failed(pair(10_000, 10_000), drawer, circuit) == [Check.drain]
}

test "heat is judged at marked values" {
  // Each takes 124.96 mW as marked, and would take 139 mW if both were 90 Ω.
  part = ohms(100, tolerance: :ten_percent)
  (divider, drawer) =
    (Divider { top: :single(part), bottom: :single(part) }, drawer_of([(part, 2)]))
  expect failed(divider, drawer, circuit_of(7070, 5000, max_microamps: 100_000)).is_empty()
  expect failed(divider, drawer, circuit_of(7072, 5000, max_microamps: 100_000)) == [Check.heat]
}

// The other limits are too wide to matter, but for the heat.
test "a divider is accepted just down to the voltage that its builds can reach" (
  divider: Divider,
  full: Millivolts,
) {
  drawer = drawer_for(divider)
  var circuit = circuit_of(full.clamp(1, 999_999), 1_000_000, max_microamps: 2_000_000_000)
  millivolts = (most_volts(divider, circuit).max() else 0.0) * 1000.0
  circuit.voltage_rating = (millivolts * (1.0 + 1e-9)).ceil().to_int_clamped()
  expect is_accepted(divider, drawer, circuit) == heat.runs_cool(divider, circuit)
  circuit.voltage_rating =
    VoltageRating.of((millivolts * (1.0 - 1e-9)).floor().to_int_clamped()) else return
  expect not is_accepted(divider, drawer, circuit)
}

test "a highest resistance changes none of the checks" (divider: Divider, circuit: Circuit) {
  drawer = drawer_for(divider)
  var known = circuit, unknown = circuit
  known.input.highest_milliohms = circuit.input.milliohms
  unknown.input.highest_milliohms = none
  expect failed(divider, drawer, known) == failed(divider, drawer, unknown)
}
