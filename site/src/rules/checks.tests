import ./samples { circuit_of, drawer_of, ohms, pair }

test "each check fails for its own reason" {
  drawer = drawer_of([(ohms(100), 2), (ohms(10_000), 2)])
  expect failed(pair(10_000, 10_000), drawer, circuit_of(4200, 3300)).is_empty()
  expect failed(pair(22_000, 10_000), drawer, circuit_of(4200, 3300)) == [Check.in_stock]
  expect failed(pair(100, 100), drawer, circuit_of(4200, 3300)) == [Check.drain]
  expect failed(pair(100, 100), drawer, circuit_of(9000, 5000, max_microamps: 99_000))
    == [Check.heat]
}

test "the safe maximum and the full scale are separate limits" {
  drawer = drawer_of([(ohms(10_000), 2)])
  var circuit = circuit_of(4200, 3300)
  circuit.input.full_scale = 1100
  expect failed(pair(10_000, 10_000), drawer, circuit) == [Check.in_range]
  circuit.input.full_scale = 5000
  circuit.input.safe_max = 2000
  expect failed(pair(10_000, 10_000), drawer, circuit) == [Check.safe]
}

test "a drain that's only within the limit at marked values is refused" {
  drawer = drawer_of([(ohms(10_000), 2)])
  expect not is_accepted(pair(10_000, 10_000), drawer, circuit_of(4000, 3300, max_microamps: 201))
  expect is_accepted(pair(10_000, 10_000), drawer, circuit_of(4000, 3300, max_microamps: 203))
}

test "an output that just reaches the full scale isn't under it" {
  drawer = drawer_of([(ohms(10_000), 2)])
  var circuit = circuit_of(10_000, 6000)
  circuit.input.full_scale = 5050
  expect failed(pair(10_000, 10_000), drawer, circuit) == [Check.in_range]
  circuit.input.full_scale = 5051
  expect failed(pair(10_000, 10_000), drawer, circuit).is_empty()
}
