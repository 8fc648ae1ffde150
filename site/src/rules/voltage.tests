import ./breadboard { Drift, measure, most_volts }
import ./samples { circuit_of, ohms, pair }

test "the input's current raises what the top sees, and isn't counted on to lower the bottom's" {
  // The top is 1010 Ω over 990 ∥ 990 Ω, and the bottom is 1010 Ω under 990 Ω.
  var circuit = circuit_of(3010, 3300)
  circuit.input.milliohms = 990_000
  expect nanovolts_in_each(pair(1000, 1000), circuit) == [2_020_000_000, 1_520_050_000]
}

test "each of a series pair sees most while its partner is low" {
  divider = Divider {
    top: :series(ohms(1000), ohms(980, tolerance: :ten_percent)),
    bottom: :single(ohms(10)),
  }

  expect nanovolts_in_each(divider, circuit_of(100_000, 3300)).map(it => it / 1_000_000)
    == [53_104, 51_879, 536]
}

test "each resistor's voltage is the most at any corner, and no build in between has more" (
  divider: Divider,
  circuit: Circuit,
  drifts: [Drift; 4],
  lighter: u8,
) {
  found = nanovolts_in_each(divider, circuit).map(it => F64(it) / 1e9)
  corners = most_volts(divider, circuit)
  load = 1000.0 / F64(circuit.input.milliohms) * F64(lighter) / 255.0
  real = measure(divider, drifts, F64(circuit.battery.full) / 1000.0, load)
  expect found.size == corners.size
  for i, volts in found {
    expect volts.is_near(corners[i], 1.01e-9) and real.volts[i] <= volts * (1.0 + 1e-12)
  }
}
