import ./breadboard { measure }
import ./circuit { Rating }
import ./samples { circuit_of, ohms, pair }

test "the larger of a series pair is hotter, and the smaller of a parallel pair" {
  // 10 mA flows through 400 Ω, and then through 600 Ω.
  divider = Divider {
    top: :series(ohms(100), ohms(300)),
    bottom: :parallel(ohms(1000), ohms(1500)),
  }

  expect watts_in_each(divider, circuit_of(10_000, 7000)).map(watts => (watts * 1000.0).to_fixed(1))
    == ["10.0", "30.0", "36.0", "24.0"]
}

test "the input's current heats the top half, and isn't counted on to cool the bottom" {
  var circuit = circuit_of(9000, 7000)
  circuit.input.milliohms = 1_000_000
  expect watts_in_each(pair(1000, 1000), circuit).map(watts => (watts * 1000.0).to_fixed(2))
    == ["36.00", "20.25"]
}

test "a resistor may use half of its rating" {
  expect runs_cool(pair(100, 100), circuit_of(7000, 5000))
  expect not runs_cool(pair(100, 100), circuit_of(7100, 5000))
}

test "each resistor's heat is the most that it takes as marked, loaded or not" (
  divider: Divider,
  circuit: Circuit,
) {
  full = F64(circuit.battery.full) / 1000.0
  loaded = measure(divider, [0; 4], full, 1000.0 / F64(circuit.input.milliohms)).watts
  unloaded = measure(divider, [0; 4], full, 0.0).watts
  found = watts_in_each(divider, circuit)
  expect found.size == loaded.size
  for i, watts in found {
    expect watts.is_near(max(loaded[i], unloaded[i]), watts * 1e-6)
  }
}

// At worst its voltage is up by 1.1 / 0.9 and its resistance down by a tenth, which is 1.66 times
// the heat. So one that's within half of its rating as marked is never past its whole rating.
test "tolerance never adds two thirds to a resistor's heat" (
  divider: Divider,
  circuit: Circuit,
  is_loaded: Bool,
) {
  full = F64(circuit.battery.full) / 1000.0
  load = if is_loaded { 1000.0 / F64(circuit.input.milliohms) } else { 0.0 }
  marked = watts_in_each(divider, circuit)
  for corner in 0..81 {
    drift = [0, 1, 2, 3].map(place => (corner / 3.pow(place) % 3 - 1) * 100)
    real = measure(divider, [drift[0], drift[1], drift[2], drift[3]], full, load)
    for i, watts in real.watts { expect watts <= marked[i] * 1.66 }
  }
}

test "every rating is what its label says" {
  for rating in Rating.all {
    expect rating.label == if rating.watts() == 1.0 { "1 W" } else { "1/{1.0 / rating.watts()} W" }
  }
}
