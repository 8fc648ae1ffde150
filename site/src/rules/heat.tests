import ./samples { circuit_of, ohms, pair }

test "the larger of a series pair is hotter, and the smaller of a parallel pair" {
  // 10 mA flows through 400 Ω, and then through 600 Ω.
  divider = Divider {
    top: :series(ohms(100), ohms(300)),
    bottom: :parallel(ohms(1000), ohms(1500)),
  }

  expect watts_in_each(divider, circuit_of(10_000, 7000)).map(watts => (watts * 1000.0).to_fixed(1))
    == ["10.0", "30.0", "36.0", "24.0"]
}

test "the input's current heats the top half, and isn't counted on to cool the bottom" {
  var circuit = circuit_of(9000, 7000)
  circuit.input.milliohms = 1_000_000
  expect watts_in_each(pair(1000, 1000), circuit).map(watts => (watts * 1000.0).to_fixed(2))
    == ["36.00", "20.25"]
}

test "a resistor may use half of its rating" {
  expect runs_cool(pair(100, 100), circuit_of(7000, 5000))
  expect not runs_cool(pair(100, 100), circuit_of(7100, 5000))
}
