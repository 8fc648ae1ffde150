import ./divider { Half }
import ./resistor { Resistor }
import ./samples { circuit_of, ohms, pair, round_error_circuit }

fn loose(value: Int) -> Resistor { ohms(value, tolerance: :ten_percent) }

test "an error is never rounded down" {
  expect [0, 99, 100, 101, 4400, 4401, 9901].map(it => Int(round_up_to_two_figures(it)))
    == [0, 99, 100, 110, 4400, 4500, 10_000]
}

test "the error is the worse of a reading that's over and one that's under" {
  // 300 kΩ over 100 kΩ reads up to 1.521% over. With a load of 1 MΩ, it reads up to 8.346% under.
  var circuit = circuit_of(12_000, 3300)
  circuit.input.milliohms = 1_000_000_000
  expect whole_ppm(pair(300_000, 100_000), circuit) == 83_462
  circuit.input.milliohms = Int.max_value()
  expect whole_ppm(pair(300_000, 100_000), circuit) == 15_210
}

test "an error of just two figures isn't rounded up, however the divider is wired" {
  for bottom in [
    Half.single(loose(3000)),
    Half.series(loose(1800), loose(1200)),
    Half.parallel(loose(12_000), loose(4000)),
  ] {
    expect error_ppm(Divider { top: :single(loose(27_000)), bottom }, round_error_circuit())
      == 200_000
  }
}

test "an error is at least a millionth, and stops at its limit" {
  var circuit = circuit_of(3000, 3300)
  circuit.input.bits = 32
  circuit.input.milliohms = Int.max_value()
  expect error_ppm(pair(1, 100_000_000), circuit) == 1
  circuit.input.error_millisteps = Int.max_value()
  expect error_ppm(pair(100_000_000, 1), circuit) == max_ppm
}
