import ./circuit { volts }
import ./divider { Half }
import ./drain
import ./figures { Figures }
import ./outlook { together }
import ./resistor { Resistor }
import ./samples { circuit_of, drawer_for, ohms, pair }

fn quick_verdict(divider: Divider, drawer: Drawer, circuit: Circuit) -> Bool {
  Shortcuts.of(circuit).is_accepted(Candidate.of(divider.top), Candidate.of(divider.bottom), drawer)
}

fn quick_error_ppm(divider: Divider, circuit: Circuit) -> Int {
  Shortcuts.of(circuit).error_ppm(Candidate.of(divider.top), Candidate.of(divider.bottom))
}

// The error as the search has it in floats, and as the page shows it.
fn float_errors(divider: Divider, circuit: Circuit) -> [F64; 2] {
  [
    Outlook.of(circuit).least_error(Extremes.of(divider.top), Extremes.of(divider.bottom)),
    Figures.of(divider, circuit).worst_error_volts() / volts(circuit.battery.full),
  ]
}

test "the quick verdict is the exact one" (divider: Divider, circuit: Circuit, is_stocked: Bool) {
  drawer = drawer_for(divider, count: if is_stocked { 1 } else { 0 })
  expect quick_verdict(divider, drawer, circuit) == checks.is_accepted(divider, drawer, circuit)
}

// The top is about half an ohm, and the checks round it down to a microohm.
test "the quick verdict is the exact one for a divider that's only refused by rounding" {
  divider = Divider {
    top: :parallel(Resistor { milliohms: 1002, tolerance: :one_percent }, ohms(1)),
    bottom: :single(ohms(1)),
  }

  var circuit = circuit_of(158, 121, max_microamps: 1_000_000)
  circuit.input.reference_error = 12398
  (top, bottom) = (Extremes.of(divider.top), Extremes.of(divider.bottom))
  expect Shortcuts.of(circuit).standing(top, bottom) == :just_under
  expect not checks.is_accepted(divider, drawer_for(divider), circuit)
  expect not quick_verdict(divider, drawer_for(divider), circuit)
}

test "halves that can only just reach the safe maximum have no hope" {
  halves = together([Half.series(ohms(60), ohms(40)), Half.series(ohms(70), ohms(30))])
  expect Shortcuts.of(circuit_of(2000, 1010, max_microamps: 20_000)).best_score(halves, halves)
    is none
  expect Shortcuts.of(circuit_of(2000, 1011, max_microamps: 20_000)).best_score(halves, halves)
    is not none
}

test "the exact error is within the noise of those in floats" (divider: Divider, circuit: Circuit) {
  exact = accuracy.error_ppm(divider, circuit)
  for error in float_errors(divider, circuit) {
    expect 0 < least_ppm(error) <= exact <= most_ppm(error)
  }

  expect quick_error_ppm(divider, circuit) == exact
}

test "floats settle an error that's nowhere near a round one" {
  // It's 8.346%.
  var circuit = circuit_of(12_000, 3300)
  circuit.input.milliohms = 1_000_000_000
  for error in float_errors(pair(300_000, 100_000), circuit) {
    expect least_ppm(error) == 84_000 and most_ppm(error) == 84_000
  }
}

test "an error that floats can't tell from a round one is settled exactly" {
  // Tolerance makes just 1%, and the ADC and the load add less than 10^-12.
  var circuit = circuit_of(4200, 3300)
  circuit.input.bits = 32
  circuit.input.error_millisteps = 1
  circuit.input.milliohms = Int.max_value()
  expect float_errors(pair(100, 100), circuit).all(error => least_ppm(error) == 10_000)
  expect quick_error_ppm(pair(100, 100), circuit) == 11_000
}

test "the quick drain is never over the exact one" (divider: Divider, circuit: Circuit) {
  nanoamps = drain.nanoamps(divider, circuit)
  amps = Outlook.of(circuit).least_drain(Extremes.of(divider.top), Extremes.of(divider.bottom))
  expect 0 <= nanoamps - least_nanoamps(amps) <= 1 + nanoamps / 500_000_000_000
}
