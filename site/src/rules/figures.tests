import ./breadboard { Drift, asleep_or_awake, corners, measure, while_reading }
import ./drain
import ./samples { circuit_of, ohms, pair }

// 300 kΩ over 100 kΩ, from 12 V into an input of 1 MΩ. The answers were worked out by hand.
fn quarter() -> Figures {
  var circuit = circuit_of(12_000, 3300)
  circuit.input.milliohms = 1_000_000_000
  Figures.of(pair(300_000, 100_000), circuit)
}

test "loading pulls the ratio down, and tolerance spreads it" {
  expect quarter().marked_ratio() == 0.25
  expect quarter().loaded_ratio().is_near(1.0 / 4.3, 1e-12)
  expect quarter().highest_ratio().is_near(101.0 / 398.0, 1e-12)
  expect quarter().lowest_ratio().is_near(0.229168, 1e-6)
}

test "the error adds half a step to tolerance and loading" {
  expect quarter().resolution().is_near(0.00322266, 1e-8)
  expect quarter().most_over(12.0).is_near(0.182516, 1e-6)
  expect quarter().most_under(12.0).is_near(1.001535, 1e-6)
}

test "an ADC's error is scaled up by the divider" {
  var figures = quarter()
  figures.circuit.input.error_millisteps = 3000
  expect figures.adc_error().is_near(0.00966797, 1e-8)
  expect figures.most_over(12.0).is_near(0.190572, 1e-6)
}

test "the drain is worked out with both halves low and the input connected" {
  expect drain.nanoamps(pair(300_000, 100_000), quarter().circuit) == 31_002
  expect quarter().hours_to_empty().is_near(32_256.8, 0.1)
}

test "a pin that pulls the output below 0 V drains most while it sleeps, with the bottom high" {
  // It's (12 V + 100 µA × 101 kΩ) / (297 kΩ + 101 kΩ).
  var circuit = quarter().circuit
  circuit.input.leakage = 100_000
  expect drain.nanoamps(pair(300_000, 100_000), circuit) == 55_528
}

test "a pair's span comes from the ends of both of its resistors" {
  (tight, loose) = (ohms(1000), ohms(3000, tolerance: :ten_percent))
  expect Span.of(:series(tight, loose)).low.is_near(3690.0, 1e-9)
  expect Span.of(:parallel(tight, loose)).nominal == 750.0
  expect Span.of(:parallel(tight, loose)).high.is_near(773.318, 1e-3)
}

test "any divider in any circuit has figures" (divider: Divider, circuit: Circuit) {
  figures = Figures.of(divider, circuit)
  expect 0.0 < figures.lowest_ratio() <= figures.firmware_ratio() <= figures.highest_ratio()
  expect figures.worst_error_volts() > 0.0 and drain.nanoamps(divider, circuit) > 0
}

fn load_siemens(circuit: Circuit) -> F64 { 1000.0 / F64(circuit.input.milliohms) }

fn is_close(found: F64, wanted: F64) -> Bool { found.is_near(wanted, wanted * 1e-12) }

test "the ratios and the drain are those of real builds" (divider: Divider, circuit: Circuit) {
  (figures, load) = (Figures.of(divider, circuit), load_siemens(circuit))
  expect is_close(figures.marked_ratio(), measure(divider, [0; 4], 1.0, 0.0).output_volts)
  expect is_close(figures.loaded_ratio(), measure(divider, [0; 4], 1.0, load).output_volts)
  expect is_close(
    figures.highest_ratio(),
    measure(divider, [-100, -100, 100, 100], 1.0, while_reading(circuit)[0]).output_volts,
  )
  expect is_close(figures.firmware_ratio(), breadboard.firmware_ratio(divider, circuit))
  expect is_close(
    figures.lowest_ratio(),
    measure(divider, [100, 100, -100, -100], 1.0, load).output_volts,
  )
  full = F64(circuit.battery.full) / 1000.0
  builds = corners(divider, circuit, full, asleep_or_awake(circuit))
  expect is_close(figures.drain_amps(), builds.map(it => it.amps).max() else 0.0)
}

test "no real build drains more than is quoted, or reads outside the error band" (
  divider: Divider,
  circuit: Circuit,
  drifts: [Drift; 4],
  is_loaded: Bool,
  charge: u8,
  leak: Drift,
  reference: Drift,
) {
  figures = Figures.of(divider, circuit)
  battery = circuit.battery.volts_at(F64(charge) / 255.0)
  load = while_reading(circuit)[if is_loaded { 1 } else { 0 }]
  leak_amps = F64(circuit.input.leakage * leak) / 1e11
  real = measure(divider, drifts, battery, load, leak_amps: leak_amps)
  expect real.amps * 1e9 <= F64(drain.nanoamps(divider, circuit)) * (1.0 + 1e-12)

  input = circuit.input
  adc_volts = F64(input.error_millisteps) * F64(input.full_scale) / 1e6 / (2.0).powi(input.bits)
  marked = breadboard.firmware_ratio(divider, circuit)
  seen = real.output_volts / (1.0 + F64(input.reference_error * reference) / 1e7)
  noise = (battery + (seen.abs() + adc_volts) / marked) * 1e-12
  expect (seen + adc_volts) / marked <= battery + figures.most_over(battery) + noise
  expect (seen - adc_volts) / marked >= battery - figures.most_under(battery) - noise
}

test "the error band's edges are the furthest that any corner reads" (
  divider: Divider,
  circuit: Circuit,
  charge: u8,
) {
  figures = Figures.of(divider, circuit)
  battery = circuit.battery.volts_at(F64(charge) / 255.0)
  read = breadboard.readings(divider, circuit, battery)
  (lowest, highest) = (read.min() else 0.0, read.max() else 0.0)
  noise = (battery + highest - lowest) * 1e-12
  expect (battery + figures.most_over(battery)).is_near(highest, noise)
  expect (battery - figures.most_under(battery)).is_near(lowest, noise)
}
