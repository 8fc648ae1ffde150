// One real build of a divider, solved by conductances. It shares nothing with the figures, which
// are checked against it.
import ./circuit { Circuit }
import ./divider { Divider, Half }
import ./resistor { Resistor }

// Where a resistor is in its tolerance, from -100 at the low end to 100 at the high end.
pub type Drift = Int where -100 <= it <= 100

// `watts` and `volts` have each resistor's, starting with the top half.
pub data Meters { output_volts: F64, amps: F64, watts: List<F64>, volts: List<F64> }

// The first two drifts are for the top half. With no load, `load_siemens` is 0. The pin pushes
// out `leak_amps`.
pub fn measure(
  divider: Divider,
  drifts: [Drift; 4],
  battery_volts: F64,
  load_siemens: F64,
  leak_amps: F64 = 0.0,
) -> Meters {
  top = real_ohms(divider.top, drifts[0], drifts[1])
  bottom = real_ohms(divider.bottom, drifts[2], drifts[3])
  (above, below) = (siemens(divider.top, top), siemens(divider.bottom, bottom))
  total = above + below + load_siemens
  across_top = (battery_volts * (below + load_siemens) - leak_amps) / total
  output_volts = (battery_volts * above + leak_amps) / total
  volts = shares(divider.top, top, across_top) + shares(divider.bottom, bottom, output_volts)
  ohms = top + bottom
  Meters {
    output_volts,
    amps: across_top * above,
    watts: List.filled_by(volts.size, i => volts[i] * volts[i] / ohms[i]),
    volts,
  }
}

fn real_ohms(half: Half, first: Drift, second: Drift) -> List<F64> {
  match half {
    :single(only) => [drifted(only, first)]
    :series(a, b) | :parallel(a, b) => [drifted(a, first), drifted(b, second)]
  }
}

fn drifted(resistor: Resistor, drift: Drift) -> F64 {
  F64(resistor.milliohms * (100_000 + drift * resistor.tolerance.per_mille)) / 1e8
}

fn siemens(half: Half, ohms: [F64]) -> F64 {
  if half is :parallel(_, _) { 1.0 / ohms[0] + 1.0 / ohms[1] } else { 1.0 / ohms.sum() }
}

fn shares(half: Half, ohms: [F64], across: F64) -> List<F64> {
  ohms.map(each => if half is :series(_, _) { across * each / ohms.sum() } else { across })
}

// The most volts across each resistor, from trying both ends of every tolerance, loaded and not.
pub fn most_volts(divider: Divider, circuit: Circuit) -> List<F64> {
  full = F64(circuit.battery.full) / 1000.0
  var most = divider.resistors().map(_ => 0.0)
  for corner in 0..16 {
    drift = [0, 1, 2, 3].map(place => corner / 2.pow(place) % 2 * 200 - 100)
    for load in [0.0, 1000.0 / F64(circuit.input.milliohms)] {
      real = measure(divider, [drift[0], drift[1], drift[2], drift[3]], full, load)
      for i, volts in real.volts { most[i] = max(most[i], volts) }
    }
  }

  most
}

// Every build with each resistor at an end of its tolerance, under each of the loads, and with the
// pin leaking all that it may in each direction.
pub fn corners(
  divider: Divider,
  circuit: Circuit,
  battery_volts: F64,
  loads: [F64],
) -> List<Meters> {
  leak = F64(circuit.input.leakage) / 1e9
  var found = List<Meters>()
  for corner in 0..16 {
    drift = [0, 1, 2, 3].map(place => corner / 2.pow(place) % 2 * 200 - 100)
    for load in loads {
      for amps in [-leak, leak] {
        drifts: [Drift; 4] = [drift[0], drift[1], drift[2], drift[3]]
        found.push(measure(divider, drifts, battery_volts, load, leak_amps: amps))
      }
    }
  }

  found
}

pub fn asleep_or_awake(circuit: Circuit) -> List<F64> {
  [0.0, 1000.0 / F64(circuit.input.milliohms)]
}

// The lightest and the heaviest load during a reading.
pub fn while_reading(circuit: Circuit) -> List<F64> {
  lightest = circuit.input.highest_milliohms.map(it => 1000.0 / F64(it)) else 0.0
  [lightest, 1000.0 / F64(circuit.input.milliohms)]
}

pub fn firmware_ratio(divider: Divider, circuit: Circuit) -> F64 {
  loads: List<F64> = if circuit.input.highest_milliohms is none {
    [0.0]
  } else {
    while_reading(circuit)
  }

  loads.sum(load => measure(divider, [0; 4], 1.0, load).output_volts) / F64(loads.size)
}

// What the firmware makes of a battery at every corner, as if the ADC's scale had no ends.
pub fn readings(divider: Divider, circuit: Circuit, battery_volts: F64) -> List<F64> {
  input = circuit.input
  (steps, full_scale) = ((2.0).powi(input.bits), F64(input.full_scale) / 1000.0)
  ratio = firmware_ratio(divider, circuit)
  var found = List<F64>()
  for real in corners(divider, circuit, battery_volts, while_reading(circuit)) {
    for off in [-input.reference_error, input.reference_error] {
      count = real.output_volts / (full_scale * (1.0 + F64(off) / 100_000.0)) * steps
      for millisteps in [-input.error_millisteps, input.error_millisteps] {
        found.push((count + F64(millisteps) / 1000.0) * full_scale / steps / ratio)
      }
    }
  }

  found
}
