// One real build of a divider, solved by conductances. It shares nothing with the figures, which
// are checked against it.
import ./divider { Divider, Half }
import ./resistor { Resistor }

// Where a resistor is in its tolerance, from -100 at the low end to 100 at the high end.
pub type Drift = Int where -100 <= it <= 100

// `watts` has each resistor's heat, starting with the top half.
pub data Meters { output_volts: F64, amps: F64, watts: List<F64> }

// The first two drifts are for the top half. With no load, `load_siemens` is 0.
pub fn measure(
  divider: Divider,
  drifts: [Drift; 4],
  battery_volts: F64,
  load_siemens: F64,
) -> Meters {
  top = real_ohms(divider.top, drifts[0], drifts[1])
  bottom = real_ohms(divider.bottom, drifts[2], drifts[3])
  (above, below) = (siemens(divider.top, top), siemens(divider.bottom, bottom))
  total = above + below + load_siemens
  across_top = battery_volts * (below + load_siemens) / total
  output_volts = battery_volts * above / total
  Meters {
    output_volts,
    amps: across_top * above,
    watts: watts(divider.top, top, across_top) + watts(divider.bottom, bottom, output_volts),
  }
}

fn real_ohms(half: Half, first: Drift, second: Drift) -> List<F64> {
  match half {
    :single(only) => [drifted(only, first)]
    :series(a, b) | :parallel(a, b) => [drifted(a, first), drifted(b, second)]
  }
}

fn drifted(resistor: Resistor, drift: Drift) -> F64 {
  F64(resistor.milliohms * (100_000 + drift * resistor.tolerance.per_mille)) / 1e8
}

fn siemens(half: Half, ohms: [F64]) -> F64 {
  if half is :parallel(_, _) { 1.0 / ohms[0] + 1.0 / ohms[1] } else { 1.0 / ohms.sum() }
}

fn watts(half: Half, ohms: [F64], across: F64) -> List<F64> {
  ohms.map(each => {
    share = if half is :series(_, _) { across * each / ohms.sum() } else { across }
    share * share / each
  })
}
