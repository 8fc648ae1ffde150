// The heat in each resistor at its marked value, with a full battery.
import ./circuit { Circuit, volts }
import ./divider { Divider, Half }
import ./figures { Figures }
import ./span { Span }

// Lists watts in the order of `Divider.resistors`. The top half is hottest while the input draws
// current, and the bottom half while it doesn't.
pub fn watts_in_each(divider: Divider, circuit: Circuit) -> List<F64> {
  figures = Figures.of(divider, circuit)
  full = volts(circuit.battery.full)
  watts_in_half(divider.top, full * (1.0 - figures.loaded_ratio()))
    + watts_in_half(divider.bottom, full * figures.marked_ratio())
}

// Half of the rating is the usual margin, and is more than tolerance can add.
pub fn allowed_watts(circuit: Circuit) -> F64 { circuit.rating.watts() / 2.0 }

pub fn runs_cool(divider: Divider, circuit: Circuit) -> Bool {
  watts_in_each(divider, circuit).all(watts => watts <= allowed_watts(circuit))
}

// Heat grows with the square of the voltage, so this gives a half's hottest resistor at any other.
pub fn peak_watts_at_one_volt(half: Half) -> F64 { watts_in_half(half, 1.0).max() else 0.0 }

fn watts_in_half(half: Half, across: F64) -> List<F64> {
  amps = across / Span.of(half).nominal
  half.resistors().map(resistor => match half {
    :single(_) | :series(_, _) => amps * amps * resistor.ohms()
    :parallel(_, _) => across * across / resistor.ohms()
  })
}
