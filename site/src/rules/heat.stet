// The heat in each resistor at its marked value, with a full battery. The figures are floats, but
// whether they're within the limit is decided in exact fractions.
import ./circuit { Circuit, volts }
import ./divider { Divider, Half }
import ./exact { Exact }
import ./figures { Figures }
import ./ohms_law { as_marked, is_within_half, may_load, never_overheats }
import ./proofs/builds { no_build_is_worse, worst_for }
import ./resistor { Resistor }
import ./span { Span }

part proofs/heat

// Lists watts in the order of `Divider.resistors`. The top half is hottest while the input draws
// current, and the bottom half while it doesn't.
pub fn watts_in_each(divider: Divider, circuit: Circuit) -> List<F64> {
  figures = Figures.of(divider, circuit)
  full = volts(circuit.battery.full)
  watts_in_half(divider.top, full * (1.0 - figures.loaded_ratio()))
    + watts_in_half(divider.bottom, full * figures.marked_ratio())
}

// Half of the rating is the usual margin, and is more than tolerance can add.
pub fn allowed_watts(circuit: Circuit) -> F64 { circuit.rating.watts() / 2.0 }

pub fn runs_cool(divider: Divider, circuit: Circuit) -> Bool {
  claim never panics except ["deep recursion"]
  claim terminates
  claim result == never_overheats(divider, circuit)

  for place, resistor in divider.resistors() {
    proof worst_load_decides(divider, circuit, place, resistor)
    if not is_cool(resistor, exact.across(divider, circuit, place, 0), circuit) { return false }
  }

  true
}

// `part` is how much of a full battery's voltage is across the resistor.
fn is_cool(resistor: Resistor, part: Exact, circuit: Circuit) -> Bool {
  claim result == is_within_half(
    circuit.rating.microwatts,
    circuit.battery.full,
    part.value(),
    resistor.milliohms,
  )

  millivolts = part.over.mul_int(circuit.battery.full)
  allowed = part.under.mul(part.under).mul_int(resistor.milliohms * circuit.rating.microwatts)
  millivolts.mul(millivolts).mul_int(2 * 1000).compare(allowed) <= 0
}

// Heat grows with the square of the voltage, so this gives a half's hottest resistor at any other.
pub fn peak_watts_at_one_volt(half: Half) -> F64 { watts_in_half(half, 1.0).max() else 0.0 }

fn watts_in_half(half: Half, across: F64) -> List<F64> {
  amps = across / Span.of(half).nominal
  half.resistors().map(resistor => match half {
    :single(_) | :series(_, _) => amps * amps * resistor.ohms()
    :parallel(_, _) => across * across / resistor.ohms()
  })
}
