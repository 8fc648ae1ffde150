// How many of the ADC's steps there are between an empty battery and a full one.
import ./circuit { Circuit }
import ./divider { Divider }
import ./exact { Exact }
import ./ohms_law { Fraction, firmware_ratio }

// It's at the firmware's ratio, and rounded down.
pub fn steps_used(divider: Divider, circuit: Circuit) -> Int {
  spec assumed = firmware_ratio(divider, circuit)
  spec whole = circuit.input.full_scale * assumed.under
  spec used = on_scale(circuit.battery.full, assumed, circuit)
    - on_scale(circuit.battery.empty, assumed, circuit)
  claim result * whole <= used * (1 << circuit.input.bits) < (result + 1) * whole

  // It never counts steps that the ADC doesn't have.
  claim 0 <= result <= 1 << circuit.input.bits

  // All three are in millivolts at the input, times `ratio.under`.
  ratio = exact.firmware_ratio(divider, circuit)
  scale = ratio.under.mul_int(circuit.input.full_scale)
  (empty, full) =
    (ratio.over.mul_int(circuit.battery.empty), ratio.over.mul_int(circuit.battery.full))
  if empty.compare(scale) >= 0 { return 0 }

  span = if full.compare(scale) < 0 { full.sub(empty) } else { scale.sub(empty) }
  Exact { over: span, under: scale }.part_of_rounded_down(circuit.input.steps())
}

// The millivolts that the ADC reads for a battery's, times `ratio.under`.
spec fn on_scale(battery: Int, ratio: Fraction, circuit: Circuit) -> Int {
  min(battery * ratio.over, circuit.input.full_scale * ratio.under)
}
