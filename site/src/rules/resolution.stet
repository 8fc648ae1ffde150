// How many of the ADC's steps there are between an empty battery and a full one.
import ./circuit { Circuit, volts }
import ./divider { Divider }
import ./figures { Figures }
import ./ohms_law { Fraction, at_end, output_ratio, resistance }

// It's at the marked ratio, and rounded down.
pub fn steps_used(divider: Divider, circuit: Circuit) -> Int {
  spec marked = output_ratio(
    resistance(divider.top, at_end(divider.top, 0)),
    resistance(divider.bottom, at_end(divider.bottom, 0)),
  )
  spec whole = circuit.input.full_scale * marked.under
  spec used = on_scale(circuit.battery.full, marked, circuit)
    - on_scale(circuit.battery.empty, marked, circuit)
  claim result * whole <= used * (1 << circuit.input.bits) < (result + 1) * whole

  // It never counts steps that the ADC doesn't have.
  claim 0 <= result <= 1 << circuit.input.bits

  span = volts(circuit.battery.full - circuit.battery.empty)
  (span / Figures.of(divider, circuit).resolution()).floor().to_int_clamped()
}

// The millivolts that the ADC reads for a battery's, times `ratio.under`.
spec fn on_scale(battery: Int, ratio: Fraction, circuit: Circuit) -> Int {
  min(battery * ratio.over, circuit.input.full_scale * ratio.under)
}
