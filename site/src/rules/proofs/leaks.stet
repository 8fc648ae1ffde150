// Which way the output and the drain move with each half, while the pin leaks.
import ../circuit { Circuit }
import ../ohms_law { Fraction, femtovolts_per_millivolt }

pub spec fn outdoes_battery(resistance: Fraction, circuit: Circuit) -> Bool {
  circuit.input.leakage * resistance.over
    > circuit.battery.full * femtovolts_per_millivolt * resistance.under
}
