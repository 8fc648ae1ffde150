// The checks that a divider has to pass, whether the search found it or a person chose it.
import ./circuit { Circuit }
import ./divider { Divider }
import ./drawer { Drawer }
import ./figures { Figures }
import ./heat
import ./safety

// The most serious comes first.
pub type Check = safe | in_stock | in_range | drain | heat

pub fn Check.passes(self, divider: Divider, drawer: Drawer, circuit: Circuit) -> Bool {
  match self {
    :safe => safety.is_safe(divider, circuit)
    :in_stock => drawer.can_build(divider)
    :in_range => is_in_range(divider, circuit)
    :drain => Figures.of(divider, circuit).drain_nanoamps() <= circuit.max_nanoamps
    :heat => heat.runs_cool(divider, circuit)
  }
}

// Past the full scale a reading stops rising, so none of the errors in `Figures` holds.
pub fn is_in_range(divider: Divider, circuit: Circuit) -> Bool {
  safety.peak_microvolts(divider, circuit.battery.full) < circuit.input.full_scale * 1000
}

pub fn is_accepted(divider: Divider, drawer: Drawer, circuit: Circuit) -> Bool {
  claim if result {
    safety.is_safe(divider, circuit) and drawer.can_build(divider)
  }

  Check.all.all(check => check.passes(divider, drawer, circuit))
}

pub fn failed(divider: Divider, drawer: Drawer, circuit: Circuit) -> List<Check> {
  claim result.is_empty() == is_accepted(divider, drawer, circuit)

  Check.all.filter(check => not check.passes(divider, drawer, circuit))
}
