// The checks that a divider has to pass, whether the search found it or a person chose it.
import ./circuit { Circuit, Millivolts }
import ./divider { Divider }
import ./drain
import ./drawer { Drawer }
import ./heat
import ./ohms_law {
  Measured, is_under, may_leak, may_measure, may_top_out_at, never_breaks_down, never_drains_over,
  never_overheats, output, resistance, with_load,
}
import ./safety
import ./voltage

// The most serious comes first.
pub type Check = safe | voltage | in_stock | in_range | drain | heat

pub fn Check.passes(self, divider: Divider, drawer: Drawer, circuit: Circuit) -> Bool {
  match self {
    :safe => safety.is_safe(divider, circuit)
    :voltage => voltage.is_within_rating(divider, circuit)
    :in_stock => drawer.can_build(divider)
    :in_range => is_in_range(divider, circuit)
    :drain => drain.nanoamps(divider, circuit) <= circuit.max_nanoamps
    :heat => heat.runs_cool(divider, circuit)
  }
}

// Past the full scale a reading stops rising, so none of the errors in `Figures` holds.
pub fn is_in_range(divider: Divider, circuit: Circuit) -> Bool {
  claim result == every full_scale: Int {
    if may_top_out_at(full_scale, circuit) { safety.stays_under(divider, circuit, full_scale) }
  }

  safety.stays_under(divider, circuit, circuit.input.lowest_full_scale())
}

pub fn is_accepted(divider: Divider, drawer: Drawer, circuit: Circuit) -> Bool {
  // No check is skipped, and nothing else is held against a divider.
  claim result
    == (safety.is_safe(divider, circuit)
      and drawer.can_build(divider)
      and never_breaks_down(divider, circuit)
      and is_in_range(divider, circuit)
      and never_drains_over(circuit.max_nanoamps, divider, circuit)
      and never_overheats(divider, circuit))

  Check.all.all(check => check.passes(divider, drawer, circuit))
}

pub fn failed(divider: Divider, drawer: Drawer, circuit: Circuit) -> List<Check> {
  claim result.is_empty() == is_accepted(divider, drawer, circuit)

  Check.all.filter(check => not check.passes(divider, drawer, circuit))
}

// An accepted divider keeps the input under its safe maximum and its real full scale, whichever
// resistors come out of the drawer, however charged the battery is, whatever the pin leaks, and
// with any load or none.
pub proof fn accepted_divider_never_harms_or_saturates_the_input(
  divider: Divider,
  drawer: Drawer,
  circuit: Circuit,
  top: Measured,
  bottom: Measured,
  battery: Millivolts,
  load: Int?,
  leak: Int,
  full_scale: Int,
) {
  require is_accepted(divider, drawer, circuit)
  require may_measure(divider.top, top) and may_measure(divider.bottom, bottom)
  require battery <= circuit.battery.full and (load else 1) > 0 and may_leak(leak, circuit)
  require may_top_out_at(full_scale, circuit)

  spec above = resistance(divider.top, top)
  spec below = with_load(resistance(divider.bottom, bottom), load)
  spec seen = output(battery, above, below, leak)
  claim is_under(seen, circuit.input.safe_max * 1_000_000)
  claim is_under(seen, full_scale)

  safety.peak_is_never_passed(
    divider,
    circuit,
    circuit.input.ceiling(),
    top,
    bottom,
    battery,
    load,
    leak,
  )
}
