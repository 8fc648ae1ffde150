part of heat

spec fn is_cool_in(
  real: ohms_law.Build,
  divider: Divider,
  circuit: Circuit,
  place: Int,
  resistor: Resistor,
) -> Bool {
  is_within_half(
    circuit.rating.microwatts,
    circuit.battery.full,
    ohms_law.across(divider, real, place),
    resistor.milliohms,
  )
}

proof fn worst_load_decides(divider: Divider, circuit: Circuit, place: Int, resistor: Resistor) {
  spec worst = worst_for(divider, circuit, place, 0)
  claim is_cool_in(worst, divider, circuit, place, resistor) == every load: Int? {
    if may_load(load, circuit) {
      is_cool_in(as_marked(divider, load), divider, circuit, place, resistor)
    }
  }

  if is_cool_in(worst, divider, circuit, place, resistor) {
    prove every load: Int? {
      if may_load(load, circuit) {
        is_cool_in(as_marked(divider, load), divider, circuit, place, resistor)
      }
    } by {
      if may_load(load, circuit) {
        no_build_is_worse(divider, circuit, place, 0, as_marked(divider, load))
      }
    }
  }
}
