part of voltage

// That build may occur, and no other puts more across the resistor.
proof fn worst_build_decides(limit: Int, divider: Divider, circuit: Circuit, place: Int) {
  spec most = across(divider, worst_for(divider, circuit, place, 1), place)
  spec full = circuit.battery.full
  claim never_sees_over(limit, divider, circuit, place) == sees_at_most(limit, full, most)

  prove may_build(worst_for(divider, circuit, place, 1), divider, circuit)
  if sees_at_most(limit, full, most) {
    prove every real: Build {
      if may_build(real, divider, circuit) {
        sees_at_most(limit, full, across(divider, real, place))
      }
    } by {
      if may_build(real, divider, circuit) { no_build_is_worse(divider, circuit, place, 1, real) }
    }
  }
}
