part of drain

spec fn thirstiest(divider: Divider, circuit: Circuit) -> Build {
  Build {
    top: at_end(divider.top, -1),
    bottom: at_end(divider.bottom, -1),
    load: circuit.input.milliohms,
  }
}

// That build may occur, and no other has less resistance.
proof fn thirstiest_decides(limit: Int, divider: Divider, circuit: Circuit) {
  spec least = in_all(divider, thirstiest(divider, circuit))
  claim never_drains_over(limit, divider, circuit)
    == draws_at_most(limit, circuit.battery.full, least)

  if draws_at_most(limit, circuit.battery.full, least) {
    prove every real: Build {
      if may_build(real, divider, circuit) {
        draws_at_most(limit, circuit.battery.full, in_all(divider, real))
      }
    } by {
      if may_build(real, divider, circuit) { none_has_less(real, divider, circuit) }
    }
  }
}

proof fn none_has_less(real: Build, divider: Divider, circuit: Circuit) {
  require may_build(real, divider, circuit)

  spec least = thirstiest(divider, circuit)
  claim positive_in_order(in_all(divider, least), in_all(divider, real))

  half_is_between(divider.top, real.top)
  half_is_between(divider.bottom, real.bottom)
  below_is_between(divider, circuit, real, least, Build { ..real, load: none })
  sum_grows(
    resistance(divider.top, least.top),
    below(divider, least),
    resistance(divider.top, real.top),
    below(divider, real),
  )
}
