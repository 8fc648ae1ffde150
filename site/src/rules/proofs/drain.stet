part of drain

spec fn thirstiest(divider: Divider, circuit: Circuit) -> Build {
  top = at_end(divider.top, -1)
  if outdoes_battery(resistance(divider.top, top), circuit) {
    Build { top, bottom: at_end(divider.bottom, 1), load: none }
  } else {
    Build { top, bottom: at_end(divider.bottom, -1), load: circuit.input.milliohms }
  }
}

spec fn most_drain(divider: Divider, circuit: Circuit) -> Fraction {
  drain_in(thirstiest(divider, circuit), -circuit.input.leakage, divider, circuit)
}

// That build may occur, and no other drains more.
proof fn thirstiest_decides(limit: Int, divider: Divider, circuit: Circuit) {
  claim never_drains_over(limit, divider, circuit)
    == is_at_most(most_drain(divider, circuit), limit)

  (most, least_leak) = (most_drain(divider, circuit), -circuit.input.leakage)
  prove may_build(thirstiest(divider, circuit), divider, circuit) and may_leak(least_leak, circuit)
  if is_at_most(most, limit) {
    prove every real: Build {
      every leak: Int {
        if may_build(real, divider, circuit) and may_leak(leak, circuit) {
          is_at_most(drain_in(real, leak, divider, circuit), limit)
        }
      }
    } by {
      if may_build(real, divider, circuit) and may_leak(leak, circuit) {
        none_drains_more(real, leak, divider, circuit)
        drain = drain_in(real, leak, divider, circuit)
        fractions_in_order(drain.over, drain.under, most.over, most.under, limit, 1)
      }
    }
  }
}

proof fn none_drains_more(real: Build, leak: Int, divider: Divider, circuit: Circuit) {
  require may_build(real, divider, circuit) and may_leak(leak, circuit)
  claim in_order(drain_in(real, leak, divider, circuit), most_drain(divider, circuit))

  top = at_end(divider.top, -1)
  least = Build { top, bottom: at_end(divider.bottom, -1), load: circuit.input.milliohms }
  most = Build { top, bottom: at_end(divider.bottom, 1), load: none }
  half_is_between(divider.top, real.top)
  half_is_between(divider.bottom, real.bottom)
  below_is_between(divider, circuit, real, least, most)
  no_current_is_higher(
    leak,
    resistance(divider.top, real.top),
    below(divider, real),
    resistance(divider.top, top),
    below(divider, least),
    below(divider, most),
    circuit,
  )
}

// The top alone is at least a microohm.
proof fn drain_fits(top: Fraction, bottom: Fraction, circuit: Circuit) {
  require top.over >= top.under > 0 and bottom.over > 0 and bottom.under > 0

  spec most = current(circuit.battery.full, top, bottom, -circuit.input.leakage)
  claim 0 < most.over <= Int.max_value() * most.under
}
