// The most current that a divider and the input may take from a full battery. It's worked out in
// exact fractions, since floats can put a drain that's just on its limit to either side of it.
import ./circuit { Circuit }
import ./divider { Divider }
import ./exact { Exact, loaded, microohms }
import ./ohms_law {
  Build, Fraction, at_end, below, current, drain_in, is_at_most, may_build, may_leak,
  never_drains_over, resistance,
}
import ./proofs/builds { below_is_between }
import ./proofs/fractions { fractions_in_order, half_is_between, in_order }
import ./proofs/leaks { no_current_is_higher, outdoes_battery }

part proofs/drain

// It's rounded up, which can't carry it across a limit in nanoamps.
pub fn nanoamps(divider: Divider, circuit: Circuit) -> Int {
  claim never panics except ["deep recursion"]
  claim terminates
  claim every limit: Int {
    (result <= limit) == never_drains_over(limit, divider, circuit)
  }

  prove every limit: Int {
    never_drains_over(limit, divider, circuit) == is_at_most(most_drain(divider, circuit), limit)
  } by {
    thirstiest_decides(limit, divider, circuit)
  }

  top = microohms(divider.top, -1)
  bottom = if exact.leakage_outdoes_battery(top, circuit) {
    microohms(divider.bottom, 1)
  } else {
    loaded(microohms(divider.bottom, -1), circuit.input.milliohms)
  }

  // The pin draws all that it may.
  drive = bottom.under.mul_int(exact.full_femtovolts(circuit))
    .add(bottom.over.mul_int(circuit.input.leakage))
  most = Exact {
    over: drive.mul(top.under),
    under: top.over.mul(bottom.under).add(bottom.over.mul(top.under)),
  }

  prove most.value() == most_drain(divider, circuit)
  proof drain_fits(top.value(), bottom.value(), circuit)
  most.rounded_up()
}
