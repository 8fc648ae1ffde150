// The most current that a divider and the input may take from a full battery. It's worked out in
// exact fractions, since floats can put a drain that's just on its limit to either side of it.
import ./circuit { Circuit }
import ./divider { Divider }
import ./exact { Exact, loaded, microohms }
import ./ohms_law {
  Build, at_end, below, draws_at_most, in_all, may_build, never_drains_over, resistance,
}
import ./proofs/builds { below_is_between }
import ./proofs/fractions { half_is_between, positive_in_order, sum_grows }

part proofs/drain

// It's rounded up, which can't carry it across a limit in nanoamps.
pub fn nanoamps(divider: Divider, circuit: Circuit) -> Int {
  claim never panics except ["deep recursion"]
  claim terminates
  claim every limit: Int {
    (result <= limit) == never_drains_over(limit, divider, circuit)
  }

  prove every limit: Int {
    never_drains_over(limit, divider, circuit)
      == draws_at_most(limit, circuit.battery.full, in_all(divider, thirstiest(divider, circuit)))
  } by {
    thirstiest_decides(limit, divider, circuit)
  }

  top = microohms(divider.top, -1)
  bottom = loaded(microohms(divider.bottom, -1), circuit.input.milliohms)
  least = top.plus(bottom)
  prove least.value() == in_all(divider, thirstiest(divider, circuit))

  // The top alone is at least a microohm.
  prove top.over.value() >= top.under.value() > 0
    and bottom.over.value() > 0
    and bottom.under.value() > 0

  // It's a part of what would flow through one microohm.
  Exact { over: least.under, under: least.over }.part_of(circuit.battery.full * 1_000_000_000_000)
}
