// The most voltage that each resistor can see, with a full battery, any values within tolerance and
// any load. It's worked out in exact fractions, so that exactly the rating passes.
import ./circuit { Circuit }
import ./divider { Divider }
import ./exact
import ./ohms_law { Build, across, may_build, never_breaks_down, never_sees_over, sees_at_most }
import ./proofs/builds { no_build_is_worse, worst_for }

part proofs/voltage

// `place` is the resistor's in `Divider.resistors`. It's rounded up, which can't carry it across a
// rating in millivolts.
pub fn nanovolts(divider: Divider, circuit: Circuit, place: Int) -> Int {
  claim never panics except ["deep recursion"]
  claim terminates
  claim every limit: Int {
    (result <= limit) == never_sees_over(limit, divider, circuit, place)
  }

  prove every limit: Int {
    never_sees_over(limit, divider, circuit, place) == sees_at_most(
      limit,
      circuit.battery.full,
      across(divider, worst_for(divider, circuit, place, 1), place),
    )
  } by {
    worst_build_decides(limit, divider, circuit, place)
  }

  exact.across(divider, circuit, place, 1).part_of(circuit.battery.full * 1_000_000)
}

pub fn nanovolts_in_each(divider: Divider, circuit: Circuit) -> List<Int> {
  List.filled_by(divider.part_count(), place => nanovolts(divider, circuit, place))
}

pub fn allowed_nanovolts(circuit: Circuit) -> Int { circuit.voltage_rating * 1_000_000 }

pub fn is_within_rating(divider: Divider, circuit: Circuit) -> Bool {
  claim result == never_breaks_down(divider, circuit)

  for place in 0..divider.part_count() {
    if nanovolts(divider, circuit, place) > allowed_nanovolts(circuit) { return false }
  }

  true
}
