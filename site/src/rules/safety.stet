// The highest voltage that a divider can put on the input. It's worked out in whole numbers, and
// what little is rounded is rounded toward danger.
//
// The input's resistance is left out on purpose. It only ever pulls the output down, and a pin
// that's asleep or between samples draws next to nothing, so it can't be counted on for safety.
import ./circuit { Circuit, Millivolts, PositiveMillivolts }
import ./divider { Divider, Half }
import ./ohms_law {
  Fraction, Measured, at_end, may_measure, output_is_under, resistance, with_load,
}
import ./proofs/fractions { fractions_in_order, parallel_grows }
import ./resistor { Microohms }

part proofs/safety

type HalfMicroohms = Int where 0 <= it <= 220_000_000_000_000

// The output is highest with a full battery, the top half at its lowest and the bottom half at its
// highest. It's rounded down to a microvolt, which can't carry it across a limit in millivolts.
pub fn peak_microvolts(divider: Divider, battery: Millivolts) -> Int {
  top = lowest(divider.top)
  bottom = highest(divider.bottom)
  Int(i128(battery) * 1000 * bottom / (top + bottom))
}

pub fn stays_under(divider: Divider, battery: Millivolts, limit: PositiveMillivolts) -> Bool {
  spec top = lowest(divider.top)
  spec bottom = highest(divider.bottom)
  claim result == (battery * bottom < limit * (top + bottom))

  peak_microvolts(divider, battery) < limit * 1000
}

pub fn is_safe(divider: Divider, circuit: Circuit) -> Bool {
  stays_under(divider, circuit.battery.full, circuit.input.safe_max)
}

// This and `highest` are within a microohm of the truth, so nothing is refused by a wider margin.
fn lowest(half: Half) -> HalfMicroohms {
  spec exact = resistance(half, at_end(half, -1))
  claim result * exact.under <= exact.over < (result + 1) * exact.under

  match half {
    :single(only) => only.lowest()
    :series(first, second) => first.lowest() + second.lowest()
    :parallel(first, second) => parallel_rounded_down(first.lowest(), second.lowest())
  }
}

fn highest(half: Half) -> HalfMicroohms {
  spec exact = resistance(half, at_end(half, 1))
  claim (result - 1) * exact.under < exact.over <= result * exact.under
  claim result > 0

  match half {
    :single(only) => only.highest()
    :series(first, second) => first.highest() + second.highest()
    :parallel(first, second) => parallel_rounded_up(first.highest(), second.highest())
  }
}

fn parallel_rounded_down(a: Microohms, b: Microohms) -> Int {
  claim result * (a + b) <= a * b < (result + 1) * (a + b)
  claim 0 <= result <= a

  Int(i128(a) * b / (a + b))
}

fn parallel_rounded_up(a: Microohms, b: Microohms) -> Int {
  claim (result - 1) * (a + b) < a * b <= result * (a + b)
  claim 0 < result <= a

  Int((i128(a) * b - 1) / (a + b) + 1)
}

// A divider that's said to stay under a limit does so whichever resistors come out of the drawer,
// however charged the battery is, and with any load or none.
pub proof fn peak_is_never_passed(
  divider: Divider,
  full: Millivolts,
  limit: PositiveMillivolts,
  top: Measured,
  bottom: Measured,
  battery: Millivolts,
  load: Int?,
) {
  require stays_under(divider, full, limit)
  require may_measure(divider.top, top) and may_measure(divider.bottom, bottom)
  require battery <= full and (load else 1) > 0
  claim output_is_under(
    battery,
    resistance(divider.top, top),
    with_load(resistance(divider.bottom, bottom), load),
    limit,
  )

  never_below_lowest(divider.top, top)
  never_above_highest(divider.bottom, bottom)
  corner_is_worst(
    resistance(divider.top, top),
    with_load(resistance(divider.bottom, bottom), load),
    lowest(divider.top),
    highest(divider.bottom),
    battery,
    limit,
  )
}
