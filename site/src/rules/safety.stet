// The highest voltage that a divider can put on the input. It's worked out in whole numbers, and
// what little is rounded is rounded toward danger.
//
// The input's resistance is left out on purpose. It only ever pulls the output down, and a pin
// that's asleep or between samples draws next to nothing, so it can't be counted on for safety.
import ./circuit { Circuit, Leakage, Millivolts }
import ./divider { Divider, Half }
import ./ohms_law {
  Fraction, Measured, at_end, femtovolts_per_millivolt, is_under, may_leak, may_measure, output,
  resistance, with_load,
}
import ./proofs/fractions { fractions_in_order, in_order, parallel_grows }
import ./proofs/leaks { no_output_is_higher, outdoes_battery }
import ./resistor { Microohms }

part proofs/safety

type HalfMicroohms = Int where 0 <= it <= 220_000_000_000_000

// The output is highest with a full battery, the bottom half at its highest and the pin pushing out
// all that it may. The top half is then at its lowest, unless the pin lifts the output above the
// battery. It's rounded down, which can't carry it across a limit in nanovolts.
pub fn peak_nanovolts(divider: Divider, circuit: Circuit) -> Int {
  (full, leakage) = (circuit.battery.full, circuit.input.leakage)
  bottom = highest(divider.bottom)
  max(
    nanovolts(full, lowest(divider.top), bottom, leakage),
    nanovolts(full, highest(divider.top), bottom, leakage),
  )
}

// `limit` is in nanovolts.
pub fn stays_under(divider: Divider, circuit: Circuit, limit: Int) -> Bool {
  spec bottom = whole(highest(divider.bottom))
  claim result == every top in [lowest(divider.top), highest(divider.top)] {
    is_under(output(circuit.battery.full, whole(top), bottom, circuit.input.leakage), limit)
  }

  peak_nanovolts(divider, circuit) < limit
}

pub fn is_safe(divider: Divider, circuit: Circuit) -> Bool {
  stays_under(divider, circuit, circuit.input.safe_max * 1_000_000)
}

fn nanovolts(battery: Millivolts, top: HalfMicroohms, bottom: HalfMicroohms, leak: Leakage) -> Int {
  proved require bottom > 0
  claim every limit: Int {
    (result < limit) == is_under(output(battery, whole(top), whole(bottom), leak), limit)
  }

  drive = i128(battery) * femtovolts_per_millivolt + i128(leak) * top
  Int(drive * bottom / (i128(top + bottom) * 1_000_000))
}

spec fn whole(microohms: Int) -> Fraction { Fraction { over: microohms, under: 1 } }

// This and `highest` are within a microohm of the truth, so nothing is refused by a wider margin.
fn lowest(half: Half) -> HalfMicroohms {
  spec exact = resistance(half, at_end(half, -1))
  claim result * exact.under <= exact.over < (result + 1) * exact.under
  claim result > 0

  match half {
    :single(only) => only.lowest()
    :series(first, second) => first.lowest() + second.lowest()
    :parallel(first, second) => parallel_rounded_down(first.lowest(), second.lowest())
  }
}

fn highest(half: Half) -> HalfMicroohms {
  spec exact = resistance(half, at_end(half, 1))
  claim (result - 1) * exact.under < exact.over <= result * exact.under
  claim result > 0

  match half {
    :single(only) => only.highest()
    :series(first, second) => first.highest() + second.highest()
    :parallel(first, second) => parallel_rounded_up(first.highest(), second.highest())
  }
}

fn parallel_rounded_down(a: Microohms, b: Microohms) -> Int {
  claim result * (a + b) <= a * b < (result + 1) * (a + b)
  claim 0 <= result <= a

  Int(i128(a) * b / (a + b))
}

fn parallel_rounded_up(a: Microohms, b: Microohms) -> Int {
  claim (result - 1) * (a + b) < a * b <= result * (a + b)
  claim 0 < result <= a

  Int((i128(a) * b - 1) / (a + b) + 1)
}

// A divider that's said to stay under a limit does so whichever resistors come out of the drawer,
// however charged the battery is, whatever the pin leaks, and with any load or none.
pub proof fn peak_is_never_passed(
  divider: Divider,
  circuit: Circuit,
  limit: Int,
  top: Measured,
  bottom: Measured,
  battery: Millivolts,
  load: Int?,
  leak: Int,
) {
  require stays_under(divider, circuit, limit)
  require may_measure(divider.top, top) and may_measure(divider.bottom, bottom)
  require battery <= circuit.battery.full and (load else 1) > 0 and may_leak(leak, circuit)

  spec above = resistance(divider.top, top)
  spec below = with_load(resistance(divider.bottom, bottom), load)
  claim is_under(output(battery, above, below, leak), limit)

  never_below_lowest(divider.top, top)
  never_above_highest(divider.top, top)
  never_above_highest(divider.bottom, bottom)
  corner_is_worst(
    battery,
    leak,
    above,
    below,
    lowest(divider.top),
    highest(divider.top),
    highest(divider.bottom),
    limit,
    circuit,
  )
}
