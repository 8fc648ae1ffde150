// The highest voltage that a divider can put on the input. It's worked out in whole numbers, and
// what little is rounded is rounded toward danger.
//
// The input's resistance is left out on purpose. It only ever pulls the output down, and a pin
// that's asleep or between samples draws next to nothing, so it can't be counted on for safety.
import ./circuit { Circuit, Millivolts }
import ./divider { Divider, Half }
import ./resistor { Microohms, Resistor }

part proofs/safety

type HalfMicroohms = Int where 0 <= it <= 220_000_000_000_000

// The output is highest with a full battery, the top half at its lowest and the bottom half at its
// highest. It's rounded down to a microvolt, which can't carry it across a limit in millivolts.
pub fn peak_microvolts(divider: Divider, battery: Millivolts) -> Int {
  top = lowest(divider.top)
  bottom = highest(divider.bottom)
  Int(i128(battery) * 1000 * bottom / (top + bottom))
}

pub fn is_safe(divider: Divider, circuit: Circuit) -> Bool {
  spec top = lowest(divider.top)
  spec bottom = highest(divider.bottom)
  claim result == (circuit.battery.full * bottom < circuit.input.safe_max * (top + bottom))

  peak_microvolts(divider, circuit.battery.full) < circuit.input.safe_max * 1000
}

fn lowest(half: Half) -> HalfMicroohms {
  match half {
    :single(only) => only.lowest()
    :series(first, second) => first.lowest() + second.lowest()
    :parallel(first, second) => parallel_rounded_down(first.lowest(), second.lowest())
  }
}

fn highest(half: Half) -> HalfMicroohms {
  claim result > 0

  match half {
    :single(only) => only.highest()
    :series(first, second) => first.highest() + second.highest()
    :parallel(first, second) => parallel_rounded_up(first.highest(), second.highest())
  }
}

fn parallel_rounded_down(a: Microohms, b: Microohms) -> Int {
  claim result * (a + b) <= a * b < (result + 1) * (a + b)
  claim 0 <= result <= a

  Int(i128(a) * b / (a + b))
}

fn parallel_rounded_up(a: Microohms, b: Microohms) -> Int {
  claim (result - 1) * (a + b) < a * b <= result * (a + b)
  claim 0 < result <= a

  Int((i128(a) * b - 1) / (a + b) + 1)
}

// The rest of this file says what must never happen to the input, from Ohm's law alone. It shares
// no arithmetic with the code above.

// An exact resistance, of `over` / `under` microohms.
pub spec data Fraction { over: Int, under: Int }

// What the resistors of one half really measure, in microohms. A single resistor is the first.
pub data Measured { first: Int, second: Int }

pub spec fn is_in_tolerance(resistor: Resistor, microohms: Int) -> Bool {
  marked = resistor.milliohms * 1000
  (microohms - marked).abs() * 1000 <= marked * resistor.tolerance.per_mille
}

pub spec fn may_measure(half: Half, real: Measured) -> Bool {
  match half {
    :single(only) => is_in_tolerance(only, real.first)
    :series(first, second) | :parallel(first, second) =>
      is_in_tolerance(first, real.first) and is_in_tolerance(second, real.second)
  }
}

pub spec fn resistance(half: Half, real: Measured) -> Fraction {
  match half {
    :single(_) => Fraction { over: real.first, under: 1 }
    :series(_, _) => Fraction { over: real.first + real.second, under: 1 }
    :parallel(_, _) => Fraction { over: real.first * real.second, under: real.first + real.second }
  }
}

pub spec fn with_load(bottom: Fraction, load: Int?) -> Fraction {
  microohms = load else return bottom
  Fraction { over: bottom.over * microohms, under: bottom.over + microohms * bottom.under }
}

// This is battery × bottom / (top + bottom) < limit, multiplied out.
pub spec fn output_is_under(battery: Int, top: Fraction, bottom: Fraction, limit: Int) -> Bool {
  battery * (bottom.over * top.under) < limit * (top.over * bottom.under + bottom.over * top.under)
}

// A divider that's called safe keeps the input under its safe maximum, whichever resistors come out
// of the drawer, however charged the battery is, and with any load or none.
pub proof fn safe_divider_never_harms_the_input(
  divider: Divider,
  circuit: Circuit,
  top: Measured,
  bottom: Measured,
  battery: Millivolts,
  load: Int?,
) {
  require is_safe(divider, circuit)
  require may_measure(divider.top, top) and may_measure(divider.bottom, bottom)
  require battery <= circuit.battery.full and (load else 1) > 0
  claim output_is_under(
    battery,
    resistance(divider.top, top),
    with_load(resistance(divider.bottom, bottom), load),
    circuit.input.safe_max,
  )

  never_below_lowest(divider.top, top)
  never_above_highest(divider.bottom, bottom)
  corner_is_worst(
    resistance(divider.top, top),
    with_load(resistance(divider.bottom, bottom), load),
    lowest(divider.top),
    highest(divider.bottom),
    battery,
    circuit.input.safe_max,
  )
}
