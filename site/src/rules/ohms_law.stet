// What a real divider does, in exact fractions. The claims are stated in these terms, which share
// no arithmetic with the code that they judge.
import ./circuit { Circuit }
import ./divider { Divider, Half }
import ./resistor { Resistor }

// An exact resistance, of `over` / `under` microohms.
pub spec data Fraction { over: Int, under: Int }

// What the resistors of one half really measure, in microohms. A single resistor is the first.
pub data Measured { first: Int, second: Int }

pub spec fn is_in_tolerance(resistor: Resistor, microohms: Int) -> Bool {
  marked = resistor.milliohms * 1000
  (microohms - marked).abs() * 1000 <= marked * resistor.tolerance.per_mille
}

pub spec fn may_measure(half: Half, real: Measured) -> Bool {
  match half {
    :single(only) => is_in_tolerance(only, real.first)
    :series(first, second) | :parallel(first, second) =>
      is_in_tolerance(first, real.first) and is_in_tolerance(second, real.second)
  }
}

pub spec fn resistance(half: Half, real: Measured) -> Fraction {
  match half {
    :single(_) => Fraction { over: real.first, under: 1 }
    :series(_, _) => Fraction { over: real.first + real.second, under: 1 }
    :parallel(_, _) => Fraction { over: real.first * real.second, under: real.first + real.second }
  }
}

pub spec fn with_load(bottom: Fraction, load: Int?) -> Fraction {
  microohms = load else return bottom
  Fraction { over: bottom.over * microohms, under: bottom.over + microohms * bottom.under }
}

// A millivolt is 10^12 femtovolts, and a nanoamp through a microohm is one.
pub const femtovolts_per_millivolt = 1_000_000_000_000

// The output in femtovolts, while the pin pushes out `leak` nanoamps, or draws them if that's below
// 0. It's (battery + leak × top) × bottom / (top + bottom).
pub spec fn output(battery: Int, top: Fraction, bottom: Fraction, leak: Int) -> Fraction {
  Fraction {
    over: (battery * femtovolts_per_millivolt * top.under + leak * top.over) * bottom.over,
    under: top.over * bottom.under + bottom.over * top.under,
  }
}

pub spec fn is_under(femtovolts: Fraction, nanovolts: Int) -> Bool {
  femtovolts.over < nanovolts * 1_000_000 * femtovolts.under
}

pub spec fn may_leak(leak: Int, circuit: Circuit) -> Bool { leak.abs() <= circuit.input.leakage }

// Whether the ADC's real full scale may be that many nanovolts.
pub spec fn may_top_out_at(nanovolts: Int, circuit: Circuit) -> Bool {
  given = circuit.input.full_scale * 1_000_000
  (nanovolts - given).abs() * 100_000 <= given * circuit.input.reference_error
}

// -1 is the low end of a resistor's tolerance, 1 is the high end, and 0 is its marked value.
pub type End = Int where -1 <= it <= 1

pub spec fn at_end(half: Half, end: End) -> Measured {
  match half {
    :single(only) => Measured { first: microohms_at(only, end), second: 0 }
    :series(first, second) | :parallel(first, second) => Measured {
      first: microohms_at(first, end),
      second: microohms_at(second, end),
    }
  }
}

spec fn microohms_at(resistor: Resistor, end: Int) -> Int {
  resistor.milliohms * 1000 + end * resistor.milliohms * resistor.tolerance.per_mille
}

// The output's voltage over the battery's.
pub spec fn output_ratio(top: Fraction, bottom: Fraction) -> Fraction {
  Fraction {
    over: bottom.over * top.under,
    under: top.over * bottom.under + bottom.over * top.under,
  }
}

// One real build of a divider. The load is the input's resistance in milliohms, if it draws at all.
pub data Build { top: Measured, bottom: Measured, load: Int? }

pub spec fn may_load(load: Int?, circuit: Circuit) -> Bool {
  (load else circuit.input.milliohms) >= circuit.input.milliohms
}

pub spec fn may_build(real: Build, divider: Divider, circuit: Circuit) -> Bool {
  may_measure(divider.top, real.top)
    and may_measure(divider.bottom, real.bottom)
    and may_load(real.load, circuit)
}

pub spec fn as_marked(divider: Divider, load: Int?) -> Build {
  Build { top: at_end(divider.top, 0), bottom: at_end(divider.bottom, 0), load }
}

// The resistance from the input to ground.
pub spec fn below(divider: Divider, real: Build) -> Fraction {
  bottom = resistance(divider.bottom, real.bottom)
  if real.load is some(milliohms) { with_load(bottom, milliohms * 1000) } else { bottom }
}

// Whether the input may have that load while it takes a reading. It can only have none if it has no
// highest resistance.
pub spec fn may_read_with(load: Int?, circuit: Circuit) -> Bool {
  highest = circuit.input.highest_milliohms else return may_load(load, circuit)
  load is some(milliohms) and circuit.input.milliohms <= milliohms <= highest
}

spec fn marked_ratio(divider: Divider, load: Int?) -> Fraction {
  marked = as_marked(divider, load)
  output_ratio(resistance(divider.top, marked.top), below(divider, marked))
}

// What the firmware divides by. For a known load, it's the mean of the ratios at that load's ends.
pub spec fn firmware_ratio(divider: Divider, circuit: Circuit) -> Fraction {
  highest = circuit.input.highest_milliohms else return marked_ratio(divider, none)
  sum = plus(marked_ratio(divider, circuit.input.milliohms), marked_ratio(divider, highest))
  Fraction { over: sum.over, under: sum.under * 2 }
}

// The nanoamps that leave the battery, while the pin pushes out `leak` of them. It's
// (battery - leak × bottom) / (top + bottom).
pub spec fn current(battery: Int, top: Fraction, bottom: Fraction, leak: Int) -> Fraction {
  Fraction {
    over: (battery * femtovolts_per_millivolt * bottom.under - leak * bottom.over) * top.under,
    under: top.over * bottom.under + bottom.over * top.under,
  }
}

pub spec fn drain_in(real: Build, leak: Int, divider: Divider, circuit: Circuit) -> Fraction {
  current(circuit.battery.full, resistance(divider.top, real.top), below(divider, real), leak)
}

pub spec fn is_at_most(amount: Fraction, limit: Int) -> Bool { amount.over <= limit * amount.under }

// No build takes more than this from a full battery, whatever the pin leaks.
pub spec fn never_drains_over(nanoamps: Int, divider: Divider, circuit: Circuit) -> Bool {
  every real: Build {
    every leak: Int {
      if may_build(real, divider, circuit) and may_leak(leak, circuit) {
        is_at_most(drain_in(real, leak, divider, circuit), nanoamps)
      }
    }
  }
}

// The part of its half's voltage that's across the first resistor, at place 0, or the second.
pub spec fn share(half: Half, real: Measured, place: Int) -> Fraction {
  if half is not :series(_, _) { return Fraction { over: 1, under: 1 } }
  Fraction {
    over: if place == 0 { real.first } else { real.second },
    under: real.first + real.second,
  }
}

// The part of the battery's voltage that's across a resistor, by its place in `Divider.resistors`.
pub spec fn across(divider: Divider, real: Build, place: Int) -> Fraction {
  (top, bottom) = (resistance(divider.top, real.top), below(divider, real))
  on_top = divider.top.part_count()
  if place < on_top {
    times(share(divider.top, real.top, place), output_ratio(bottom, top))
  } else {
    times(share(divider.bottom, real.bottom, place - on_top), output_ratio(top, bottom))
  }
}

// A millivolt squared over a milliohm is 1000 microwatts.
pub spec fn is_within_half(microwatts: Int, battery: Int, part: Fraction, milliohms: Int) -> Bool {
  2 * 1000 * (battery * part.over) * (battery * part.over)
    <= microwatts * milliohms * part.under * part.under
}

// At marked values and with a full battery, no resistor takes more than half of its power rating.
pub spec fn never_overheats(divider: Divider, circuit: Circuit) -> Bool {
  every place, resistor in divider.resistors() {
    every load: Int? {
      if may_load(load, circuit) {
        is_within_half(
          circuit.rating.microwatts,
          circuit.battery.full,
          across(divider, as_marked(divider, load), place),
          resistor.milliohms,
        )
      }
    }
  }
}

// `part` is how much of the battery's millivolts a resistor has across it.
pub spec fn sees_at_most(nanovolts: Int, battery: Int, part: Fraction) -> Bool {
  battery * 1_000_000 * part.over <= nanovolts * part.under
}

// In no build does a full battery put more than this across the resistor at that place.
pub spec fn never_sees_over(
  nanovolts: Int,
  divider: Divider,
  circuit: Circuit,
  place: Int,
) -> Bool {
  every real: Build {
    if may_build(real, divider, circuit) {
      sees_at_most(nanovolts, circuit.battery.full, across(divider, real, place))
    }
  }
}

pub spec fn never_breaks_down(divider: Divider, circuit: Circuit) -> Bool {
  every place in 0..divider.resistors().size {
    never_sees_over(circuit.voltage_rating * 1_000_000, divider, circuit, place)
  }
}

pub spec fn plus(a: Fraction, b: Fraction) -> Fraction {
  Fraction { over: a.over * b.under + b.over * a.under, under: a.under * b.under }
}

pub spec fn times(a: Fraction, b: Fraction) -> Fraction {
  Fraction { over: a.over * b.over, under: a.under * b.under }
}
