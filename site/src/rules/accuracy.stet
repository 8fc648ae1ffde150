// The error by which dividers are ranked. It's worked out in exact fractions, since floats can put
// an error of just 20% on either side of that, and so split two dividers that are equally accurate.
import ./circuit { Circuit }
import ./divider { Divider }
import ./exact { Exact, leakage_outdoes_battery, loaded, microohms }
import ./ohms_law {
  Build, Fraction, at_end, below, firmware_ratio, may_leak, may_measure, may_read_with,
  may_top_out_at, output, resistance,
}
import ./proofs/builds { below_is_between }
import ./proofs/fractions {
  fractions_in_order, half_is_between, in_order, loaded_grows, positive_in_order,
  scaling_keeps_order,
}
import ./proofs/leaks { no_output_is_higher, no_output_is_lower, outdoes_battery }

part proofs/accuracy

// This is far past any error that would be of use, and only keeps the Int in range.
pub const max_ppm = 10_000_000_000_000_000

pub type Ppm = Int where 0 <= it <= max_ppm

// The furthest that a reading of a full battery can be off, in millionths. Like any uncertainty
// it's quoted to two figures, and two dividers for which it's the same are equally accurate.
pub fn error_ppm(divider: Divider, circuit: Circuit) -> Ppm {
  claim never panics except ["deep recursion"]
  claim terminates

  // It's the least number of two figures that the divider is good to.
  claim has_two_figures(result)
  claim every ppm in 0..max_ppm {
    if has_two_figures(ppm) { (result <= ppm) == is_good_to(ppm, divider, circuit) }
  }

  prove every ppm in 0..max_ppm {
    is_good_to(ppm, divider, circuit) == extremes_are_within(ppm, divider, circuit)
  } by {
    extremes_decide(ppm, divider, circuit)
  }

  round_up_to_two_figures(whole_ppm(divider, circuit))
}

// What may differ from one build of a divider, or one reading, to the next. The pin pushes out
// `leak` nanoamps, and the ADC tops out at `full_scale` nanovolts and is off by `millisteps`.
pub data Conditions { build: Build, leak: Int, full_scale: Int, millisteps: Int }

// No reading of a full battery is further off than this.
pub spec fn is_good_to(ppm: Int, divider: Divider, circuit: Circuit) -> Bool {
  every real: Conditions {
    if may_occur(real, divider, circuit) { is_within(ppm, reading_in(real, divider, circuit)) }
  }
}

spec fn may_occur(real: Conditions, divider: Divider, circuit: Circuit) -> Bool {
  may_measure(divider.top, real.build.top)
    and may_measure(divider.bottom, real.build.bottom)
    and may_read_with(real.build.load, circuit)
    and may_leak(real.leak, circuit)
    and may_top_out_at(real.full_scale, circuit)
    and real.millisteps.abs() <= circuit.input.error_millisteps
}

// The battery's voltage as the firmware has it, over the real one. The firmware goes by the
// full scale that was given, and divides by its own ratio.
spec fn reading_in(real: Conditions, divider: Divider, circuit: Circuit) -> Fraction {
  assumed = firmware_ratio(divider, circuit)
  seen = as_seen(output_in(real, divider, circuit), real.full_scale, real.millisteps, circuit)
  Fraction {
    over: seen.over * (circuit.input.full_scale * assumed.under),
    under: seen.under * (circuit.battery.full * assumed.over),
  }
}

spec fn output_in(real: Conditions, divider: Divider, circuit: Circuit) -> Fraction {
  top = resistance(divider.top, real.build.top)
  output(circuit.battery.full, top, below(divider, real.build), real.leak)
}

// The part of its scale that the ADC reports, error and all. A step is one 2^bits-th of it.
spec fn as_seen(
  femtovolts: Fraction,
  full_scale: Int,
  millisteps: Int,
  circuit: Circuit,
) -> Fraction {
  (scale, steps) = (full_scale * 1_000_000, 1000 * (1 << circuit.input.bits))
  Fraction {
    over: femtovolts.over * steps + millisteps * scale * femtovolts.under,
    under: femtovolts.under * scale * steps,
  }
}

spec fn is_within(ppm: Int, shown: Fraction) -> Bool {
  (shown.over - shown.under).abs() * 1_000_000 <= ppm * shown.under
}

// It has only zeros after its first two digits, as 7, 85 and 4400 do.
pub spec fn has_two_figures(number: Int) -> Bool {
  number < 100 or (number % 10 == 0 and has_two_figures(number / 10))
}

pub fn round_up_to_two_figures(amount: Ppm) -> Ppm {
  claim result >= amount and has_two_figures(result)
  claim every other in amount..result { not has_two_figures(other) }

  var unit = 1
  while amount > unit * 100 { unit *= 10 }
  amount.ceil_div(unit) * unit
}

fn whole_ppm(divider: Divider, circuit: Circuit) -> Ppm {
  claim every ppm in 0..max_ppm {
    (result <= ppm) == extremes_are_within(ppm, divider, circuit)
  }

  assumed = exact.firmware_ratio(divider, circuit)
  max(
    ppm_off(highest_reading(divider, assumed, circuit)),
    ppm_off(lowest_reading(divider, assumed, circuit)),
  )
}

fn highest_reading(divider: Divider, assumed: Exact, circuit: Circuit) -> Exact {
  proved require assumed.value() == firmware_ratio(divider, circuit) and assumed.over.value() > 0
  claim result.value() == reading_in(highest_conditions(divider, circuit), divider, circuit)
  claim result.under.value() > 0

  input = circuit.input
  bottom = highest_bottom(divider, circuit)
  top = microohms(divider.top, if leakage_outdoes_battery(bottom, circuit) { 1 } else { -1 })
  real = exact.output(top, bottom, input.leakage, circuit)
  reading(real, input.lowest_full_scale(), input.error_millisteps, assumed, circuit)
}

// An output that's below 0 V is taken further from the truth by whatever would otherwise raise it.
fn lowest_reading(divider: Divider, assumed: Exact, circuit: Circuit) -> Exact {
  proved require assumed.value() == firmware_ratio(divider, circuit) and assumed.over.value() > 0
  claim result.value() == reading_in(lowest_conditions(divider, circuit), divider, circuit)
  claim result.under.value() > 0

  input = circuit.input
  top = microohms(divider.top, 1)
  (bottom, full_scale) = if leakage_outdoes_battery(top, circuit) {
    (highest_bottom(divider, circuit), input.lowest_full_scale())
  } else {
    (loaded(microohms(divider.bottom, -1), input.milliohms), input.highest_full_scale())
  }

  real = exact.output(top, bottom, -input.leakage, circuit)
  reading(real, full_scale, -input.error_millisteps, assumed, circuit)
}

// The most resistance that there can be from the input to ground during a reading.
fn highest_bottom(divider: Divider, circuit: Circuit) -> Exact {
  bottom = microohms(divider.bottom, 1)
  if circuit.input.highest_milliohms is some(highest) { loaded(bottom, highest) } else { bottom }
}

// What the firmware makes of a full battery, over its real voltage.
fn reading(
  real: Exact,
  full_scale: Int,
  millisteps: Int,
  assumed: Exact,
  circuit: Circuit,
) -> Exact {
  proved require real.under.value() > 0 and full_scale > 0 and assumed.over.value() > 0
  spec seen = as_seen(real.value(), full_scale, millisteps, circuit)
  claim result.under.value() > 0
  claim result.over.value() == seen.over * (circuit.input.full_scale * assumed.under.value())
  claim result.under.value() == seen.under * (circuit.battery.full * assumed.over.value())

  scale = real.under.mul_int(full_scale * 1_000_000)
  steps = 1000 * circuit.input.steps()
  reported = real.over.mul_int(steps).add(scale.mul_int(millisteps))
  Exact {
    over: reported.mul(assumed.under.mul_int(circuit.input.full_scale)),
    under: scale.mul_int(steps).mul(assumed.over.mul_int(circuit.battery.full)),
  }
}

// How far a reading is from 1, rounded up.
fn ppm_off(shown: Exact) -> Ppm {
  proved require shown.under.value() > 0
  claim every ppm in 0..max_ppm { (result <= ppm) == is_within(ppm, shown.value()) }

  off = shown.over.sub(shown.under).abs().mul_int(1_000_000)
  ppm = off.div_rounded(shown.under, :ceiling) else panic("a resistance is never zero")
  min(ppm.to_int() else max_ppm, max_ppm)
}
