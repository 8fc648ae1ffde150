// The error by which dividers are ranked. It's worked out in exact fractions, since floats can put
// an error of just 20% on either side of that, and so split two dividers that are equally accurate.
import big { Integer }
import ./circuit { Circuit }
import ./divider { Divider }
import ./exact { Exact, loaded, microohms, ratio }
import ./ohms_law { Fraction, Measured, at_end, may_measure, output_ratio, resistance, with_load }
import ./proofs/fractions {
  fractions_in_order, half_is_between, in_order, load_lowers, loaded_grows, ratio_grows,
  scaling_keeps_order,
}

part proofs/accuracy

// This is far past any error that would be of use, and only keeps the Int in range.
pub const max_ppm = 10_000_000_000_000_000

pub type Ppm = Int where 0 <= it <= max_ppm

// The furthest that a reading of a full battery can be off, in millionths. Like any uncertainty
// it's quoted to two figures, and two dividers for which it's the same are equally accurate.
pub fn error_ppm(divider: Divider, circuit: Circuit) -> Ppm {
  claim never panics except ["deep recursion"]
  claim terminates

  // It's the least number of two figures that the divider is good to.
  claim has_two_figures(result)
  claim every ppm in 0..max_ppm {
    if has_two_figures(ppm) { (result <= ppm) == is_good_to(ppm, divider, circuit) }
  }

  prove every ppm in 0..max_ppm {
    is_good_to(ppm, divider, circuit) == extremes_are_within(ppm, divider, circuit)
  } by {
    extremes_decide(ppm, divider, circuit)
  }

  round_up_to_two_figures(whole_ppm(divider, circuit))
}

// What may differ from one build of a divider, or one reading, to the next. The load is in
// milliohms, and the ADC is off by `millisteps`.
pub data Conditions { top: Measured, bottom: Measured, load: Int?, millisteps: Int }

// No reading of a full battery is further off than this.
pub spec fn is_good_to(ppm: Int, divider: Divider, circuit: Circuit) -> Bool {
  every real: Conditions {
    if may_occur(real, divider, circuit) { is_within(ppm, reading_in(real, divider, circuit)) }
  }
}

spec fn may_occur(real: Conditions, divider: Divider, circuit: Circuit) -> Bool {
  may_measure(divider.top, real.top)
    and may_measure(divider.bottom, real.bottom)
    and (real.load else circuit.input.milliohms) >= circuit.input.milliohms
    and real.millisteps.abs() <= circuit.input.error_millisteps
}

// The battery's voltage as the firmware has it, over the real one. The firmware divides what the
// ADC reports by the marked ratio.
spec fn reading_in(real: Conditions, divider: Divider, circuit: Circuit) -> Fraction {
  marked = marked_ratio(divider)
  seen = as_seen(real_ratio(real, divider), real.millisteps, circuit)
  Fraction { over: seen.over * marked.under, under: seen.under * marked.over }
}

spec fn marked_ratio(divider: Divider) -> Fraction {
  output_ratio(
    resistance(divider.top, at_end(divider.top, 0)),
    resistance(divider.bottom, at_end(divider.bottom, 0)),
  )
}

spec fn real_ratio(real: Conditions, divider: Divider) -> Fraction {
  bottom = resistance(divider.bottom, real.bottom)
  output_ratio(
    resistance(divider.top, real.top),
    if real.load is some(milliohms) { with_load(bottom, milliohms * 1000) } else { bottom },
  )
}

// Adds the ADC's error to a ratio. A step is the full scale over 2^bits.
spec fn as_seen(real: Fraction, millisteps: Int, circuit: Circuit) -> Fraction {
  under = circuit.battery.full * 1000 * (1 << circuit.input.bits)
  Fraction {
    over: real.over * under + circuit.input.full_scale * millisteps * real.under,
    under: real.under * under,
  }
}

spec fn is_within(ppm: Int, shown: Fraction) -> Bool {
  (shown.over - shown.under).abs() * 1_000_000 <= ppm * shown.under
}

// It has only zeros after its first two digits, as 7, 85 and 4400 do.
pub spec fn has_two_figures(number: Int) -> Bool {
  number < 100 or (number % 10 == 0 and has_two_figures(number / 10))
}

pub fn round_up_to_two_figures(amount: Ppm) -> Ppm {
  claim result >= amount and has_two_figures(result)
  claim every other in amount..result { not has_two_figures(other) }

  var unit = 1
  while amount > unit * 100 { unit *= 10 }
  amount.ceil_div(unit) * unit
}

fn whole_ppm(divider: Divider, circuit: Circuit) -> Ppm {
  claim every ppm in 0..max_ppm {
    (result <= ppm) == extremes_are_within(ppm, divider, circuit)
  }

  (top, bottom) = (divider.top, divider.bottom)
  marked = ratio(microohms(top, 0), microohms(bottom, 0))
  highest = ratio(microohms(top, -1), microohms(bottom, 1))
  lowest = ratio(microohms(top, 1), loaded(microohms(bottom, -1), circuit.input.milliohms))
  adc_error = circuit.input.error_millisteps
  max(
    ppm_off(reading(highest, adc_error, marked, circuit)),
    ppm_off(reading(lowest, -adc_error, marked, circuit)),
  )
}

// What the firmware makes of a full battery, over its real voltage.
fn reading(real: Exact, millisteps: Int, marked: Exact, circuit: Circuit) -> Exact {
  spec seen = as_seen(real.value(), millisteps, circuit)
  claim result.over.value() == seen.over * marked.under.value()
  claim result.under.value() == seen.under * marked.over.value()

  shift = Integer.from_i128(i128(circuit.input.full_scale) * millisteps)
  scale = Integer.from_i128(i128(circuit.battery.full) * 1000 * circuit.input.steps())
  Exact {
    over: real.over.mul(scale).add(shift.mul(real.under)).mul(marked.under),
    under: real.under.mul(scale).mul(marked.over),
  }
}

// How far a reading is from 1, rounded up.
fn ppm_off(shown: Exact) -> Ppm {
  proved require shown.under.value() > 0
  claim every ppm in 0..max_ppm { (result <= ppm) == is_within(ppm, shown.value()) }

  off = shown.over.sub(shown.under).abs().mul_int(1_000_000)
  ppm = off.div_rounded(shown.under, :ceiling) else panic("a resistance is never zero")
  min(ppm.to_int() else max_ppm, max_ppm)
}
