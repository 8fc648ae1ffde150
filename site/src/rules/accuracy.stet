// The error by which dividers are ranked. It's worked out in exact fractions, since floats can put
// an error of just 20% on either side of that, and so split two dividers that are equally accurate.
import big { Integer }
import ./circuit { Circuit }
import ./divider { Divider, Half }
import ./resistor { Microohms, Resistor }

// This is far past any error that would be of use, and only keeps the Int in range.
pub const max_ppm = 10_000_000_000_000_000

pub type Ppm = Int where 0 <= it <= max_ppm

// The furthest that a reading of a full battery can be off, in millionths. Like any uncertainty
// it's quoted to two figures, and two dividers for which it's the same are equally accurate.
pub fn error_ppm(divider: Divider, circuit: Circuit) -> Ppm {
  round_up_to_two_figures(whole_ppm(divider, circuit))
}

pub fn round_up_to_two_figures(amount: Ppm) -> Ppm {
  var unit = 1
  while amount > unit * 100 { unit *= 10 }
  amount.ceil_div(unit) * unit
}

type Exact { over: Integer, under: Integer }

fn whole_ppm(divider: Divider, circuit: Circuit) -> Ppm {
  (top, bottom) = (divider.top, divider.bottom)
  marked = ratio(microohms(top, 0), microohms(bottom, 0))
  highest = ratio(microohms(top, -1), microohms(bottom, 1))
  lowest = ratio(microohms(top, 1), loaded(microohms(bottom, -1), circuit.input.milliohms))
  adc_error = circuit.input.error_millisteps
  max(
    ppm_off(reading(highest, adc_error, marked, circuit)),
    ppm_off(reading(lowest, -adc_error, marked, circuit)),
  )
}

// `end` is -1 for the low end of each resistor's tolerance, 1 for the high end and 0 for its mark.
fn microohms(half: Half, end: Int) -> Exact {
  (over, under) = match half {
    :single(only) => (i128(one_at(only, end)), 1)
    :series(first, second) => (i128(one_at(first, end)) + one_at(second, end), 1)
    :parallel(first, second) => {
      (a, b) = (one_at(first, end), one_at(second, end))
      (i128(a) * b, a + b)
    }
  }

  Exact { over: Integer.from_i128(over), under: Integer.from_int(under) }
}

fn one_at(resistor: Resistor, end: Int) -> Microohms {
  resistor.milliohms * (1000 + end * resistor.tolerance.per_mille)
}

fn loaded(bottom: Exact, milliohms: Int) -> Exact {
  load = Integer.from_i128(i128(milliohms) * 1000)
  Exact { over: bottom.over.mul(load), under: bottom.over.add(load.mul(bottom.under)) }
}

fn ratio(top: Exact, bottom: Exact) -> Exact {
  share = bottom.over.mul(top.under)
  Exact { under: top.over.mul(bottom.under).add(share), over: share }
}

// What the firmware makes of a full battery, over its real voltage.
fn reading(real: Exact, millisteps: Int, marked: Exact, circuit: Circuit) -> Exact {
  shift = Integer.from_i128(i128(circuit.input.full_scale) * millisteps)
  scale = Integer.from_i128(i128(circuit.battery.full) * 1000 * circuit.input.steps())
  Exact {
    over: real.over.mul(scale).add(shift.mul(real.under)).mul(marked.under),
    under: real.under.mul(scale).mul(marked.over),
  }
}

// How far a reading is from 1, rounded up.
fn ppm_off(shown: Exact) -> Ppm {
  off = shown.over.sub(shown.under).abs().mul_int(1_000_000)
  ppm = off.div_rounded(shown.under, :ceiling) else panic("a resistance is never zero")
  min(ppm.to_int() else max_ppm, max_ppm)
}
