// Resistances and ratios as fractions of big integers, for the figures that mustn't be rounded.
import big { Integer }
import ./divider { Half }
import ./ohms_law { End, Fraction, at_end, output_ratio, resistance, with_load }
import ./resistor { Microohms, Resistor }

pub data Exact { over: Integer, under: Integer }

pub spec fn Exact.value(self) -> Fraction {
  Fraction { over: @over.value(), under: @under.value() }
}

pub fn microohms(half: Half, end: End) -> Exact {
  claim result.value() == resistance(half, at_end(half, end))

  (over, under) = match half {
    :single(only) => (i128(one_at(only, end)), 1)
    :series(first, second) => (i128(one_at(first, end)) + one_at(second, end), 1)
    :parallel(first, second) => {
      (a, b) = (one_at(first, end), one_at(second, end))
      (i128(a) * b, a + b)
    }
  }

  Exact { over: Integer.from_i128(over), under: Integer.from_int(under) }
}

fn one_at(resistor: Resistor, end: End) -> Microohms {
  resistor.milliohms * (1000 + end * resistor.tolerance.per_mille)
}

pub fn loaded(bottom: Exact, milliohms: Int) -> Exact {
  claim result.value() == with_load(bottom.value(), milliohms * 1000)

  load = Integer.from_i128(i128(milliohms) * 1000)
  Exact { over: bottom.over.mul(load), under: bottom.over.add(load.mul(bottom.under)) }
}

pub fn ratio(top: Exact, bottom: Exact) -> Exact {
  claim result.value() == output_ratio(top.value(), bottom.value())

  share = bottom.over.mul(top.under)
  Exact { under: top.over.mul(bottom.under).add(share), over: share }
}
