// What a real divider does, in exact fractions. The claims are stated in these terms, which share
// no arithmetic with the code that they judge.
import ./divider { Half }
import ./resistor { Resistor }

// An exact resistance, of `over` / `under` microohms.
pub spec data Fraction { over: Int, under: Int }

// What the resistors of one half really measure, in microohms. A single resistor is the first.
pub data Measured { first: Int, second: Int }

pub spec fn is_in_tolerance(resistor: Resistor, microohms: Int) -> Bool {
  marked = resistor.milliohms * 1000
  (microohms - marked).abs() * 1000 <= marked * resistor.tolerance.per_mille
}

pub spec fn may_measure(half: Half, real: Measured) -> Bool {
  match half {
    :single(only) => is_in_tolerance(only, real.first)
    :series(first, second) | :parallel(first, second) =>
      is_in_tolerance(first, real.first) and is_in_tolerance(second, real.second)
  }
}

pub spec fn resistance(half: Half, real: Measured) -> Fraction {
  match half {
    :single(_) => Fraction { over: real.first, under: 1 }
    :series(_, _) => Fraction { over: real.first + real.second, under: 1 }
    :parallel(_, _) => Fraction { over: real.first * real.second, under: real.first + real.second }
  }
}

pub spec fn with_load(bottom: Fraction, load: Int?) -> Fraction {
  microohms = load else return bottom
  Fraction { over: bottom.over * microohms, under: bottom.over + microohms * bottom.under }
}

// This is battery × bottom / (top + bottom) < limit, multiplied out.
pub spec fn output_is_under(battery: Int, top: Fraction, bottom: Fraction, limit: Int) -> Bool {
  battery * (bottom.over * top.under) < limit * (top.over * bottom.under + bottom.over * top.under)
}

// -1 is the low end of a resistor's tolerance, 1 is the high end, and 0 is its marked value.
pub type End = Int where -1 <= it <= 1

pub spec fn at_end(half: Half, end: End) -> Measured {
  match half {
    :single(only) => Measured { first: microohms_at(only, end), second: 0 }
    :series(first, second) | :parallel(first, second) => Measured {
      first: microohms_at(first, end),
      second: microohms_at(second, end),
    }
  }
}

spec fn microohms_at(resistor: Resistor, end: Int) -> Int {
  resistor.milliohms * 1000 + end * resistor.milliohms * resistor.tolerance.per_mille
}

// The output's voltage over the battery's.
pub spec fn output_ratio(top: Fraction, bottom: Fraction) -> Fraction {
  Fraction {
    over: bottom.over * top.under,
    under: top.over * bottom.under + bottom.over * top.under,
  }
}
