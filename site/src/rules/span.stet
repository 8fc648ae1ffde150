// The resistances that one half of a divider may have. The figures that people read are worked out
// from these in floats. Safety is decided apart from them, in whole numbers.
import ./divider { Half }
import ./resistor { Resistor }

// In ohms.
pub data Span { low: F64, nominal: F64, high: F64 }

pub fn Span.of(half: Half) -> Span {
  match half {
    :single(only) => of_resistor(only)
    :series(first, second) => join(first, second, (a, b) => a + b)
    :parallel(first, second) => join(first, second, in_parallel)
  }
}

// A span that reaches `tolerance` to either side, where 0.01 is 1%.
fn Span.around(nominal: F64, tolerance: F64) -> Span {
  Span { low: nominal * (1.0 - tolerance), nominal, high: nominal * (1.0 + tolerance) }
}

pub fn in_parallel(a: F64, b: F64) -> F64 { a * b / (a + b) }

fn of_resistor(resistor: Resistor) -> Span {
  Span.around(resistor.ohms(), F64(resistor.tolerance.per_mille) / 1000.0)
}

fn join(first: Resistor, second: Resistor, combine: fn(F64, F64) -> F64) -> Span {
  (a, b) = (of_resistor(first), of_resistor(second))
  Span {
    low: combine(a.low, b.low),
    nominal: combine(a.nominal, b.nominal),
    high: combine(a.high, b.high),
  }
}
