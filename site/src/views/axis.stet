// An axis with round ticks.

pub data Axis { low: F64, high: F64, step: F64 }

// `high` has to be above `low`.
pub fn Axis.covering(low: F64, high: F64) -> Axis {
  rough = (high - low) / 4.0
  decade = (10.0).pow(rough.log10().floor())
  step = decade * ([1.0, 2.0, 5.0].first_where(it => decade * it >= rough) else 10.0)
  Axis { low: (low / step).floor() * step, high: (high / step).ceil() * step, step }
}

pub fn Axis.ticks(self) -> List<F64> {
  first = (@low / @step).round()
  steps = ((@high - @low) / @step).round().to_int_clamped(0, 10)
  List.filled_by(steps + 1, i => (first + F64(i)) * @step)
}

// It's 0 at the low end and 1 at the high end.
pub fn Axis.fraction(self, value: F64) -> F64 { (value - @low) / (@high - @low) }

expect Axis.covering(2.3, 3.4).ticks() == [2.0, 2.5, 3.0, 3.5]
expect Axis.covering(-37.0, 21.0).ticks() == [-40.0, -20.0, 0.0, 20.0, 40.0]
expect Axis.covering(-37.0, 21.0).fraction(20.0) == 0.75
