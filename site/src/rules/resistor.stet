// A resistor is known by its marked value and its tolerance.

// From 1 Ω to 100 MΩ.
pub type Milliohms = Int where 1_000 <= it <= 100_000_000_000

// A marked value in milliohms times a tolerance in thousandths is a whole number of microohms, so
// the ends of a resistor's range are exact.
pub type Microohms = Int where 1 <= it <= 110_000_000_000_000

pub table Tolerance | per_mille: Int | label: Str {
  tenth_percent     | 1              | "0.1%"
  half_percent      | 5              | "0.5%"
  one_percent       | 10             | "1%"
  two_percent       | 20             | "2%"
  five_percent      | 50             | "5%"
  ten_percent       | 100            | "10%"
}

pub data Resistor { milliohms: Milliohms, tolerance: Tolerance }

// The least that this resistor may really measure.
pub fn Resistor.lowest(self) -> Microohms { @milliohms * (1000 - @tolerance.per_mille) }

// The most that this resistor may really measure.
pub fn Resistor.highest(self) -> Microohms { @milliohms * (1000 + @tolerance.per_mille) }

pub fn Resistor.ohms(self) -> F64 { F64(@milliohms) / 1000.0 }

expect Resistor { milliohms: 1_000, tolerance: :five_percent }.lowest() == 950_000
expect Resistor { milliohms: 1_000, tolerance: :tenth_percent }.highest() == 1_001_000
expect Tolerance.all.all(it => it.label == "{F64(it.per_mille) / 10.0}%")
