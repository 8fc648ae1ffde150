// What the divider has to fit between: a battery, an input, and the limits on what it may waste.

// Up to 1000 V.
pub type Millivolts = Int where 0 <= it <= 1_000_000
pub type PositiveMillivolts = Int where 1 <= it <= 1_000_000
pub type Positive = Int where it >= 1
pub type Bits = Int where 1 <= it <= 32

// The most millivolts that a resistor may have across it.
pub const max_voltage_rating = 10_000_000
pub type VoltageRating = Int where 1 <= it <= max_voltage_rating

// The most nanoamps that a pin may draw or push out.
pub const max_leakage = 1_000_000
pub type Leakage = Int where 0 <= it <= max_leakage

// How far the ADC's real full scale may be from the one that's given, in thousandths of a percent.
const max_reference_error = 20_000
pub type ReferenceError = Int where 0 <= it <= max_reference_error

pub data Battery { empty: Millivolts, full: PositiveMillivolts, microamp_hours: Positive }
  where empty <= full

// An input survives anything under `safe_max`, but can't tell voltages apart from `full_scale` up.
pub data Input {
  safe_max: PositiveMillivolts,
  full_scale: PositiveMillivolts,
  milliohms: Positive,
  bits: Bits,
  // How far the ADC's own reading may be off, in thousandths of a step. Rounding alone is 500.
  error_millisteps: Positive,
  leakage: Leakage = 0,
  reference_error: ReferenceError = 0,
  // The most that the resistance is during a reading, if that's known. The pin can still sleep.
  highest_milliohms: Positive? = none,
} where milliohms <= (highest_milliohms else milliohms)

// The power that the drawer's resistors are rated for, and the voltage that usually goes with it.
pub table Rating | microwatts: Int | label: Str | usual_volts: Int {
  sixteenth      | 62_500          | "1/16 W"   | 50
  tenth          | 100_000         | "1/10 W"   | 50
  eighth         | 125_000         | "1/8 W"    | 150
  quarter        | 250_000         | "1/4 W"    | 200
  half           | 500_000         | "1/2 W"    | 200
  one            | 1_000_000       | "1 W"      | 200
}

pub fn Rating.watts(self) -> F64 { F64(@microwatts) / 1e6 }

pub data Circuit {
  battery: Battery,
  input: Input,
  max_nanoamps: Positive,
  rating: Rating,
  voltage_rating: VoltageRating,
}

pub fn volts(millivolts: Int) -> F64 { F64(millivolts) / 1000.0 }

// The volts in so many nanovolts, or the amps in so many nanoamps.
pub fn from_nano(count: Int) -> F64 { F64(count) / 1e9 }

// This is in the same unit as `Input.ceiling`.
pub fn Battery.full_nanovolts(self) -> Int { @full * 1_000_000 }

// `charge` runs from 0 for empty to 1 for full.
pub fn Battery.volts_at(self, charge: F64) -> F64 { volts(@empty) + charge * volts(@full - @empty) }

pub fn Input.ohms(self) -> F64 { F64(@milliohms) / 1000.0 }

pub fn Input.leakage_amps(self) -> F64 { from_nano(@leakage) }

// The ADC's real full scale is anywhere between these two, in nanovolts.
pub fn Input.lowest_full_scale(self) -> Int { @full_scale * 10 * (100_000 - @reference_error) }

pub fn Input.highest_full_scale(self) -> Int { @full_scale * 10 * (100_000 + @reference_error) }

// The nanovolts that the output has to stay under, to be both safe and on the scale.
pub fn Input.ceiling(self) -> Int { min(@safe_max * 1_000_000, @lowest_full_scale()) }

pub fn Input.steps(self) -> Int { 1 << @bits }

pub fn Input.step_volts(self) -> F64 { volts(@full_scale) / F64(@steps()) }
