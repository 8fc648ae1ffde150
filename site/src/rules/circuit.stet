// What the divider has to fit between: a battery, an input, and the limits on what it may waste.

// Up to 1000 V.
pub type Millivolts = Int where 0 <= it <= 1_000_000
pub type PositiveMillivolts = Int where 1 <= it <= 1_000_000
pub type Positive = Int where it >= 1
pub type Bits = Int where 1 <= it <= 32

pub data Battery { empty: Millivolts, full: PositiveMillivolts, microamp_hours: Positive }
  where empty <= full

// An input survives anything under `safe_max`, but can't tell voltages apart from `full_scale` up.
pub data Input {
  safe_max: PositiveMillivolts,
  full_scale: PositiveMillivolts,
  milliohms: Positive,
  bits: Bits,
}

pub data Circuit {
  battery: Battery,
  input: Input,
  max_nanoamps: Positive,
  // The power that each resistor is rated for.
  rated_microwatts: Positive,
}

pub fn volts(millivolts: Int) -> F64 { F64(millivolts) / 1000.0 }

pub fn Input.ohms(self) -> F64 { F64(@milliohms) / 1000.0 }

pub fn Input.steps(self) -> Int { 1 << @bits }

pub fn Input.step_volts(self) -> F64 { volts(@full_scale) / F64(@steps()) }
