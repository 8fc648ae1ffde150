// The circuit as it was typed. The text is kept, so that a half-typed value stays in its field.
import json { Json }
import ../rules/circuit {
  Battery, Bits, Circuit, Input, Leakage, Millivolts, Positive, PositiveMillivolts, Rating,
  ReferenceError, VoltageRating,
}
import ./parse

pub table Field      | label: Str           | unit: Str | example: Str | may_be_blank: Bool {
  empty              | "Empty"              | "V"       | "3.0"        | false
  full               | "Full"               | "V"       | "4.2"        | false
  capacity           | "Capacity"           | "mAh"     | "1200"       | false
  safe_max           | "Safe maximum"       | "V"       | "3.3"        | false
  resistance         | "Resistance"         | "Ω"       | "10M"        | false
  highest_resistance | "Highest resistance" | "Ω"       | ""           | true
  full_scale         | "Full scale"         | "V"       | ""           | true
  bits               | "ADC bits"           | ""        | "12"         | false
  adc_error          | "ADC error"          | "steps"   | "2"          | false
  leakage            | "Leakage"            | "µA"      | ""           | true
  reference_error    | "Reference error"    | "%"       | ""           | true
  max_drain          | "Drain limit"        | "µA"      | "20"         | false
  voltage_rating     | "Voltage rating"     | "V"       | ""           | true
}

// The form asks more of this than a circuit does, since rounding alone is half a step.
type AdcError = Int where 500 <= it <= 1_000_000

// Every other range is that of the field's type in the circuit.
fn is_in_range(field: Field, amount: Int) -> Bool {
  match field {
    :empty => Millivolts.of(amount) is not none
    :full | :safe_max | :full_scale => PositiveMillivolts.of(amount) is not none
    :capacity | :resistance | :highest_resistance | :max_drain => Positive.of(amount) is not none
    :bits => Bits.of(amount) is not none
    :adc_error => AdcError.of(amount) is not none
    :leakage => Leakage.of(amount) is not none
    :reference_error => ReferenceError.of(amount) is not none
    :voltage_rating => VoltageRating.of(amount) is not none
  }
}

// The field that this one can't be below.
table floor_of(field: Field) -> Field? {
  :full               => :empty
  :highest_resistance => :resistance
  else                => none
}

pub table meaning(field: Field) -> Str {
  :empty              => "The lowest voltage that you need to measure"
  :full               => "The highest that the battery can reach, charger included"
  :capacity           => "Only used for how long the battery lasts"
  :safe_max           => "The output has to stay under this, whatever happens"
  :resistance         => "The least resistance that the input loads the divider with"
  :highest_resistance => "The most that it is during a reading, to correct for. Blank means no limit"
  :full_scale         => "The ADC's top reading. Blank means the safe maximum"
  :bits               => "The ADC's resolution"
  :adc_error          => "The ADC's total error, from its datasheet"
  :leakage            => "The most current that the pin may draw or push out. Blank means 0"
  :reference_error    => "How far the ADC's real full scale may be from Full scale. Blank means 0"
  :max_drain          => "The most current that the divider may waste"
  :voltage_rating     => "The most that any one resistor may see. Blank goes by the resistor rating"
}

table advice(field: Field) -> Str {
  :empty              => "Empty needs 0 to 1000 V, to the millivolt, as in 3.0."
  :full               => "Full needs 0.001 to 1000 V, to the millivolt, as in 4.2."
  :capacity           => "Capacity needs a number above 0, as in 1200."
  :safe_max           => "Safe maximum needs 0.001 to 1000 V, to the millivolt, as in 3.3."
  :resistance         => "Resistance needs a value above 0, as in 470k or 10M."
  :highest_resistance => "Highest resistance needs a value above 0, as in 470k or 10M, or a blank."
  :full_scale         => "Full scale needs 0.001 to 1000 V, or a blank for the safe maximum."
  :bits               => "ADC bits needs a whole number from 1 to 32."
  :adc_error          => "ADC error needs 0.5 to 1000 steps. Rounding alone is 0.5."
  :leakage            => "Leakage needs 0 to 1000 µA, to the nanoamp, or a blank."
  :reference_error    => "Reference error needs 0 to 20%, to a thousandth of a percent, or a blank."
  :max_drain          => "Drain limit needs a number above 0, as in 20."
  :voltage_rating     => "Voltage rating needs 0.001 to 10000 V, to the millivolt, or a blank."
}

// A field that has never been changed shows its example.
pub type Form { typed: Map<Field, Text> = Map(), pub rating: Rating = :quarter }
pub Form is Json

pub fn Form.new() -> Form { Form {} }

pub fn Form.text_in(self, field: Field) -> Text { @typed.get(field) else field.example }

pub fn Form.set(edit self, field: Field, text: Str) { @typed[field] = text }

pub fn Form.is_blank(self, field: Field) -> Bool { @text_in(field).is_blank() }

pub fn Form.problem(self, field: Field) -> Text? {
  // A blank that follows another field leaves the explaining to that one.
  if field.may_be_blank and @is_blank(field) { return none }
  amount = @amount(field) else return advice(field)
  floor = try floor_of(field)
  least = try @amount(floor)
  if amount < least { "{field.label} can't be below {floor.label}." } else { none }
}

// It's none while any field has a problem.
pub fn Form.circuit(self) -> Circuit? {
  if Field.all.any(field => @problem(field) is not none) { return none }
  Circuit {
    battery: Battery {
      empty: try @amount(:empty),
      full: try @amount(:full),
      microamp_hours: try @amount(:capacity),
    },
    input: Input {
      safe_max: try @amount(:safe_max),
      full_scale: try @amount(:full_scale),
      milliohms: try @amount(:resistance),
      bits: try @amount(:bits),
      error_millisteps: try @amount(:adc_error),
      leakage: try @amount(:leakage),
      reference_error: try @amount(:reference_error),
      highest_milliohms: @amount(:highest_resistance),
    },
    max_nanoamps: try @amount(:max_drain),
    rating: @rating,
    voltage_rating: try @amount(:voltage_rating),
  }
}

// What a blank field is taken to say. A blank Highest resistance has no amount at all.
pub fn Form.stand_in(self, field: Field) -> Text? {
  if not @is_blank(field) { return none }
  match field {
    :full_scale => @text_in(:safe_max)
    :leakage | :reference_error => "0"
    :voltage_rating => "{@rating.usual_volts}"
    else => none
  }
}

// Everything but the bits is counted in thousandths of the field's unit.
fn Form.amount(self, field: Field) -> Int? {
  text = @stand_in(field) else @text_in(field)
  amount = try match field {
    :resistance | :highest_resistance => parse.milliohms(text)
    :bits => parse.decimal(text, 0)
    else => parse.decimal(text, 3)
  }

  if is_in_range(field, amount) { amount } else { none }
}

pub table CommonBattery | label: Str  | empty: Str | full: Str | meaning: Str {
  lithium_cell          | "Li-ion"    | "3.0"      | "4.2"     | "One lithium-ion cell"
  two_lithium_cells     | "2S"        | "6.0"      | "8.4"     | "Two lithium-ion cells in series"
  four_aa               | "4 × AA"    | "3.6"      | "6.6"     | "Four alkaline cells"
  lead_acid             | "12 V lead" | "10.5"     | "14.8"    | "Lead-acid, up to its charging voltage"
  e_bike                | "13S"       | "39"       | "54.6"    | "A 48 V lithium-ion pack"
}

pub fn Form.use_battery(edit self, battery: CommonBattery) {
  @set(:empty, battery.empty)
  @set(:full, battery.full)
}

pub fn Form.has_battery(self, battery: CommonBattery) -> Bool {
  @amount(:empty) == parse.decimal(battery.empty, 3)
    and @amount(:full) == parse.decimal(battery.full, 3)
}
