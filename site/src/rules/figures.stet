// How well a divider measures, and what it costs, as the page shows them. The firmware is taken to
// divide each reading by a ratio from the divider's marked values, with no calibration.
import ./circuit { Circuit, volts }
import ./divider { Divider }
import ./span { Span, in_parallel }

// A divider in its circuit. Each ratio is the output's voltage over the battery's.
pub data Figures { top: Span, bottom: Span, circuit: Circuit }

// How many volts one cause can take off a reading, and how many it can add.
pub data Spread { under: F64, over: F64 }

const no_spread = Spread { under: 0.0, over: 0.0 }

// What takes a reading off, in the order that each acts on it. The resistors' is with their load.
pub type Cause = resistors | leakage | reference | adc

pub fn Figures.of(divider: Divider, circuit: Circuit) -> Figures {
  Figures { top: Span.of(divider.top), bottom: Span.of(divider.bottom), circuit }
}

pub fn Figures.marked_ratio(self) -> F64 { ratio(@top.nominal, @bottom.nominal) }

pub fn Figures.loaded_ratio(self) -> F64 { ratio(@top.nominal, @loaded(@bottom.nominal)) }

// It's the marked ratio, unless the load is known well enough to correct for.
pub fn Figures.firmware_ratio(self) -> F64 {
  if @is_load_known() {
    (@loaded_ratio() + ratio(@top.nominal, @least_loaded(@bottom.nominal))) / 2.0
  } else {
    @marked_ratio()
  }
}

pub fn Figures.is_load_known(self) -> Bool { @circuit.input.highest_milliohms is not none }

// The same divider at any time, and not just during a reading.
pub fn Figures.asleep_or_awake(self) -> Figures {
  var any_time = self
  any_time.circuit.input.highest_milliohms = none
  any_time
}

pub fn Figures.highest_ratio(self) -> F64 { ratio(@top.low, @least_loaded(@bottom.high)) }

pub fn Figures.lowest_ratio(self) -> F64 { ratio(@top.high, @loaded(@bottom.low)) }

// The lowest and highest voltages that a battery may put on the input, whatever the pin leaks. One
// that's below 0 V or above the battery is at its worst with one half at its other end.
pub fn Figures.outputs(self, battery: F64) -> (F64, F64) {
  amps = @circuit.input.leakage_amps()
  drawn = battery - amps * @top.high
  with_high_top = ratio(@top.high, @least_loaded(@bottom.high))
  (
    drawn * if drawn < 0.0 { with_high_top } else { @lowest_ratio() },
    max(
      (battery + amps * @top.low) * @highest_ratio(),
      (battery + amps * @top.high) * with_high_top,
    ),
  )
}

// The battery's voltages, in order, at which those two change from one worst case to another.
pub fn Figures.bends(self) -> [F64; 2] {
  amps = @circuit.input.leakage_amps()
  (at_zero, at_battery) = (amps * @top.high, amps * @least_loaded(@bottom.high))
  [min(at_zero, at_battery), max(at_zero, at_battery)]
}

// The resistance that the input sees, looking back into the divider.
pub fn Figures.source_ohms(self) -> F64 { in_parallel(@top.nominal, @bottom.nominal) }

// The change in the battery's voltage that moves the reading by one step.
pub fn Figures.resolution(self) -> F64 { @circuit.input.step_volts() / @firmware_ratio() }

// The ADC's own error, in the battery's volts. It's what counts against a needlessly small ratio.
pub fn Figures.adc_error(self) -> F64 {
  @resolution() * F64(@circuit.input.error_millisteps) / 1000.0
}

// What the pin's leakage adds to the error from tolerance and loading.
pub fn Figures.leakage_error(self, battery: F64) -> Spread {
  if @circuit.input.leakage == 0 { return no_spread }
  (lowest, highest) = @outputs(battery)
  assumed = @firmware_ratio()
  Spread {
    under: (battery * @lowest_ratio() - lowest) / assumed,
    over: (highest - battery * @highest_ratio()) / assumed,
  }
}

// What the ADC's reference adds to that. A low one magnifies the output, even if that's below 0 V.
pub fn Figures.reference_error(self, battery: F64) -> Spread {
  if @circuit.input.reference_error == 0 { return no_spread }
  (lowest, highest) = @outputs(battery)
  assumed = @firmware_ratio()
  share = F64(@circuit.input.reference_error) / 1e5
  (gain, loss) = (share / (1.0 - share), share / (1.0 + share))
  Spread { under: max(lowest * loss, -lowest * gain) / assumed, over: highest * gain / assumed }
}

fn Figures.error(self, battery: F64) -> Spread {
  (assumed, adc) = (@firmware_ratio(), @adc_error())
  (leakage, reference) = (@leakage_error(battery), @reference_error(battery))
  Spread {
    under: battery * (1.0 - @lowest_ratio() / assumed) + leakage.under + reference.under + adc,
    over: battery * (@highest_ratio() / assumed - 1.0) + leakage.over + reference.over + adc,
  }
}

// How far a reading may be above the battery's real voltage, in volts.
pub fn Figures.most_over(self, battery: F64) -> F64 { @error(battery).over }

// How far a reading may be below the battery's real voltage, in volts.
pub fn Figures.most_under(self, battery: F64) -> F64 { @error(battery).under }

// The error from that cause and those before it.
pub fn Figures.error_up_to(self, last: Cause, battery: F64) -> Spread {
  var error = @error(battery)
  for (cause, added) in [
    (Cause.adc, Spread { under: @adc_error(), over: @adc_error() }),
    (Cause.reference, @reference_error(battery)),
    (Cause.leakage, @leakage_error(battery)),
  ] {
    if cause == last { break }
    error = Spread { under: error.under - added.under, over: error.over - added.over }
  }

  error
}

// The lowest and highest readings that a battery may give. Neither goes past the ADC's ends.
pub fn Figures.readings(self, battery: F64) -> (F64, F64) {
  highest = volts(@circuit.input.full_scale) / @firmware_ratio()
  (
    (battery - @most_under(battery)).clamp(0.0, highest),
    (battery + @most_over(battery)).clamp(0.0, highest),
  )
}

// How far the input's load alone pulls a reading down, in volts.
pub fn Figures.sag(self, battery: F64) -> F64 {
  battery * (1.0 - @loaded_ratio() / @firmware_ratio())
}

// A firmware that corrects for the load aims at the middle, so a light one reads high by as much.
pub fn Figures.lift(self, battery: F64) -> F64 {
  if @is_load_known() { @sag(battery) } else { 0.0 }
}

// The furthest that a reading of a full battery can be off.
pub fn Figures.worst_error_volts(self) -> F64 {
  error = @error(volts(@circuit.battery.full))
  max(error.over, error.under)
}

// The resistance that the battery sees when it drains most. Without leakage, it's the least.
pub fn Figures.drain_ohms(self) -> F64 { @top.low + @thirstiest_bottom() }

// The part of the pin's leakage that then comes from the battery.
pub fn Figures.leakage_drain_amps(self) -> F64 {
  @circuit.input.leakage_amps() * ratio(@top.low, @thirstiest_bottom())
}

// The most current that the divider and the input may take from a full battery.
pub fn Figures.drain_amps(self) -> F64 {
  volts(@circuit.battery.full) / @drain_ohms() + @leakage_drain_amps()
}

// A pin that pulls the output below 0 V is fed by the bottom half too, which spares the battery.
fn Figures.thirstiest_bottom(self) -> F64 {
  is_below_zero = @circuit.input.leakage_amps() * @top.low > volts(@circuit.battery.full)
  if is_below_zero { @bottom.high } else { @loaded(@bottom.low) }
}

// How long the battery lasts at that drain, if nothing else uses it.
pub fn Figures.hours_to_empty(self) -> F64 {
  F64(@circuit.battery.microamp_hours) / 1e6 / @drain_amps()
}

fn Figures.loaded(self, bottom: F64) -> F64 { in_parallel(bottom, @circuit.input.ohms()) }

// With no highest resistance, the input may draw nothing at all.
fn Figures.least_loaded(self, bottom: F64) -> F64 {
  milliohms = @circuit.input.highest_milliohms else return bottom
  in_parallel(bottom, F64(milliohms) / 1000.0)
}

fn ratio(top: F64, bottom: F64) -> F64 { bottom / (top + bottom) }
