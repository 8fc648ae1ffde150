// The best that any divider could do, given only the extremes of its possible tops and bottoms.
// For just one top and one bottom, each bound is their own figure. It's all in floats, and
// shortcuts.stet says how far those are trusted.
import ./circuit { Circuit, from_nano, volts }
import ./extremes { Exposure, Extremes }
import ./heat

// A circuit in volts, amps, watts and siemens, since the search asks about it millions of times.
pub type Outlook {
  full: F64,
  ceiling: F64,
  most_drain: F64,
  voltage_rating: F64,
  allowed_watts: F64,
  leakage: F64,
  heaviest_load: F64,
  lightest_load: F64,
  is_load_known: Bool,
  // These two are shares, of the full scale and of a full battery.
  reference_error: F64,
  adc_error: F64,
}

pub fn Outlook.of(circuit: Circuit) -> Outlook {
  (input, full) = (circuit.input, volts(circuit.battery.full))
  Outlook {
    full,
    ceiling: from_nano(input.ceiling()),
    most_drain: from_nano(circuit.max_nanoamps),
    voltage_rating: volts(circuit.voltage_rating),
    allowed_watts: heat.allowed_watts(circuit),
    leakage: input.leakage_amps(),
    heaviest_load: 1.0 / input.ohms(),
    lightest_load: input.highest_milliohms.map(it => 1000.0 / F64(it)) else 0.0,
    is_load_known: input.highest_milliohms is not none,
    reference_error: F64(input.reference_error) / 1e5,
    adc_error: input.step_volts() * F64(input.error_millisteps) / 1000.0 / full,
  }
}

// The output, the drain, or a resistor's voltage or heat, whichever is the most of its limit.
pub fn Outlook.least_strain(self, top: Extremes, bottom: Extremes) -> F64 {
  // The top half has it worst while the input draws current, and the bottom half while it doesn't.
  most_volts = max(
    @least_volts(top, @loaded(bottom.largest_low_end)),
    @least_volts(bottom, top.largest_low_end),
  )

  most_watts =
    max(@least_watts(top, @loaded(bottom.largest_marked)), @least_watts(bottom, top.largest_marked))

  max(
    max(@least_peak(top, bottom) / @ceiling, @least_drain(top, bottom) / @most_drain),
    max(most_volts / @voltage_rating, most_watts / @allowed_watts),
  )
}

// A larger top lowers the output, unless the leakage lifts that above the battery.
fn Outlook.least_peak(self, top: Extremes, bottom: Extremes) -> F64 {
  bottom_ohms = bottom.smallest_high_end
  top_ohms = if @outdoes_battery(bottom_ohms) { top.smallest_high_end } else { top.largest_low_end }
  (@full + @leakage * top_ohms) * bottom_ohms / (top_ohms + bottom_ohms)
}

// A larger bottom lowers the drain, unless the leakage pulls the output under 0 V.
pub fn Outlook.least_drain(self, top: Extremes, bottom: Extremes) -> F64 {
  top_ohms = top.largest_low_end
  bottom_ohms = if @outdoes_battery(top_ohms) {
    bottom.smallest_high_end
  } else {
    @loaded(bottom.largest_low_end)
  }

  (@full + @leakage * bottom_ohms) / (top_ohms + bottom_ohms)
}

// This and the next are for a half's worst resistor, with `rest_ohms` in series with the half.
fn Outlook.least_volts(self, half: Extremes, rest_ohms: F64) -> F64 {
  max(@volts_across(half.first, rest_ohms), @volts_across(half.second, rest_ohms))
}

fn Outlook.least_watts(self, half: Extremes, rest_ohms: F64) -> F64 {
  across = @full * half.smallest_marked / (half.smallest_marked + rest_ohms)
  across * across * half.peak_watts_at_one_volt
}

// It's full × ohms / (the whole half + the rest), written so that it plainly grows with both of the
// exposure's figures. The least of each then gives a bound.
fn Outlook.volts_across(self, exposure: Exposure, rest_ohms: F64) -> F64 {
  @full / (1.0 / exposure.share + rest_ohms / exposure.ohms)
}

// What a cause of error multiplies a reading by, in a build that reads high and in one that reads
// low. Each half is at an end of its side's tightest tolerance, so every divider has both builds.
data Effect { high: F64, low: F64 }

fn Effect.times(self, other: Effect) -> Effect {
  Effect { high: @high * other.high, low: @low * other.low }
}

// A reading, as a share of the truth, is the product of what leakage, tolerance, loading and the
// reference each do to it, give or take the ADC's error. This takes each where it does the least.
pub fn Outlook.least_error(self, top: Extremes, bottom: Extremes) -> F64 {
  loading = @with_reference(@loading_effect(top, bottom))
  var reading = @leakage_effect(top).times(@tolerance_effect(top, bottom)).times(loading)
  if @may_leak_past_battery(top, bottom) {
    reading = @or_with_both_high(reading, top, bottom, loading.high)
  }

  max(reading.high - 1.0, 1.0 - reading.low) + @least_adc_error(top, bottom)
}

// Loading does the least with the least resistance in both halves.
fn Outlook.loading_effect(self, top: Extremes, bottom: Extremes) -> Effect {
  (top_ohms, bottom_ohms) = (top.smallest_marked, bottom.smallest_marked)
  assumed = @firmware_ratio(top_ohms, bottom_ohms)
  Effect {
    high: ratio(top_ohms, bottom_ohms, @lightest_load) / assumed,
    low: ratio(top_ohms, bottom_ohms, @heaviest_load) / assumed,
  }
}

// The reference does the same to every divider. A low one makes the reading high.
fn Outlook.with_reference(self, effect: Effect) -> Effect {
  Effect {
    high: effect.high / (1.0 - @reference_error),
    low: effect.low / (1.0 + @reference_error),
  }
}

// The high reading has the top low and the bottom high, and the low one has them the other way.
// Either moves the ratio least where it's highest, with the smallest top and the largest bottom.
fn Outlook.tolerance_effect(self, top: Extremes, bottom: Extremes) -> Effect {
  (top_ohms, bottom_ohms) = (top.smallest_marked, bottom.largest_marked)
  Effect {
    high: ratio_change(top_ohms, top.low_factor, bottom_ohms, bottom.high_factor, @lightest_load),
    low: ratio_change(top_ohms, top.high_factor, bottom_ohms, bottom.low_factor, @heaviest_load),
  }
}

// Leakage acts like a change in the battery of what it drops across the top half, which is at the
// same ends of its tolerance as above.
fn Outlook.leakage_effect(self, top: Extremes) -> Effect {
  leaked = @least_leaked(top)
  Effect { high: 1.0 + leaked * top.low_factor, low: 1.0 - leaked * top.high_factor }
}

// What the leakage drops across the smallest top, as marked, as a share of a full battery.
fn Outlook.least_leaked(self, top: Extremes) -> F64 { @leakage * top.smallest_marked / @full }

// Whether it's worth asking about an output that's above the battery or below 0 V.
fn Outlook.may_leak_past_battery(self, top: Extremes, bottom: Extremes) -> Bool {
  @outdoes_battery(
    max(top.largest_marked * top.high_factor, bottom.largest_marked * bottom.high_factor)
  )
}

// Such an output is at its worst with both halves high and the lightest load, and not with the
// halves at opposite ends. `light_loading` is what that load and a low reference do to it.
fn Outlook.or_with_both_high(
  self,
  opposite: Effect,
  top: Extremes,
  bottom: Extremes,
  light_loading: F64,
) -> Effect {
  unleaked = @least_change_with_both_high(top, bottom) * light_loading
  leaked = @least_leaked(top) * top.high_factor
  is_below_zero = leaked > 1.0
  Effect {
    high: max(opposite.high, (1.0 + leaked) * unleaked),
    low: if is_below_zero { (1.0 - leaked) * unleaked } else { opposite.low },
  }
}

// That may raise the ratio or lower it, so the least may be at any corner.
fn Outlook.least_change_with_both_high(self, top: Extremes, bottom: Extremes) -> F64 {
  var least = F64.infinity()
  for top_ohms in [top.smallest_marked, top.largest_marked] {
    for bottom_ohms in [bottom.smallest_marked, bottom.largest_marked] {
      change =
        ratio_change(top_ohms, top.high_factor, bottom_ohms, bottom.high_factor, @lightest_load)
      least = min(least, change)
    }
  }

  least
}

// The firmware scales the ADC's error up, and does so least at the highest ratio.
fn Outlook.least_adc_error(self, top: Extremes, bottom: Extremes) -> F64 {
  @adc_error / @firmware_ratio(top.smallest_marked, bottom.largest_marked)
}

fn Outlook.firmware_ratio(self, top_ohms: F64, bottom_ohms: F64) -> F64 {
  lightest = ratio(top_ohms, bottom_ohms, @lightest_load)
  if @is_load_known {
    (lightest + ratio(top_ohms, bottom_ohms, @heaviest_load)) / 2.0
  } else {
    lightest
  }
}

// Whether the leakage drops more than a full battery's voltage across that resistance.
fn Outlook.outdoes_battery(self, ohms: F64) -> Bool { @leakage * ohms > @full }

fn Outlook.loaded(self, bottom_ohms: F64) -> F64 {
  bottom_ohms / (1.0 + bottom_ohms * @heaviest_load)
}

// What the ratio is multiplied by, when each half is multiplied by its factor.
fn ratio_change(
  top_ohms: F64,
  top_factor: F64,
  bottom_ohms: F64,
  bottom_factor: F64,
  load: F64,
) -> F64 {
  ratio(top_ohms * top_factor, bottom_ohms * bottom_factor, load)
    / ratio(top_ohms, bottom_ohms, load)
}

// The output over the battery, with a load of that many siemens.
fn ratio(top_ohms: F64, bottom_ohms: F64, load: F64) -> F64 {
  bottom_ohms / (top_ohms + bottom_ohms + top_ohms * bottom_ohms * load)
}
