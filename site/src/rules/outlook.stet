// The best that any divider could do, given only the extremes of its possible tops and bottoms.
// For just one top and one bottom, each bound is their own figure. It's all in floats, and
// shortcuts.stet says how far those are trusted.
import ./circuit { Circuit, volts }
import ./extremes { Exposure, Extremes }
import ./heat

// A circuit in volts, amps, watts and siemens, since the search asks about it millions of times.
pub type Outlook {
  full: F64,
  ceiling: F64,
  most_drain: F64,
  voltage_rating: F64,
  allowed_watts: F64,
  leakage: F64,
  heaviest_load: F64,
  lightest_load: F64,
  is_load_known: Bool,
  // These two are shares, of the full scale and of a full battery.
  reference_error: F64,
  adc_error: F64,
}

pub fn Outlook.of(circuit: Circuit) -> Outlook {
  (input, full) = (circuit.input, volts(circuit.battery.full))
  Outlook {
    full,
    ceiling: F64(input.ceiling()) / 1e9,
    most_drain: F64(circuit.max_nanoamps) / 1e9,
    voltage_rating: volts(circuit.voltage_rating),
    allowed_watts: heat.allowed_watts(circuit),
    leakage: input.leakage_amps(),
    heaviest_load: 1.0 / input.ohms(),
    lightest_load: input.highest_milliohms.map(it => 1000.0 / F64(it)) else 0.0,
    is_load_known: input.highest_milliohms is not none,
    reference_error: F64(input.reference_error) / 1e5,
    adc_error: input.step_volts() * F64(input.error_millisteps) / 1000.0 / full,
  }
}

// The output, the drain, or a resistor's voltage or heat, whichever is the most of its limit.
pub fn Outlook.least_strain(self, top: Extremes, bottom: Extremes) -> F64 {
  most_volts = max(@least_volts(top, @loaded(bottom.most_low)), @least_volts(bottom, top.most_low))
  most_watts = max(@least_watts(top, @loaded(bottom.most)), @least_watts(bottom, top.most))
  max(
    max(@least_peak(top, bottom) / @ceiling, @least_drain(top, bottom) / @most_drain),
    max(most_volts / @voltage_rating, most_watts / @allowed_watts),
  )
}

// More on top lowers the output, unless the leakage lifts that above the battery.
fn Outlook.least_peak(self, top: Extremes, bottom: Extremes) -> F64 {
  below = bottom.least_high
  above = if @leakage * below > @full { top.least_high } else { top.most_low }
  (@full + @leakage * above) * below / (above + below)
}

// More below lowers the drain, unless the leakage pulls the output under 0 V.
pub fn Outlook.least_drain(self, top: Extremes, bottom: Extremes) -> F64 {
  above = top.most_low
  below = if @leakage * above > @full { bottom.least_high } else { @loaded(bottom.most_low) }
  (@full + @leakage * below) / (above + below)
}

// This and the next are for a half's worst resistor, with `rest` in series with the half.
fn Outlook.least_volts(self, half: Extremes, rest: F64) -> F64 {
  @full / min(dilution(half.first, rest), dilution(half.second, rest))
}

fn Outlook.least_watts(self, half: Extremes, rest: F64) -> F64 {
  across = @full * half.least / (half.least + rest)
  across * across * half.peak_watts_at_one_volt
}

// The battery's voltage over the resistor's.
fn dilution(exposure: Exposure, rest: F64) -> F64 { 1.0 / exposure.share + rest / exposure.ohms }

// A reading, as a share of the truth, is the product of what leakage, tolerance, loading and the
// reference each do to it, give or take the ADC's error. This takes each where it does the least.
pub fn Outlook.least_error(self, top: Extremes, bottom: Extremes) -> F64 {
  (above, below) = (top.least, bottom.most)

  // Loading does the least with the least resistance in both halves.
  assumed = @firmware_ratio(above, bottom.least)
  lift = ratio(above, bottom.least, @lightest_load) / assumed / (1.0 - @reference_error)
  sag = ratio(above, bottom.least, @heaviest_load) / assumed / (1.0 + @reference_error)

  // Tolerance does the least at the highest ratio, so long as the halves stray opposite ways.
  leaked = @leakage * above / @full
  drawn = 1.0 - leaked * top.swollen
  rise = strayed(above, top.shrunk, below, bottom.swollen, @lightest_load)
  fall = strayed(above, top.swollen, below, bottom.shrunk, @heaviest_load)
  var highest = (1.0 + leaked * top.shrunk) * rise * lift, lowest = drawn * fall * sag

  // An output that's above the battery or below 0 V is at its worst with both halves high.
  if @leakage * max(top.most * top.swollen, bottom.most * bottom.swollen) > @full {
    both_high = @least_with_both_high(top, bottom) * lift
    highest = max(highest, (1.0 + leaked * top.swollen) * both_high)
    if drawn < 0.0 { lowest = drawn * both_high }
  }

  max(highest - 1.0, 1.0 - lowest) + @adc_error / @firmware_ratio(above, below)
}

// That may raise the ratio or lower it, so the least may be at any corner.
fn Outlook.least_with_both_high(self, top: Extremes, bottom: Extremes) -> F64 {
  var least = F64.infinity()
  for above in [top.least, top.most] {
    for below in [bottom.least, bottom.most] {
      least = min(least, strayed(above, top.swollen, below, bottom.swollen, @lightest_load))
    }
  }

  least
}

fn Outlook.firmware_ratio(self, above: F64, below: F64) -> F64 {
  lightest = ratio(above, below, @lightest_load)
  if @is_load_known { (lightest + ratio(above, below, @heaviest_load)) / 2.0 } else { lightest }
}

fn Outlook.loaded(self, below: F64) -> F64 { below / (1.0 + below * @heaviest_load) }

// What the ratio is multiplied by, when each half is multiplied by its factor.
fn strayed(above: F64, top_factor: F64, below: F64, bottom_factor: F64, load: F64) -> F64 {
  ratio(above * top_factor, below * bottom_factor, load) / ratio(above, below, load)
}

fn ratio(above: F64, below: F64, load: F64) -> F64 {
  below / (above + below + above * below * load)
}
