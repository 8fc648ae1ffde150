// The most hopeful figures that several halves have between them, though each may be a different
// half's. Those of just one half are its own. Resistances are in ohms.
import ./divider { Half }
import ./heat
import ./resistor { Resistor }
import ./span { Span }

pub data Extremes {
  parts: Int,
  // Of the marked values.
  least: F64,
  most: F64,
  // Of the ends of their tolerance.
  most_low: F64,
  least_high: F64,
  // Every one of them may really measure its marked value times either of these.
  shrunk: F64,
  swollen: F64,
  peak_watts_at_one_volt: F64,
  // These two only differ for a series pair.
  first: Exposure,
  second: Exposure,
}

// When a resistor sees the most voltage, that's across `ohms`, which is `share` of its whole half.
pub data Exposure { ohms: F64, share: F64 }

pub fn Extremes.of(half: Half) -> Extremes {
  span = Span.of(half)
  (first, second) = if half is :series(one, other) {
    (in_series(one, other), in_series(other, one))
  } else {
    whole = Exposure { ohms: span.high, share: 1.0 }
    (whole, whole)
  }

  Extremes {
    parts: half.part_count(),
    least: span.nominal,
    most: span.nominal,
    most_low: span.low,
    least_high: span.high,
    shrunk: span.low / span.nominal,
    swollen: span.high / span.nominal,
    peak_watts_at_one_volt: heat.peak_watts_at_one_volt(half),
    first,
    second,
  }
}

fn in_series(own: Resistor, partner: Resistor) -> Exposure {
  ohms = Span.of(:single(own)).high
  Exposure { ohms, share: ohms / (ohms + Span.of(:single(partner)).low) }
}

pub fn Extremes.include(edit self, other: Extremes) {
  @parts = min(@parts, other.parts)
  @least = min(@least, other.least)
  @most = max(@most, other.most)
  @most_low = max(@most_low, other.most_low)
  @least_high = min(@least_high, other.least_high)
  @shrunk = max(@shrunk, other.shrunk)
  @swollen = min(@swollen, other.swollen)
  @peak_watts_at_one_volt = min(@peak_watts_at_one_volt, other.peak_watts_at_one_volt)
  @first.include(other.first)
  @second.include(other.second)
}

fn Exposure.include(edit self, other: Exposure) {
  @ohms = min(@ohms, other.ohms)
  @share = min(@share, other.share)
}

pub fn Extremes.breadth(self) -> F64 { @most / @least }
