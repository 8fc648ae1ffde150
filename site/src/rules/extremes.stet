// The most hopeful figures that several halves have between them, though each may be a different
// half's. Those of just one half are its own. Resistances are in ohms.
import ./divider { Half }
import ./heat
import ./resistor { Resistor }
import ./span { Span }

pub data Extremes {
  parts: Int,
  smallest_marked: F64,
  largest_marked: F64,
  // A half's low end and high end are the least and the most that it may really measure.
  largest_low_end: F64,
  smallest_high_end: F64,
  // The tightest tolerance among them, as 0.99 and 1.01 for 1%. So every one of them may really
  // measure its marked value times either of these.
  low_factor: F64,
  high_factor: F64,
  peak_watts_at_one_volt: F64,
  // One for each resistor of a series pair. Any other half is exposed as a whole, so they're alike.
  first: Exposure,
  second: Exposure,
}

// A resistor sees the most voltage when it's at its high end, and any partner in series is at its
// low end. That voltage is across `ohms`, and is `share` of what's across the whole half.
pub data Exposure { ohms: F64, share: F64 }

pub fn Extremes.of(half: Half) -> Extremes {
  span = Span.of(half)
  (first, second) = if half is :series(one, other) {
    (in_series(one, other), in_series(other, one))
  } else {
    whole = Exposure { ohms: span.high, share: 1.0 }
    (whole, whole)
  }

  Extremes {
    parts: half.part_count(),
    smallest_marked: span.nominal,
    largest_marked: span.nominal,
    largest_low_end: span.low,
    smallest_high_end: span.high,
    low_factor: span.low / span.nominal,
    high_factor: span.high / span.nominal,
    peak_watts_at_one_volt: heat.peak_watts_at_one_volt(half),
    first,
    second,
  }
}

fn in_series(own: Resistor, partner: Resistor) -> Exposure {
  ohms = Span.of(:single(own)).high
  Exposure { ohms, share: ohms / (ohms + Span.of(:single(partner)).low) }
}

pub fn Extremes.include(edit self, other: Extremes) {
  @parts = min(@parts, other.parts)
  @smallest_marked = min(@smallest_marked, other.smallest_marked)
  @largest_marked = max(@largest_marked, other.largest_marked)
  @largest_low_end = max(@largest_low_end, other.largest_low_end)
  @smallest_high_end = min(@smallest_high_end, other.smallest_high_end)
  @low_factor = max(@low_factor, other.low_factor)
  @high_factor = min(@high_factor, other.high_factor)
  @peak_watts_at_one_volt = min(@peak_watts_at_one_volt, other.peak_watts_at_one_volt)
  @first.include(other.first)
  @second.include(other.second)
}

fn Exposure.include(edit self, other: Exposure) {
  @ohms = min(@ohms, other.ohms)
  @share = min(@share, other.share)
}

// How many times the smallest half the largest is.
pub fn Extremes.breadth(self) -> F64 { @largest_marked / @smallest_marked }
