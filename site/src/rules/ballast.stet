// The voltage rating in floats, for the search to skip dividers by. A half's ballast is the least
// resistance that has to be in series with it, or one of its resistors could pass the rating.
import ./circuit { Circuit, volts }
import ./divider { Half }
import ./halves { Group, slack }
import ./span { Span }

// It errs a little low, and is 0 or less for a half that can take the whole battery.
fn ohms_for(half: Half, circuit: Circuit) -> F64 {
  excess = F64(circuit.battery.full) * (1.0 - slack) / F64(circuit.voltage_rating) - 1.0
  :series(first, second) = half else return Span.of(half).high * excess
  (a, b) = (Span.of(:single(first)), Span.of(:single(second)))
  max(a.high * excess - b.low, b.high * excess - a.low)
}

// The most that any of the half's resistors can see with that much in series.
pub fn peak_volts(half: Half, ohms: F64, circuit: Circuit) -> F64 {
  full = volts(circuit.battery.full)
  :series(first, second) = half else return full / (1.0 + ohms / Span.of(half).high)
  (a, b) = (Span.of(:single(first)), Span.of(:single(second)))
  full / (1.0 + min((b.low + ohms) / a.high, (a.low + ohms) / b.high))
}

// The ballast of each half in a group. An even series pair needs far less than the uneven ones
// around it, so each half also has the place of the next that needs less than it does.
pub type Ballasts { pub readonly ohms: List<F64>, next_lower: List<Int> }

pub fn Ballasts.of(group: Group, circuit: Circuit) -> Ballasts {
  ohms = group.candidates.map(it => ohms_for(it.half, circuit))
  var next_lower = List.filled(ohms.size, ohms.size)
  for at in reverse 0..ohms.size {
    var next = at + 1
    while next < ohms.size and ohms[next] >= ohms[at] { next = next_lower[next] }
    next_lower[at] = next
  }

  Ballasts { ohms, next_lower }
}

// The place of the first half, at `from` or later, for which that much is enough.
pub fn Ballasts.first_met(self, from: Int, ohms: F64) -> Int? {
  var at = from
  while (try @ohms.get(at)) > ohms { at = @next_lower[at] }
  at
}
