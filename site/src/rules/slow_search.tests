// The slow way to the best dividers: build every one, check each, and sort them all. It shares only
// `is_accepted`, the drain and the proved error with the search, and none of its floats for the
// error, its halves, its order or its rule on spare parts. Keep it that way.
import ./accuracy
import ./checks { is_accepted }
import ./circuit { Circuit }
import ./divider { Divider, Half }
import ./drain
import ./drawer { Drawer }
import ./resistor { Resistor }
import ./shortlist { Shortlist }

// The error in millionths, the parts, and the drain in nanoamps.
type Rank = (Int, Int, Int)

// Expects the list to be the best eight. Where dividers tie in every way, any of them will do.
pub fn expect_the_best(list: Shortlist, drawer: Drawer, circuit: Circuit, max_parts: Int) {
  listed = list.entries.map(it => (it.score.error_ppm, it.score.parts, it.score.nanoamps))

  // If a full list is right then nothing worse matters, and if it's wrong, it won't match.
  worst_ppm = listed.get(7)?.0 else accuracy.max_ppm
  ranks = ranks_of_all(drawer, circuit, max_parts, worst_ppm)
  var best = ranks.values().sorted()
  best.truncate(8)
  expect listed == best
  for place, entry in list.entries { expect ranks.get(entry.divider) == best[place] }
  expect Set.of(list.entries.map(it => it.divider)).size == list.entries.size
}

// Ranks every accepted divider that's good to `worst_ppm` and has no spare part.
pub fn ranks_of_all(
  drawer: Drawer,
  circuit: Circuit,
  max_parts: Int,
  worst_ppm: Int,
) -> Map<Divider, Rank> {
  halves = every_half(drawer)
  limits = Limits.of(circuit, worst_ppm)
  var ranks = Map<Divider, Rank>()
  for top in halves {
    for bottom in halves {
      parts = top.parts + bottom.parts
      if parts > max_parts or limits.are_plainly_missed(top, bottom) { continue }
      divider = Divider { top: top.half, bottom: bottom.half }
      if not is_accepted(divider, drawer, circuit) { continue }
      ranks[divider] =
        (accuracy.error_ppm(divider, circuit), parts, drain.nanoamps(divider, circuit))
    }
  }

  var kept = Map<Divider, Rank>()
  for divider, rank in ranks {
    if not simpler_than(divider).any(it => ranks.get(it) is some(other) and other.0 <= rank.0) {
      kept[divider] = rank
    }
  }

  kept
}

fn simpler_than(divider: Divider) -> List<Divider> {
  var found = List<Divider>()
  if divider.top is :series(a, b) | :parallel(a, b) {
    for left in [a, b] { found.push(Divider { ..divider, top: :single(left) }) }
  }

  if divider.bottom is :series(a, b) | :parallel(a, b) {
    for left in [a, b] { found.push(Divider { ..divider, bottom: :single(left) }) }
  }

  found
}

// A half, with its resistance in ohms. For each resistor, `stressed` has the most that its voltage
// can be across, and the least that's then in series with that within the half.
data Built { half: Half, parts: Int, low: F64, marked: F64, high: F64, stressed: [(F64, F64); 2] }

// As on the page, the larger resistor of a pair is first.
fn every_half(drawer: Drawer) -> List<Built> {
  resistors = drawer.bins().map(bin => bin.resistor)
  var halves = List<Built>()
  for i, first in resistors {
    halves.push(built(:single(first), 1))
    for second in resistors[..i + 1] {
      halves.extend([built(:series(first, second), 2), built(:parallel(first, second), 2)])
    }
  }

  halves
}

fn built(half: Half, parts: Int) -> Built {
  high = ohms_at(half, 1)
  stressed = match half {
    :series(a, b) => [(one_at(a, 1), one_at(b, -1)), (one_at(b, 1), one_at(a, -1))]
    else => [(high, 0.0); 2]
  }

  Built { half, parts, low: ohms_at(half, -1), marked: ohms_at(half, 0), high, stressed }
}

fn ohms_at(half: Half, end: Int) -> F64 {
  match half {
    :single(only) => one_at(only, end)
    :series(a, b) => one_at(a, end) + one_at(b, end)
    :parallel(a, b) => 1.0 / (1.0 / one_at(a, end) + 1.0 / one_at(b, end))
  }
}

fn one_at(resistor: Resistor, end: Int) -> F64 {
  F64(resistor.milliohms * (1000 + end * resistor.tolerance.per_mille)) / 1e6
}

// The exact checks would take minutes on the millions of dividers in a real drawer. So one that
// plainly misses a limit is passed over, though each is judged by itself and none by its neighbor.
// `leak` is in amps for each of the battery's volts.
data Limits {
  ratio: F64,
  ohms: F64,
  error: F64,
  load: F64,
  highest_load: F64?,
  adc: F64,
  rated: F64,
  leak: F64,
  reference: F64,
}

fn Limits.of(circuit: Circuit, worst_ppm: Int) -> Limits {
  (input, full) = (circuit.input, F64(circuit.battery.full))
  reference = F64(input.reference_error) / 100_000.0
  Limits {
    ratio: min(F64(input.safe_max), F64(input.full_scale) * (1.0 - reference)) / full * 1.000001,
    ohms: full * 1e6 / F64(circuit.max_nanoamps) * 0.999999,
    error: if worst_ppm == accuracy.max_ppm {
      1e300
    } else {
      (F64(worst_ppm) * 1.000001 + 0.01) / 1e6
    },
    load: F64(input.milliohms) / 1000.0,
    highest_load: input.highest_milliohms.map(it => F64(it) / 1000.0),
    adc: F64(input.error_millisteps) / 1000.0 * F64(input.full_scale) / F64(1 << input.bits) / full,
    rated: F64(circuit.voltage_rating) / full * 1.000001,
    leak: F64(input.leakage) / 1e6 / full,
    reference,
  }
}

fn Limits.are_plainly_missed(self, top: Built, bottom: Built) -> Bool {
  highest = (1.0 + @leak * top.low) * bottom.high / (top.low + bottom.high)
  if highest > @ratio { return true }
  loaded = bottom.low * @load / (bottom.low + @load)
  top.low + loaded < @ohms * (1.0 + @leak * loaded)
    or @is_overstressed(top, loaded)
    or @is_overstressed(bottom, top.low)
    or @is_too_far_off(top, bottom)
}

// It tries two builds that may occur, which needn't be the worst.
fn Limits.is_too_far_off(self, top: Built, bottom: Built) -> Bool {
  assumed = if @highest_load is none {
    ratio_of(top.marked, bottom.marked, none)
  } else {
    (
      ratio_of(top.marked, bottom.marked, @load)
        + ratio_of(top.marked, bottom.marked, @highest_load)
    ) / 2.0
  }

  high =
    (1.0 + @leak * top.low) * ratio_of(top.low, bottom.high, @highest_load) / (1.0 - @reference)
  low = (1.0 - @leak * top.high) * ratio_of(top.high, bottom.low, @load) / (1.0 + @reference)
  (high + @adc) / assumed - 1.0 > @error or 1.0 - (low - @adc) / assumed > @error
}

fn ratio_of(top: F64, bottom: F64, load: F64?) -> F64 {
  1.0 / (1.0 + top / bottom + (load.map(ohms => top / ohms) else 0.0))
}

fn Limits.is_overstressed(self, half: Built, rest: F64) -> Bool {
  half.stressed.any(((own, partner)) => own > @rated * (own + partner + rest))
}
