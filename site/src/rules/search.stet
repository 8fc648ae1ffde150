// Finds the best dividers in a drawer. A full kit makes hundreds of millions of them, so the search
// skips those that can't be accepted or can't win. A slip here could lose a good divider, but it
// couldn't let a bad one through, since the shortlist checks whatever it's offered.
import ./accuracy
import ./ballast { Ballasts }
import ./checks { Check, is_accepted }
import ./circuit { Circuit, volts }
import ./divider { Divider }
import ./drawer { Drawer }
import ./figures { Figures }
import ./halves { Candidate, Group, slack }
import ./heat
import ./shortlist { Score, Shortlist }
import ./span { Span, in_parallel }

pub type PartLimit = Int where 2 <= it <= 4

// The best dividers of two parts, of up to three, and of up to four.
pub type Results {
  pub readonly two: Shortlist,
  pub readonly three: Shortlist,
  pub readonly four: Shortlist,
}
  claim has_at_most(@two, 2) and has_at_most(@three, 3) and has_at_most(@four, 4)

pub spec fn has_at_most(list: Shortlist, parts: Int) -> Bool {
  every entry in list.entries { 2 <= entry.divider.resistors().size <= parts }
}

pub fn Results.with_at_most(self, parts: PartLimit) -> read Shortlist {
  claim has_at_most(result, parts)
  claim identical(result, [@two, @three, @four][parts - 2])

  match parts {
    2 => @two
    3 => @three
    else => @four
  }
}

// `groups` are the drawer's halves, which the caller can keep until the drawer changes.
pub fn run(drawer: Drawer, groups: [Group], circuit: Circuit) -> Results {
  claim every list in [result.two, result.three, result.four] {
    identical(list.drawer, drawer) and list.circuit == circuit
  }

  ballasts = groups.map(group => Ballasts.of(group, circuit))
  two = extended(Shortlist(drawer, circuit), groups, ballasts, 2)
  three = extended(two, groups, ballasts, 3)
  Results { two, three, four: extended(three, groups, ballasts, 4) }
}

// Finds a divider of at most this many parts that's accepted, which is much quicker than finding
// the best.
pub fn any_accepted(
  drawer: Drawer,
  groups: [Group],
  circuit: Circuit,
  parts: PartLimit,
) -> Divider? {
  claim if result is some(found) {
    is_accepted(found, drawer, circuit) and found.resistors().size <= parts
  }

  ballasts = groups.map(group => Ballasts.of(group, circuit))
  for j, bottoms in groups {
    for i, tops in groups {
      if tops.parts + bottoms.parts > parts { continue }
      for k, bottom in bottoms.candidates {
        var walk = Walk.over(bottom, ballasts[j].ohms[k], tops, circuit)
        while walk.next(tops, ballasts[i], circuit) is some(at) {
          divider = Divider { top: tops.candidates[at].half, bottom: bottom.half }

          // The walk doesn't know the stock, which is much quicker to check than the rest.
          if drawer.can_build(divider) and is_accepted(divider, drawer, circuit) { return divider }
        }
      }
    }
  }

  none
}

// Adds the best dividers that have exactly this many parts.
fn extended(shorter: Shortlist, groups: [Group], ballasts: [Ballasts], parts: Int) -> Shortlist {
  claim identical(result.drawer, shorter.drawer) and result.circuit == shorter.circuit
  claim if has_at_most(shorter, parts) { has_at_most(result, parts) }

  var list = shorter
  for j, bottoms in groups {
    for i, tops in groups {
      if tops.parts + bottoms.parts != parts { continue }
      for k, bottom in bottoms.candidates {
        try_tops(edit list, tops, ballasts[i], bottom, ballasts[j].ohms[k])
      }
    }
  }

  list
}

// Over a given bottom half, more resistance on top is only ever less accurate, even where the
// firmware corrects for the load. So this starts from the least that could be accepted, and stops
// once the rest can't get onto the list.
fn try_tops(
  edit list: Shortlist,
  tops: Group,
  ballasts: Ballasts,
  bottom: Candidate,
  bottom_ballast: F64,
) {
  claim identical(list.drawer, old list.drawer) and list.circuit == old list.circuit
  spec most = tops.parts + bottom.half.part_count()
  claim if has_at_most(old list, most) { has_at_most(list, most) }

  circuit = copy list.circuit
  parts = tops.parts + bottom.half.part_count()
  var walk = Walk.over(bottom, bottom_ballast, tops, circuit)
  while walk.next(tops, ballasts, circuit) is some(at) {
    top = tops.candidates[at]
    figures = Figures { top: top.span, bottom: bottom.span, circuit }
    at_best = Figures { ..figures, top: Span.around(top.span.nominal, top.tolerance_from_here) }
    best_score = Score { error_ppm: at_best.least_error_ppm(), parts, nanoamps: 0 }
    if not list.has_room_for(best_score) { return }

    divider = Divider { top: top.half, bottom: bottom.half }
    error_ppm = quick_error_ppm(divider, figures)
    score = Score { error_ppm, parts, nanoamps: figures.least_nanoamps() }

    // The shortlist checks it again, exactly, which is slow.
    if list.has_room_for(score)
        and quick_is_accepted(divider, list.drawer, circuit)
        and not has_spare_part(divider, score, list) {
      list.offer(divider)
    }
  }
}

// The same as `accuracy.error_ppm`, which it only needs when floats leave a doubt.
fn quick_error_ppm(divider: Divider, figures: Figures) -> Int {
  least = figures.least_error_ppm()
  if least == figures.most_error_ppm() {
    least
  } else {
    accuracy.error_ppm(divider, figures.circuit)
  }
}

// The same as `is_accepted`, which it only needs for a divider that's within a hair of a limit.
fn quick_is_accepted(divider: Divider, drawer: Drawer, circuit: Circuit) -> Bool {
  figures = Figures.of(divider, circuit)
  loaded_bottom = in_parallel(figures.bottom.low, circuit.input.ohms())
  seen = max(
    ballast.peak_volts(divider.top, loaded_bottom, circuit),
    ballast.peak_volts(divider.bottom, figures.top.low, circuit),
  )

  of_rating = seen / volts(circuit.voltage_rating)
  of_drain = figures.drain_amps() * 1e9 / F64(circuit.max_nanoamps)
  of_heat = (heat.watts_in_each(divider, circuit).max() else 0.0) / heat.allowed_watts(circuit)
  strain = max(of_rating, max(of_drain, of_heat))
  if strain.is_near(1.0, slack) { return is_accepted(divider, drawer, circuit) }
  strain < 1.0
    and [Check.safe, Check.in_stock, Check.in_range].all(it => it.passes(divider, drawer, circuit))
}

// Goes up a group of tops, and passes over those that plainly won't do with this bottom. The exact
// checks would refuse them too, but are slow, and there can be millions.
type Walk { bottom: Span, least_low: F64, most_high: F64, loaded_bottom: F64, at: Int }

fn Walk.over(bottom: Candidate, bottom_ballast: F64, tops: Group, circuit: Circuit) -> Walk {
  loaded_bottom = in_parallel(bottom.span.low, circuit.input.ohms())

  // If the top could measure any less, the output would be too high, the drain too great or a
  // resistor of the bottom's over its voltage rating.
  (for_output, most_high) = tops_under_ceiling(bottom.span.high, circuit)
  for_drain = least_thrifty_top(loaded_bottom, bottom.span.high, circuit)
  least_low = max(max(for_output, for_drain), bottom_ballast)

  least = least_cool_top(least_low / (1.0 - tops.tolerance), tops, bottom, circuit)
  at = tops.candidates.partition_point(top => top.span.nominal < least)
  Walk { bottom: bottom.span, least_low, most_high, loaded_bottom, at }
}

// The least and the most that a top can measure, if it's to keep the output under both its limits.
// The more there is on top, the nearer the output is to what the leakage alone would make it.
fn tops_under_ceiling(bottom: F64, circuit: Circuit) -> (F64, F64) {
  ceiling = F64(circuit.input.ceiling()) / 1e9 * (1.0 + slack)
  battery_excess = volts(circuit.battery.full) - ceiling
  leakage_excess = circuit.input.leakage_amps() * bottom - ceiling
  if leakage_excess < 0.0 {
    return (bottom * battery_excess / -leakage_excess, F64.infinity())
  }

  (0.0, if battery_excess < 0.0 { bottom * -battery_excess / leakage_excess } else { 0.0 })
}

// The least that a top can measure, if it's to keep the drain within its limit. More resistance
// below the input lowers that, unless the leakage alone is over the limit.
fn least_thrifty_top(least_bottom: F64, most_bottom: F64, circuit: Circuit) -> F64 {
  bottom = if circuit.input.leakage > circuit.max_nanoamps { most_bottom } else { least_bottom }
  drive = volts(circuit.battery.full) + circuit.input.leakage_amps() * bottom
  drive * (1.0 - slack) / (F64(circuit.max_nanoamps) / 1e9) - bottom
}

// Returns the next top's place in its group.
fn Walk.next(edit self, tops: Group, ballasts: Ballasts, circuit: Circuit) -> Int? {
  loop {
    at = try ballasts.first_met(@at, @loaded_bottom)
    @at = at + 1
    top = tops.candidates[at]
    if top.span.nominal * (1.0 + top.tolerance_from_here) > @most_high { return none }
    figures = Figures { top: top.span, bottom: @bottom, circuit }
    if top.span.low >= @least_low
        and top.span.high <= @most_high
        and not top_overheats(top, figures) {
      return at
    }
  }
}

// Raises `ohms` to where, with any less on top, a resistor would be too hot.
fn least_cool_top(ohms: F64, tops: Group, bottom: Candidate, circuit: Circuit) -> F64 {
  full = volts(circuit.battery.full) * (1.0 - slack)
  watts = heat.allowed_watts(circuit)
  for_bottom_heat =
    bottom.span.nominal * (full / (watts / bottom.peak_watts_at_one_volt).sqrt() - 1.0)
  var least = max(ohms, for_bottom_heat)

  // A top of at least that much has at least this voltage across it, and so may need more still.
  below = in_parallel(bottom.span.nominal, circuit.input.ohms())
  while least > 0.0 {
    across = full * least / (least + below)
    for_top_heat = across * across / (watts * F64(tops.parts))
    if for_top_heat < least * 1.01 { break }
    least = for_top_heat
  }

  least
}

fn top_overheats(top: Candidate, figures: Figures) -> Bool {
  across = volts(figures.circuit.battery.full) * (1.0 - figures.loaded_ratio() - slack)
  across * across * top.peak_watts_at_one_volt > heat.allowed_watts(figures.circuit)
}

// Without this, the list would fill up with one good divider and its copies with 10 Ω added.
fn has_spare_part(divider: Divider, score: Score, list: Shortlist) -> Bool {
  divider.with_one_fewer().any(
    simpler => quick_error_ppm(simpler, Figures.of(simpler, list.circuit)) <= score.error_ppm
      and quick_is_accepted(simpler, list.drawer, list.circuit)
  )
}
