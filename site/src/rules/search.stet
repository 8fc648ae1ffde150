// Finds the best dividers in a drawer. A full kit makes hundreds of millions of them, so the search
// skips those that can't be accepted or can't win. A slip here could lose a good divider, but it
// couldn't let a bad one through, since the shortlist checks whatever it's offered.
import ./accuracy
import ./checks { is_accepted }
import ./circuit { Circuit, volts }
import ./divider { Divider }
import ./drawer { Drawer }
import ./figures { Figures }
import ./halves { Candidate, Group, slack }
import ./heat
import ./shortlist { Score, Shortlist }
import ./span { Span, in_parallel }

pub type PartLimit = Int where 2 <= it <= 4

// The best dividers of two parts, of up to three, and of up to four.
pub type Results {
  pub readonly two: Shortlist,
  pub readonly three: Shortlist,
  pub readonly four: Shortlist,
}
  claim has_at_most(@two, 2) and has_at_most(@three, 3) and has_at_most(@four, 4)

pub spec fn has_at_most(list: Shortlist, parts: Int) -> Bool {
  every entry in list.entries { 2 <= entry.divider.resistors().size <= parts }
}

pub fn Results.with_at_most(self, parts: PartLimit) -> read Shortlist {
  claim has_at_most(result, parts)
  claim identical(result, [@two, @three, @four][parts - 2])

  match parts {
    2 => @two
    3 => @three
    else => @four
  }
}

// `groups` are the drawer's halves, which the caller can keep until the drawer changes.
pub fn run(drawer: Drawer, groups: [Group], circuit: Circuit) -> Results {
  claim every list in [result.two, result.three, result.four] {
    identical(list.drawer, drawer) and list.circuit == circuit
  }

  two = extended(Shortlist(drawer, circuit), groups, 2)
  three = extended(two, groups, 3)
  Results { two, three, four: extended(three, groups, 4) }
}

// Finds a divider of at most this many parts that's accepted, which is much quicker than finding
// the best.
pub fn any_accepted(
  drawer: Drawer,
  groups: [Group],
  circuit: Circuit,
  parts: PartLimit,
) -> Divider? {
  claim if result is some(found) {
    is_accepted(found, drawer, circuit) and found.resistors().size <= parts
  }

  for bottoms in groups {
    for tops in groups {
      if tops.parts + bottoms.parts > parts { continue }
      for bottom in bottoms.candidates {
        for top in tops.candidates[first_top(tops, bottom, circuit)..] {
          figures = Figures { top: top.span, bottom: bottom.span, circuit }
          if top_overheats(top, figures) { continue }
          divider = Divider { top: top.half, bottom: bottom.half }
          if is_accepted(divider, drawer, circuit) { return divider }
        }
      }
    }
  }

  none
}

// Adds the best dividers that have exactly this many parts.
fn extended(shorter: Shortlist, groups: [Group], parts: Int) -> Shortlist {
  claim identical(result.drawer, shorter.drawer) and result.circuit == shorter.circuit
  claim if has_at_most(shorter, parts) { has_at_most(result, parts) }

  var list = shorter
  for bottoms in groups {
    for tops in groups {
      if tops.parts + bottoms.parts != parts { continue }
      for bottom in bottoms.candidates { try_tops(edit list, tops, bottom) }
    }
  }

  list
}

// Over a given bottom half, more resistance on top is only ever less accurate. So this starts from
// the least that could be accepted, and stops once the rest can't get onto the list.
fn try_tops(edit list: Shortlist, tops: Group, bottom: Candidate) {
  claim identical(list.drawer, old list.drawer) and list.circuit == old list.circuit
  spec most = tops.parts + bottom.half.part_count()
  claim if has_at_most(old list, most) { has_at_most(list, most) }

  circuit = copy list.circuit
  parts = tops.parts + bottom.half.part_count()
  for top in tops.candidates[first_top(tops, bottom, circuit)..] {
    invariant if has_at_most(old list, most) { has_at_most(list, most) }

    figures = Figures { top: top.span, bottom: bottom.span, circuit }
    if top_overheats(top, figures) { continue }

    at_best = Figures { ..figures, top: Span.around(top.span.nominal, top.tolerance_from_here) }
    best_score = Score { error_ppm: at_best.least_error_ppm(), parts, nanoamps: 0 }
    if not list.has_room_for(best_score) { return }

    divider = Divider { top: top.half, bottom: bottom.half }
    prove divider.resistors().size == most
    error_ppm = quick_error_ppm(divider, figures)
    score = Score { error_ppm, parts, nanoamps: figures.least_nanoamps() }

    // The shortlist checks it again, but only after working out its exact error, which is slow.
    if list.has_room_for(score)
        and is_accepted(divider, list.drawer, circuit)
        and not has_spare_part(divider, score, list) {
      list.offer(divider)
    }
  }
}

// The same as `accuracy.error_ppm`, which it only needs when floats leave a doubt.
fn quick_error_ppm(divider: Divider, figures: Figures) -> Int {
  least = figures.least_error_ppm()
  if least == figures.most_error_ppm() {
    least
  } else {
    accuracy.error_ppm(divider, figures.circuit)
  }
}

fn first_top(tops: Group, bottom: Candidate, circuit: Circuit) -> Int {
  least = least_top_ohms(tops, bottom, circuit)
  tops.candidates.partition_point(top => top.span.nominal < least)
}

// With any less on top, the output would be too high, the drain too great or a resistor too hot.
fn least_top_ohms(tops: Group, bottom: Candidate, circuit: Circuit) -> F64 {
  full = volts(circuit.battery.full) * (1.0 - slack)
  ceiling = volts(min(circuit.input.safe_max, circuit.input.full_scale))
  watts = heat.allowed_watts(circuit)
  loaded_bottom = in_parallel(bottom.span.low, circuit.input.ohms())

  for_output = bottom.span.high * (full / ceiling - 1.0)
  for_drain = full / (F64(circuit.max_nanoamps) / 1e9) - loaded_bottom
  for_bottom_heat =
    bottom.span.nominal * (full / (watts / bottom.peak_watts_at_one_volt).sqrt() - 1.0)
  var least = max(max(for_output, for_drain) / (1.0 - tops.tolerance), for_bottom_heat)

  // A top of at least that much has at least this voltage across it, and so may need more still.
  below = in_parallel(bottom.span.nominal, circuit.input.ohms())
  while least > 0.0 {
    across = full * least / (least + below)
    for_top_heat = across * across / (watts * F64(tops.parts))
    if for_top_heat < least * 1.01 { break }
    least = for_top_heat
  }

  least
}

// The shortlist would refuse these too, but at a high voltage there can be millions of them.
fn top_overheats(top: Candidate, figures: Figures) -> Bool {
  across = volts(figures.circuit.battery.full) * (1.0 - figures.loaded_ratio() - slack)
  across * across * top.peak_watts_at_one_volt > heat.allowed_watts(figures.circuit)
}

// Without this, the list would fill up with one good divider and its copies with 10 Ω added.
fn has_spare_part(divider: Divider, score: Score, list: Shortlist) -> Bool {
  divider.with_one_fewer().any(
    simpler => quick_error_ppm(simpler, Figures.of(simpler, list.circuit)) <= score.error_ppm
      and is_accepted(simpler, list.drawer, list.circuit)
  )
}
