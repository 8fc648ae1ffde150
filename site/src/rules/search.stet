// Finds the best dividers in a drawer. A full kit makes hundreds of millions of them, so the search
// skips those that can't be accepted or can't win. A slip here could lose a good divider, but it
// couldn't let a bad one through, since the shortlist checks whatever it's offered.
import ./checks { is_accepted }
import ./circuit { Circuit, volts }
import ./divider { Divider }
import ./drawer { Drawer }
import ./figures { Figures }
import ./halves { Candidate, Group, slack }
import ./shortlist { Score, Shortlist }
import ./span { Span, in_parallel }

pub type PartLimit = Int where 2 <= it <= 4

pub fn best(drawer: Drawer, circuit: Circuit, max_parts: PartLimit) -> Shortlist {
  claim identical(result.drawer, drawer) and result.circuit == circuit

  groups = halves.grouped(drawer)
  var list = Shortlist(drawer, circuit)
  for parts in 2..=max_parts {
    for bottoms in groups {
      for tops in groups {
        if tops.parts + bottoms.parts != parts { continue }
        for bottom in bottoms.candidates { try_tops(edit list, tops, bottom) }
      }
    }
  }

  list
}

// Over a given bottom half, more resistance on top is only ever less accurate. So this starts from
// the least that could be accepted, and stops once the rest can't get onto the list.
fn try_tops(edit list: Shortlist, tops: Group, bottom: Candidate) {
  claim identical(list.drawer, old list.drawer) and list.circuit == old list.circuit

  circuit = copy list.circuit
  parts = tops.parts + bottom.half.part_count()
  least = least_top_ohms(bottom.span, circuit) / (1.0 - tops.tolerance)
  first = tops.candidates.partition_point(top => top.span.nominal < least)
  for top in tops.candidates[first..] {
    at_best = Figures {
      top: Span.around(top.span.nominal, tops.tolerance),
      bottom: bottom.span,
      circuit,
    }

    if not list.has_room_for(Score { error_ppm: at_best.error_ppm(), parts, nanoamps: 0 }) {
      return
    }

    score = Score.of(Figures { top: top.span, bottom: bottom.span, circuit }, parts)
    if not list.has_room_for(score) { continue }
    divider = Divider { top: top.half, bottom: bottom.half }
    if not has_spare_part(divider, score, list) { list.offer(divider) }
  }
}

// With any less on top, the output would be too high or the drain too great.
fn least_top_ohms(bottom: Span, circuit: Circuit) -> F64 {
  full = volts(circuit.battery.full) * (1.0 - slack)
  ceiling = volts(min(circuit.input.safe_max, circuit.input.full_scale))
  for_output = bottom.high * (full / ceiling - 1.0)
  for_drain =
    full / (F64(circuit.max_nanoamps) / 1e9) - in_parallel(bottom.low, circuit.input.ohms())
  max(for_output, for_drain)
}

// Without this, the list would fill up with one good divider and its copies with 10 Ω added.
fn has_spare_part(divider: Divider, score: Score, list: Shortlist) -> Bool {
  divider.with_one_fewer().any(
    simpler => Figures.of(simpler, list.circuit).error_ppm() <= score.error_ppm
      and is_accepted(simpler, list.drawer, list.circuit)
  )
}
