// Every half that a drawer can make, arranged for the search.
import ./divider { Half }
import ./drawer { Drawer }
import ./heat
import ./resistor { Tolerance }
import ./span { Span }

pub data Candidate { half: Half, span: Span, peak_watts_at_one_volt: F64 }

// Halves of as many parts and a like tolerance, from the least resistance to the most. None of them
// is tighter than `tolerance`, so the search can tell how good the rest of a group could be.
pub type Group {
  pub readonly parts: Int,
  pub readonly tolerance: F64,
  pub readonly candidates: List<Candidate>,
}
  claim every candidate in @candidates { candidate.half.resistors().size == @parts }

// Floats that ought to be equal may differ by this much, so each bound is loosened by it.
pub const slack = 1e-9

// The singles come first, and then the tightest, since they're the likeliest to win.
pub fn grouped(drawer: Drawer) -> List<Group> {
  var groups = Map<(Int, Int), List<Candidate>>()
  for half in all(drawer) {
    invariant every key, candidates in groups {
      every candidate in candidates { candidate.half.resistors().size == key.0 }
    }

    span = Span.of(half)
    candidate = Candidate { half, span, peak_watts_at_one_volt: heat.peak_watts_at_one_volt(half) }
    groups.get_or_insert((half.part_count(), grade(span)), []).push(candidate)
  }

  var found = List<Group>()
  for (parts, per_mille), candidates in groups {
    found.push(Group {
      parts,
      tolerance: F64(per_mille) / 1000.0 - slack,
      candidates: candidates.sorted_by(it => it.span.nominal.ordered_bits()),
    })
  }

  found.sort_by(group => (group.parts, group.tolerance.ordered_bits()))
  found
}

// The larger resistor of a pair is written first.
fn all(drawer: Drawer) -> List<Half> {
  bins = drawer.bins().filter(bin => bin.count > 0)
  var halves = List<Half>()
  for i, bin in bins {
    halves.push(:single(bin.resistor))
    partners = if bin.count >= 2 { i + 1 } else { i }
    for other in bins[..partners] {
      halves.push(:series(bin.resistor, other.resistor))
      halves.push(:parallel(bin.resistor, other.resistor))
    }
  }

  halves
}

// The loosest marked tolerance, in thousandths, that the span reaches on both sides.
fn grade(span: Span) -> Int {
  reach = min(span.nominal - span.low, span.high - span.nominal) / span.nominal + slack
  Tolerance.all.last_where(it => F64(it.per_mille) / 1000.0 <= reach)?.per_mille else 0
}
