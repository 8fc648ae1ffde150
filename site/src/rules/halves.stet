// Every half that a drawer can make, arranged for the search.
import ./divider { Half }
import ./drawer { Drawer }
import ./heat
import ./resistor { Tolerance }
import ./span { Span }

pub data Candidate {
  half: Half,
  span: Span,
  peak_watts_at_one_volt: F64,
  // Neither this nor any after it in its group is tighter than this, where 0.01 is 1%.
  tolerance_from_here: F64 = 0.0,
}

// Halves of as many parts and a like tolerance, from the least resistance to the most. None of them
// is tighter than `tolerance`, so the search can tell how good the rest of a group could be.
pub type Group {
  pub readonly parts: Int,
  pub readonly tolerance: F64,
  pub readonly candidates: List<Candidate>,
}
  claim every candidate in @candidates { candidate.half.resistors().size == @parts }

// Floats that ought to be equal may differ by this much, so each bound is loosened by it.
pub const slack = 1e-9

// The singles come first, and then the tightest, since they're the likeliest to win.
pub fn grouped(drawer: Drawer) -> List<Group> {
  var groups = Map<(Int, Int), List<Candidate>>()
  for half in all(drawer) {
    invariant every key, candidates in groups {
      every candidate in candidates { candidate.half.resistors().size == key.0 }
    }

    span = Span.of(half)
    candidate = Candidate { half, span, peak_watts_at_one_volt: heat.peak_watts_at_one_volt(half) }
    groups.get_or_insert((half.part_count(), grade(span)), []).push(candidate)
  }

  var found = List<Group>()
  for (parts, per_mille), candidates in groups {
    found.push(Group {
      parts,
      tolerance: F64(per_mille) / 1000.0 - slack,
      candidates: in_order(candidates),
    })
  }

  found.sort_by(group => (group.parts, group.tolerance.ordered_bits()))
  found
}

// A large resistor in series with each small one makes hundreds of halves that hardly differ. The
// search can only pass over them if it knows their tolerance more closely than the group does.
fn in_order(candidates: [Candidate]) -> List<Candidate> {
  var sorted = candidates.sorted_by(it => it.span.nominal.ordered_bits())
  var tightest = 1.0
  for at in reverse 0..sorted.size {
    tightest = min(tightest, reach(sorted[at].span) - slack)
    sorted[at].tolerance_from_here = tightest
  }

  sorted
}

// The larger resistor of a pair is written first.
fn all(drawer: Drawer) -> List<Half> {
  bins = drawer.bins().filter(bin => bin.count > 0)
  var halves = List<Half>()
  for i, bin in bins {
    halves.push(:single(bin.resistor))
    partners = if bin.count >= 2 { i + 1 } else { i }
    for other in bins[..partners] {
      halves.push(:series(bin.resistor, other.resistor))
      halves.push(:parallel(bin.resistor, other.resistor))
    }
  }

  halves
}

// The loosest marked tolerance, in thousandths, that the span reaches on both sides.
fn grade(span: Span) -> Int {
  reached = reach(span) + slack
  Tolerance.all.last_where(it => F64(it.per_mille) / 1000.0 <= reached)?.per_mille else 0
}

fn reach(span: Span) -> F64 {
  min(span.nominal - span.low, span.high - span.nominal) / span.nominal
}
