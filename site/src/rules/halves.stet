// Every half that a drawer can make, arranged for the search.
import ./divider { Half }
import ./drawer { Drawer }
import ./extremes { Extremes }

pub data Candidate { half: Half, extremes: Extremes }

pub fn Candidate.of(half: Half) -> Candidate { Candidate { half, extremes: Extremes.of(half) } }

// Lists the halves that are left when one resistor of a pair is taken out.
pub fn Candidate.with_one_fewer(self) -> List<Candidate> {
  if @half is :single(_) { [] } else { @half.resistors().map(it => Candidate.of(:single(it))) }
}

// Halves of as many parts, from the least resistance to the most.
pub type Group { pub readonly parts: Int, pub readonly candidates: List<Candidate> }
  claim every candidate in @candidates { candidate.half.resistors().size == @parts }

// The singles, and then the pairs.
pub fn grouped(drawer: Drawer) -> List<Group> {
  var sorted = all(drawer).map(half => Candidate.of(half))
  sorted.sort_with((a, b) => a.extremes.smallest_marked < b.extremes.smallest_marked)
  [1, 2].map(parts => Group {
    parts,
    candidates: sorted.filter(it => it.half.part_count() == parts),
  })
}

pub fn extremes_of(candidates: [Candidate]) -> Extremes {
  require not candidates.is_empty()

  var found = candidates[0].extremes
  for candidate in candidates { found.include(candidate.extremes) }
  found
}

// The larger resistor of a pair is written first.
fn all(drawer: Drawer) -> List<Half> {
  bins = drawer.bins().filter(bin => bin.count > 0)
  var halves = List<Half>()
  for i, bin in bins {
    halves.push(:single(bin.resistor))
    partners = if bin.count >= 2 { i + 1 } else { i }
    for other in bins[..partners] {
      halves.push(:series(bin.resistor, other.resistor))
      halves.push(:parallel(bin.resistor, other.resistor))
    }
  }

  halves
}
