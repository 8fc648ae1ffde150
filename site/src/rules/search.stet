// Finds the best dividers in a drawer. A full kit makes hundreds of millions of them, so the search
// skips those that can't be accepted or can't win. A slip here could lose a good divider, but it
// couldn't let a bad one through, since the shortlist checks whatever it's offered.
import ./accuracy
import ./checks { Check, is_accepted }
import ./circuit { Circuit }
import ./divider { Divider }
import ./drawer { Drawer }
import ./extremes { Extremes }
import ./figures { Figures, float_noise }
import ./halves { Candidate, Group, extremes_of }
import ./outlook { Outlook }
import ./shortlist { Score, Shortlist }

pub type PartLimit = Int where 2 <= it <= 4

// The best dividers of two parts, of up to three, and of up to four.
pub type Results {
  pub readonly two: Shortlist,
  pub readonly three: Shortlist,
  pub readonly four: Shortlist,
}
  claim has_at_most(@two, 2) and has_at_most(@three, 3) and has_at_most(@four, 4)

pub spec fn has_at_most(list: Shortlist, parts: Int) -> Bool {
  every entry in list.entries { 2 <= entry.divider.resistors().size <= parts }
}

pub fn Results.with_at_most(self, parts: PartLimit) -> read Shortlist {
  claim has_at_most(result, parts)
  claim identical(result, [@two, @three, @four][parts - 2])

  match parts {
    2 => @two
    3 => @three
    else => @four
  }
}

// `groups` are the drawer's halves, which the caller can keep until the drawer changes.
pub fn run(drawer: Drawer, groups: [Group], circuit: Circuit) -> Results {
  claim every list in [result.two, result.three, result.four] {
    identical(list.drawer, drawer) and list.circuit == circuit
  }

  two = extended(Shortlist(drawer, circuit), groups, 2, :best)
  three = extended(two, groups, 3, :best)
  Results { two, three, four: extended(three, groups, 4, :best) }
}

// Finds a divider of at most this many parts that's accepted, which is much quicker than finding
// the best.
pub fn any_accepted(
  drawer: Drawer,
  groups: [Group],
  circuit: Circuit,
  parts: PartLimit,
) -> Divider? {
  claim if result is some(found) {
    is_accepted(found, drawer, circuit) and found.resistors().size <= parts
  }

  var list = Shortlist(drawer, circuit)
  for count in 2..=parts {
    list = extended(list, groups, count, :first)
    if list.entries.first() is some(found) { return found.divider }
  }

  none
}

// Whether to fill the list with the best dividers, or to stop once it has any.
type Goal = best | first

type Search { parts: Int, goal: Goal, outlook: Outlook }

// With no more dividers than this, it's quickest to try each.
const few_dividers = 64

// Adds dividers that have exactly this many parts.
fn extended(take list: Shortlist, groups: [Group], parts: Int, goal: Goal) -> Shortlist {
  claim identical(result.drawer, old list.drawer) and result.circuit == old list.circuit
  claim if has_at_most(old list, parts) { has_at_most(result, parts) }

  search = Search { parts, goal, outlook: Outlook.of(list.circuit) }
  for bottoms in groups {
    for tops in groups {
      if tops.parts + bottoms.parts == parts {
        search.try_all(edit list, tops.candidates, bottoms.candidates)
      }
    }
  }

  list
}

// Drops each top that has no hope with any of the bottoms, and then each such bottom. What's left
// is cut in two, since the more alike the halves on one side are, the more can go from the other.
fn Search.try_all(self, edit list: Shortlist, all_tops: [Candidate], all_bottoms: [Candidate]) {
  proved require every top in all_tops {
    every bottom in all_bottoms { parts_in(top, bottom) == @parts }
  }

  claim identical(list.drawer, old list.drawer) and list.circuit == old list.circuit
  claim if has_at_most(old list, @parts) { has_at_most(list, @parts) }

  if all_bottoms.is_empty() or (@goal == :first and not list.entries.is_empty()) { return }
  any_bottom = extremes_of(all_bottoms)
  tops = all_tops.filter(it => @has_hope(list, it.extremes, any_bottom))
  if tops.is_empty() { return }
  above = extremes_of(tops)
  bottoms = all_bottoms.filter(it => @has_hope(list, above, it.extremes))
  if tops.size * bottoms.size <= few_dividers {
    for top in tops {
      for bottom in bottoms { @try_one(edit list, top, bottom) }
    }

    return
  }

  below = extremes_of(bottoms)
  if bottoms.size == 1 or above.breadth() > below.breadth() {
    for piece in in_two(tops, it => @outlook.best_score(it, below)) {
      @try_all(edit list, piece, bottoms)
    }
  } else {
    for piece in in_two(bottoms, it => @outlook.best_score(above, it)) {
      @try_all(edit list, tops, piece)
    }
  }
}

spec fn parts_in(top: Candidate, bottom: Candidate) -> Int {
  top.half.part_count() + bottom.half.part_count()
}

fn Search.has_hope(self, list: Shortlist, top: Extremes, bottom: Extremes) -> Bool {
  if @goal == :first { return @outlook.may_pass(top, bottom) }
  @outlook.best_score(top, bottom) is some(score) and list.has_room_for(score)
}

// The more hopeful piece comes first, since what it puts on the list may rule out the other.
fn in_two(candidates: [Candidate], best_score: fn(Extremes) -> Score?) -> [[Candidate]; 2] {
  (lower, upper) = (candidates[..candidates.size / 2], candidates[candidates.size / 2..])
  for_lower = best_score(extremes_of(lower)) else return [upper, lower]
  for_upper = best_score(extremes_of(upper)) else return [lower, upper]
  if for_lower.beats(for_upper) { [lower, upper] } else { [upper, lower] }
}

fn Search.try_one(self, edit list: Shortlist, top: Candidate, bottom: Candidate) {
  proved require parts_in(top, bottom) == @parts
  claim identical(list.drawer, old list.drawer) and list.circuit == old list.circuit
  claim if has_at_most(old list, @parts) { has_at_most(list, @parts) }

  at_best = @outlook.best_score(top.extremes, bottom.extremes) else return
  divider = Divider { top: top.half, bottom: bottom.half }
  if not list.has_room_for(at_best) or not list.drawer.can_build(divider) { return }
  error_ppm = quick_error_ppm(divider, Figures.of(divider, list.circuit))
  score = Score { ..at_best, error_ppm }

  // The shortlist checks it again, exactly, which is slow.
  if not has_spare_part(divider, score, list)
      and quick_is_accepted(divider, list.drawer, list.circuit) {
    list.offer(divider)
  }
}

// The same as `accuracy.error_ppm`, which it only needs when floats leave a doubt.
fn quick_error_ppm(divider: Divider, figures: Figures) -> Int {
  least = figures.least_error_ppm()
  if least == figures.most_error_ppm() {
    least
  } else {
    accuracy.error_ppm(divider, figures.circuit)
  }
}

// The checks on the output round each half by a microohm, which is up to a few millionths of it.
const plainly_within = 0.9999

// The same as `is_accepted`, which it only needs for a divider that's within a hair of a limit.
fn quick_is_accepted(divider: Divider, drawer: Drawer, circuit: Circuit) -> Bool {
  strain = Outlook.of(circuit).least_strain(Extremes.of(divider.top), Extremes.of(divider.bottom))
  if strain < plainly_within { return drawer.can_build(divider) }
  if strain.is_near(1.0, float_noise) { return is_accepted(divider, drawer, circuit) }
  strain < 1.0
    and [Check.safe, Check.in_stock, Check.in_range].all(it => it.passes(divider, drawer, circuit))
}

// Without this, the list would fill up with one good divider and its copies with 10 Ω added.
fn has_spare_part(divider: Divider, score: Score, list: Shortlist) -> Bool {
  divider.with_one_fewer().any(
    simpler => quick_error_ppm(simpler, Figures.of(simpler, list.circuit)) <= score.error_ppm
      and quick_is_accepted(simpler, list.drawer, list.circuit)
  )
}
