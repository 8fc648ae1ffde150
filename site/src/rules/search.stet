// Finds the best dividers in a drawer. A full kit makes hundreds of millions of them, so the search
// skips those that can't be accepted or can't win. It asks shortcuts.stet which those are, and has
// no floats of its own but for choosing where to cut.
import ./checks { is_accepted }
import ./circuit { Circuit }
import ./divider { Divider }
import ./drawer { Drawer }
import ./extremes { Extremes }
import ./halves { Candidate, Group, extremes_of }
import ./shortcuts { Shortcuts }
import ./shortlist { Score, Shortlist }

pub type PartLimit = Int where 2 <= it <= 4

// The best dividers of two parts, of up to three, and of up to four.
pub type Results {
  pub readonly two: Shortlist,
  pub readonly three: Shortlist,
  pub readonly four: Shortlist,
}
  claim has_at_most(@two, 2) and has_at_most(@three, 3) and has_at_most(@four, 4)

pub spec fn has_at_most(list: Shortlist, parts: Int) -> Bool {
  every entry in list.entries { 2 <= entry.divider.resistors().size <= parts }
}

pub fn Results.with_at_most(self, parts: PartLimit) -> read Shortlist {
  claim has_at_most(result, parts)
  claim identical(result, [@two, @three, @four][parts - 2])

  match parts {
    2 => @two
    3 => @three
    else => @four
  }
}

// `groups` are the drawer's halves, which the caller can keep until the drawer changes.
pub fn run(drawer: Drawer, groups: [Group], circuit: Circuit) -> Results {
  claim every list in [result.two, result.three, result.four] {
    identical(list.drawer, drawer) and list.circuit == circuit
  }

  two = extended(Shortlist(drawer, circuit), groups, 2, :best)
  three = extended(two, groups, 3, :best)
  Results { two, three, four: extended(three, groups, 4, :best) }
}

// Finds a divider of at most this many parts that's accepted, which is much quicker than finding
// the best.
pub fn any_accepted(
  drawer: Drawer,
  groups: [Group],
  circuit: Circuit,
  parts: PartLimit,
) -> Divider? {
  claim if result is some(found) {
    is_accepted(found, drawer, circuit) and found.resistors().size <= parts
  }

  var list = Shortlist(drawer, circuit)
  for count in 2..=parts {
    list = extended(list, groups, count, :first)
    if list.entries.first() is some(found) { return found.divider }
  }

  none
}

// Whether to fill the list with the best dividers, or to stop once it has any.
type Goal = best | first

type Search { parts: Int, goal: Goal, shortcuts: Shortcuts }

// With no more dividers than this, it's quickest to try each.
const few_dividers = 64

// Adds dividers that have exactly this many parts.
fn extended(take list: Shortlist, groups: [Group], parts: Int, goal: Goal) -> Shortlist {
  claim identical(result.drawer, old list.drawer) and result.circuit == old list.circuit
  claim if has_at_most(old list, parts) { has_at_most(result, parts) }

  search = Search { parts, goal, shortcuts: Shortcuts.of(list.circuit) }
  for bottoms in groups {
    for tops in groups {
      if tops.parts + bottoms.parts == parts {
        search.try_all(edit list, tops.candidates, bottoms.candidates)
      }
    }
  }

  list
}

// Drops each top that has no hope with any of the bottoms, and then each such bottom. What's left
// is cut in two, since the more alike the halves on one side are, the more can go from the other.
fn Search.try_all(self, edit list: Shortlist, all_tops: [Candidate], all_bottoms: [Candidate]) {
  proved require every top in all_tops {
    every bottom in all_bottoms { parts_in(top, bottom) == @parts }
  }

  claim identical(list.drawer, old list.drawer) and list.circuit == old list.circuit
  claim if has_at_most(old list, @parts) { has_at_most(list, @parts) }

  if all_bottoms.is_empty() or (@goal == :first and not list.entries.is_empty()) { return }
  all_bottom_extremes = extremes_of(all_bottoms)
  tops = all_tops.filter(it => @has_hope(list, it.extremes, all_bottom_extremes))
  if tops.is_empty() { return }
  top_extremes = extremes_of(tops)
  bottoms = all_bottoms.filter(it => @has_hope(list, top_extremes, it.extremes))
  if tops.size * bottoms.size <= few_dividers {
    for top in tops {
      for bottom in bottoms { @try_one(edit list, top, bottom) }
    }

    return
  }

  bottom_extremes = extremes_of(bottoms)
  if bottoms.size == 1 or top_extremes.breadth() > bottom_extremes.breadth() {
    for piece in in_two(tops, it => @shortcuts.best_score(it, bottom_extremes)) {
      @try_all(edit list, piece, bottoms)
    }
  } else {
    for piece in in_two(bottoms, it => @shortcuts.best_score(top_extremes, it)) {
      @try_all(edit list, tops, piece)
    }
  }
}

spec fn parts_in(top: Candidate, bottom: Candidate) -> Int {
  top.half.part_count() + bottom.half.part_count()
}

fn Search.has_hope(self, list: Shortlist, top: Extremes, bottom: Extremes) -> Bool {
  if @goal == :first { return @shortcuts.may_pass(top, bottom) }
  @shortcuts.best_score(top, bottom) is some(score) and list.has_room_for(score)
}

// The more hopeful piece comes first, since what it puts on the list may rule out the other.
fn in_two(candidates: [Candidate], best_score: fn(Extremes) -> Score?) -> [[Candidate]; 2] {
  (lower, upper) = (candidates[..candidates.size / 2], candidates[candidates.size / 2..])
  for_lower = best_score(extremes_of(lower)) else return [upper, lower]
  for_upper = best_score(extremes_of(upper)) else return [lower, upper]
  if for_lower.beats(for_upper) { [lower, upper] } else { [upper, lower] }
}

fn Search.try_one(self, edit list: Shortlist, top: Candidate, bottom: Candidate) {
  proved require parts_in(top, bottom) == @parts
  claim identical(list.drawer, old list.drawer) and list.circuit == old list.circuit
  claim if has_at_most(old list, @parts) { has_at_most(list, @parts) }

  at_best = @shortcuts.best_score(top.extremes, bottom.extremes) else return
  divider = Divider { top: top.half, bottom: bottom.half }

  // An offer is checked and scored exactly, which is slow, so the quick questions come first.
  if list.has_room_for(at_best)
      and list.drawer.can_build(divider)
      and not @has_spare_part(top, bottom, list.drawer)
      and @shortcuts.is_accepted(top, bottom, list.drawer) {
    list.offer(divider)
  }
}

// Without this, the list would fill up with one good divider and its copies with 10 Ω added. Equal
// errors count, so it needs them just as they're quoted, and a bound won't do.
fn Search.has_spare_part(self, top: Candidate, bottom: Candidate, drawer: Drawer) -> Bool {
  error_ppm = @shortcuts.error_ppm(top, bottom)
  top.with_one_fewer().any(it => @is_as_good(it, bottom, error_ppm, drawer))
    or bottom.with_one_fewer().any(it => @is_as_good(top, it, error_ppm, drawer))
}

fn Search.is_as_good(
  self,
  top: Candidate,
  bottom: Candidate,
  error_ppm: Int,
  drawer: Drawer,
) -> Bool {
  @shortcuts.error_ppm(top, bottom) <= error_ppm and @shortcuts.is_accepted(top, bottom, drawer)
}
