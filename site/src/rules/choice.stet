// Which divider is on show. It's the first of these that there is:
//   1. one that she's making by hand, whether it passes or fails
//   2. the one whose row she pressed, while it has a rank or the star
//   3. the best
import ./divider { Divider }
import ./listing { is_starred }
import ./shortlist { Suggestion }

// Ranks count from 1, and `star` is a star that has none.
pub type Source = ranked(Int) | star | hand

// A pressed divider is remembered while the best stands in for it, so it comes back on show when
// it's ranked again. `had_star` is whether it had the star when that was last seen.
pub type Choice = best | pressed(divider: Divider, had_star: Bool)

pub fn Choice.of(divider: Divider, star: Divider?) -> Choice {
  :pressed(divider, had_star: is_starred(divider, star))
}

pub fn Choice.source(self, by_hand: Divider?, ranked: [Suggestion], star: Divider?) -> Source {
  if by_hand is not none { return :hand }
  :pressed(divider, _) = self else return :ranked(1)
  if rank_of(divider, ranked) is some(rank) { return :ranked(rank) }
  if is_starred(divider, star) { :star } else { :ranked(1) }
}

// A divider that loses the star while it has no rank is forgotten, so it doesn't come back on show.
pub fn Choice.after_star_moves(self, ranked: [Suggestion], star: Divider?) -> Choice {
  :pressed(divider, had_star) = self else return :best
  has_lost_star = had_star and not is_starred(divider, star)
  if has_lost_star and rank_of(divider, ranked) is none { :best } else { Choice.of(divider, star) }
}

fn rank_of(divider: Divider, ranked: [Suggestion]) -> Int? {
  ranked.find_where(it => it.divider.is_same_as(divider)).map(at => at + 1)
}
