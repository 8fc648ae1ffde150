// The best dividers that have been offered so far, in order. Whatever a search offers, only an
// accepted divider gets onto the list.
import ./accuracy { has_two_figures, is_good_to, max_ppm }
import ./checks { is_accepted }
import ./circuit { Circuit }
import ./divider { Divider }
import ./drain
import ./drawer { Drawer }

pub const max_suggestions = 8

pub data Score { error_ppm: Int, parts: Int, nanoamps: Int }

// The more accurate divider wins, then the one with fewer parts, and then the one that drains less.
pub fn Score.beats(self, other: Score) -> Bool {
  claim result == not may_precede(other, self)

  if @error_ppm != other.error_ppm { return @error_ppm < other.error_ppm }
  if @parts != other.parts { return @parts < other.parts }
  @nanoamps < other.nanoamps
}

pub data Suggestion { divider: Divider, score: Score }

pub fn Suggestion.of(divider: Divider, circuit: Circuit) -> Suggestion {
  score = Score {
    error_ppm: accuracy.error_ppm(divider, circuit),
    parts: divider.part_count(),
    nanoamps: drain.nanoamps(divider, circuit),
  }

  Suggestion { divider, score }
}

pub type Shortlist {
  pub readonly drawer: Drawer,
  pub readonly circuit: Circuit,
  pub readonly entries: List<Suggestion>,
}
  // No suggestion uses more of a resistor than the drawer holds, and every one passes all the
  // checks.
  claim every entry in @entries { @drawer.can_build(entry.divider) }
  claim every entry in @entries { is_accepted(entry.divider, @drawer, @circuit) }
  // Each score is its own divider's.
  claim every entry in @entries {
    entry.score.parts == entry.divider.resistors().size
      and entry.score.nanoamps == drain.nanoamps(entry.divider, @circuit)
      and entry.score.error_ppm == accuracy.error_ppm(entry.divider, @circuit)
  }
  // The more accurate come first, then those with fewer parts, and then those that drain less.
  claim every later in 0..@entries.size {
    every earlier in 0..later { may_precede(@entries[earlier].score, @entries[later].score) }
  }
  claim @entries.size <= max_suggestions

spec fn may_precede(earlier: Score, later: Score) -> Bool {
  (earlier.error_ppm, earlier.parts, earlier.nanoamps)
    <= (later.error_ppm, later.parts, later.nanoamps)
}

pub fn Shortlist.new(drawer: Drawer, circuit: Circuit) -> Shortlist {
  Shortlist { drawer, circuit, entries: [] }
}

pub fn Shortlist.has_room_for(self, score: Score) -> Bool {
  claim result
    == (@entries.size < max_suggestions
      or any entry in @entries { not may_precede(entry.score, score) })

  @entries.size < max_suggestions or score.beats(@entries[max_suggestions - 1].score)
}

pub fn Shortlist.offer(edit self, divider: Divider) {
  spec offered = Suggestion.of(divider, old @circuit)
  spec is_wanted =
    is_accepted(divider, old @drawer, old @circuit) and (old self).has_room_for(offered.score)
  claim if is_wanted { @entries.has(offered) } else { @entries == old @entries }

  claim every entry in @entries { entry == offered or (old @entries).has(entry) }

  // Only the last of a full list ever makes way.
  claim every i, entry in old @entries { i == max_suggestions - 1 or @entries.has(entry) }
  claim identical(@drawer, old @drawer) and @circuit == old @circuit

  suggestion = Suggestion.of(divider, @circuit)
  if not @has_room_for(suggestion.score) or not is_accepted(divider, @drawer, @circuit) { return }
  place = @entries.find_where(entry => suggestion.score.beats(entry.score)) else @entries.size
  @entries.insert(place, suggestion)
  @entries.truncate(max_suggestions)
}

// Nobody is steered to a worse divider, or to more parts for nothing. This doesn't go by the
// scores.
pub proof fn extra_parts_only_rank_first_for_accuracy(list: Shortlist, earlier: Int, later: Int) {
  require 0 <= earlier < later < list.entries.size

  spec first = list.entries[earlier].divider
  spec second = list.entries[later].divider

  // These only rule out running out of memory or stack.
  require accuracy.error_ppm(first, list.circuit) returns _
  require accuracy.error_ppm(second, list.circuit) returns _

  claim every ppm in 0..max_ppm {
    if has_two_figures(ppm) and is_good_to(ppm, second, list.circuit) {
      is_good_to(ppm, first, list.circuit)
    }
  }

  claim if first.resistors().size > second.resistors().size {
    any ppm in 0..max_ppm {
      has_two_figures(ppm)
        and is_good_to(ppm, first, list.circuit)
        and not is_good_to(ppm, second, list.circuit)
    }
  }
}
