// What the page makes of the inputs: the suggestions, and the divider that's on show.
import json { Json }
import storage
import ./inputs
import ./rules/checks
import ./rules/divider { Divider }
import ./rules/halves
import ./rules/obstacle { Obstacle }
import ./rules/search { PartLimit }
import ./rules/shortlist { Suggestion }

// A divider that was made by hand stays whatever changes, so that it can be seen to pass or fail.
// Each tab has its own.
data Handiwork { divider: Divider? = none }
Handiwork is Json

live handiwork = storage.slot("handiwork", Handiwork {}, area: :session)
live by_hand: Divider? = @handiwork.value.divider

// A suggestion is on show for as long as it's suggested, and after that the best one is.
var chosen: Divider? = none
pub var part_limit: PartLimit = 4

live groups = halves.grouped(inputs.drawer)
pub live results = inputs.circuit.map(circuit => search.run(inputs.drawer, @groups, circuit))
pub live suggestions: List<Suggestion> = @results?.with_at_most(@part_limit).entries else []

// The proofs are about whichever drawer and circuit the search is given, and this ties them to the
// ones on the page.
tested claim every suggestion in @suggestions {
  suggestion.divider.part_count() <= @part_limit
    and inputs.circuit is some(circuit)
    and checks.is_accepted(suggestion.divider, inputs.drawer, circuit)
}

pub live blocked_by: Obstacle? = if @suggestions.is_empty() {
  inputs.circuit.map(circuit => obstacle.find(inputs.drawer, @groups, circuit))
} else {
  none
}

// Which suggestion is on show, counting from 1. It's none for a divider that was made by hand.
pub live rank: Int? = if @by_hand is none {
  (@suggestions.find_where(it => it.divider == @chosen) else 0) + 1
} else {
  none
}

pub live shown: Divider? = if @rank is some(place) { ranked(place) } else { @by_hand }

fn ranked(place: Int) -> Divider? { @suggestions.get(place - 1)?.divider }

// Choosing the first goes back to following whichever is best.
pub fn choose(place: Int) {
  @chosen = if place > 1 { ranked(place) } else { none }
  if @by_hand is not none { @handiwork.set(Handiwork {}) }
}

pub fn try_by_hand(divider: Divider) { @handiwork.set(Handiwork { divider }) }

pub fn limit_parts(limit: PartLimit) {
  @part_limit = limit
  @chosen = none
}
