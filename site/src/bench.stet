// What the page makes of the inputs: the suggestions, and the divider that's on show.
import ./inputs
import ./rules/checks
import ./rules/divider { Divider }
import ./rules/halves
import ./rules/obstacle { Obstacle }
import ./rules/search { PartLimit }
import ./rules/shortlist { Suggestion }

// A suggestion is on show for as long as it's suggested, and after that the best one is. A divider
// that was made by hand stays whatever changes, so that it can be seen to pass or fail.
type Pick = best | suggestion(Divider) | by_hand(Divider)

var pick = Pick.best
pub var part_limit: PartLimit = 4

live groups = halves.grouped(inputs.drawer)
pub live results = inputs.circuit.map(circuit => search.run(inputs.drawer, @groups, circuit))
pub live suggestions: List<Suggestion> = @results?.with_at_most(@part_limit).entries else []

// The proofs are about whichever drawer and circuit the search is given, and this ties them to the
// ones on the page.
tested claim every suggestion in @suggestions {
  suggestion.divider.part_count() <= @part_limit
    and inputs.circuit is some(circuit)
    and checks.is_accepted(suggestion.divider, inputs.drawer, circuit)
}

pub live blocked_by: Obstacle? = if @suggestions.is_empty() {
  inputs.circuit.map(circuit => obstacle.find(inputs.drawer, @groups, circuit))
} else {
  none
}

// Which suggestion is on show, counting from 1. It's none for a divider that was made by hand.
pub live rank: Int? = match @pick {
  :best => 1
  :suggestion(divider) => (@suggestions.find_where(it => it.divider == divider) else 0) + 1
  :by_hand(_) => none
}

pub live shown: Divider? = if @pick is :by_hand(divider) { divider } else { ranked(@rank else 1) }

fn ranked(place: Int) -> Divider? { @suggestions.get(place - 1)?.divider }

// Choosing the first goes back to following whichever is best.
pub fn choose(place: Int) {
  @pick = if place > 1 and ranked(place) is some(divider) { :suggestion(divider) } else { :best }
}

pub fn try_by_hand(divider: Divider) { @pick = :by_hand(divider) }

pub fn limit_parts(limit: PartLimit) {
  @part_limit = limit
  @pick = :best
}
