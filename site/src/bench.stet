// What the page makes of the inputs: the suggestions, and the divider that's on show.
import ./inputs
import ./rules/divider { Divider }
import ./rules/halves
import ./rules/obstacle { Obstacle }
import ./rules/search { PartLimit }
import ./rules/shortlist { Suggestion }

live groups = halves.grouped(inputs.drawer)
pub live results = inputs.circuit.map(circuit => search.run(inputs.drawer, @groups, circuit))

pub var part_limit: PartLimit = 4
pub live suggestions: List<Suggestion> = @results?.with_at_most(@part_limit).entries else []

pub live blocked_by: Obstacle? = if @suggestions.is_empty() {
  inputs.circuit.map(circuit => obstacle.find(inputs.drawer, @groups, circuit))
} else {
  none
}

var chosen: Divider? = none

// A chosen divider is on show for as long as it's suggested, and otherwise the best one is.
pub live rank = (@suggestions.find_where(it => it.divider == @chosen) else 0) + 1
pub live shown: Divider? = @suggestions.get(@rank - 1)?.divider

// Choosing the first goes back to following whichever is best.
pub fn choose(place: Int) {
  @chosen = if place == 1 { none } else { @suggestions.get(place - 1)?.divider }
}

pub fn limit_parts(limit: PartLimit) {
  @part_limit = limit
  @chosen = none
}
