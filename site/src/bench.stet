// What the page makes of the inputs: the suggestions, and the divider that's on show.
import ./inputs
import ./rules/divider { Divider }
import ./rules/halves
import ./rules/search
import ./rules/shortlist { Suggestion }

live groups = halves.grouped(inputs.drawer)
live results = inputs.circuit.map(circuit => search.run(inputs.drawer, @groups, circuit))

pub live suggestions: List<Suggestion> = @results?.four.entries else []

var chosen: Divider? = none

// A chosen divider is on show for as long as it's suggested, and otherwise the best one is.
pub live rank = (@suggestions.find_where(it => it.divider == @chosen) else 0) + 1
pub live shown: Divider? = @suggestions.get(@rank - 1)?.divider

// Choosing the first goes back to following whichever is best.
pub fn choose(place: Int) {
  @chosen = if place == 1 { none } else { @suggestions.get(place - 1)?.divider }
}
