// What the page makes of the inputs: the suggestions, and the divider that's on show.
import ./inputs
import ./rules/halves
import ./rules/search
import ./rules/shortlist { Suggestion }

live groups = halves.grouped(inputs.drawer)
live results = inputs.circuit.map(circuit => search.run(inputs.drawer, @groups, circuit))

pub live suggestions: List<Suggestion> = @results?.four.entries else []
