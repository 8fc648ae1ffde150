// What the page makes of the inputs: the suggestions, and the divider that's on show.
import json { Json }
import storage
import ./inputs
import ./rules/checks
import ./rules/choice { Choice, Source }
import ./rules/divider { Divider }
import ./rules/halves
import ./rules/listing { Row }
import ./rules/obstacle { Obstacle }
import ./rules/search { PartLimit }
import ./rules/shortlist { Suggestion }

pub var part_limit: PartLimit = 4

live groups = halves.grouped(inputs.drawer)
pub live results = inputs.circuit.map(circuit => search.run(inputs.drawer, @groups, circuit))
live suggestions: List<Suggestion> = @results?.with_at_most(@part_limit).entries else []

pub live rows: List<Row> =
  @results.map(found => listing.rows(found.with_at_most(@part_limit), inputs.star)) else []

// The proofs are about whichever drawer and circuit the search is given, and this ties them to the
// ones on the page.
tested claim every row in @rows {
  (row.rank is none or row.suggestion.divider.part_count() <= @part_limit)
    and inputs.circuit is some(circuit)
    and checks.is_accepted(row.suggestion.divider, inputs.drawer, circuit)
    and row.suggestion == Suggestion.of(row.suggestion.divider, circuit)
}

// A starred divider only goes without a row if it's refused.
pub live is_star_refused: Bool =
  inputs.star is not none and inputs.circuit is not none and not @rows.any(row => row.is_starred)

pub live blocked_by: Obstacle? = if @suggestions.is_empty() {
  inputs.circuit.map(circuit => obstacle.find(inputs.drawer, @groups, circuit))
} else {
  none
}

// A divider that was made by hand stays whatever changes, so that it can be seen to pass or fail.
// Each tab has its own.
data Handiwork { divider: Divider? = none }
Handiwork is Json

live handiwork = storage.slot("handiwork", Handiwork {}, area: :session)
live by_hand: Divider? = @handiwork.value.divider

// rules/choice.stet says how these decide which divider is on show.
var choice = Choice.best
pub live source: Source = @choice.source(@by_hand, @suggestions, inputs.star)

pub live shown: Divider? = match @source {
  :ranked(rank) => ranked(rank)
  :star => inputs.star
  :hand => @by_hand
}

fn ranked(rank: Int) -> Divider? { @suggestions.get(rank - 1)?.divider }

// This watches the star, and not a button, since any tab can move it.
task follow_star {
  restart on inputs.star

  @choice = @choice.after_star_moves(@suggestions, inputs.star)
}

// Follows whichever divider is best, through any edit.
pub fn choose_best() { choose(none) }

// Pressing the first row follows the best too, and doesn't hold on to that row's divider.
pub fn choose_rank(rank: Int) {
  if rank == 1 { choose_best() } else { choose(ranked(rank)) }
}

pub fn choose_star() { choose(inputs.star) }

fn choose(pressed: Divider?) {
  @choice = pressed.map(divider => Choice.of(divider, inputs.star)) else :best
  if @by_hand is not none { @handiwork.set(Handiwork {}) }
}

pub fn try_by_hand(divider: Divider) { @handiwork.set(Handiwork { divider }) }

// It goes back to the best, but leaves a divider that was made by hand on show.
pub fn limit_parts(limit: PartLimit) {
  @part_limit = limit
  @choice = :best
}
