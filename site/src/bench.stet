// What the page makes of the inputs: the suggestions, and the divider that's on show.
import json { Json }
import storage
import ./inputs
import ./rules/checks
import ./rules/divider { Divider }
import ./rules/halves
import ./rules/listing { Row }
import ./rules/obstacle { Obstacle }
import ./rules/search { PartLimit }
import ./rules/shortlist { Suggestion }

// A divider that was made by hand stays whatever changes, so that it can be seen to pass or fail.
// Each tab has its own.
data Handiwork { divider: Divider? = none }
Handiwork is Json

live handiwork = storage.slot("handiwork", Handiwork {}, area: :session)
live by_hand: Divider? = @handiwork.value.divider

// A suggestion is on show for as long as it's suggested or starred, and after that the best one is.
var chosen: Divider? = none
pub var part_limit: PartLimit = 4

live groups = halves.grouped(inputs.drawer)
pub live results = inputs.circuit.map(circuit => search.run(inputs.drawer, @groups, circuit))
live suggestions: List<Suggestion> = @results?.with_at_most(@part_limit).entries else []

pub live rows: List<Row> =
  @results.map(found => listing.rows(found.with_at_most(@part_limit), inputs.star)) else []

// The proofs are about whichever drawer and circuit the search is given, and this ties them to the
// ones on the page.
tested claim every row in @rows {
  (row.rank is none or row.suggestion.divider.part_count() <= @part_limit)
    and inputs.circuit is some(circuit)
    and checks.is_accepted(row.suggestion.divider, inputs.drawer, circuit)
    and row.suggestion == Suggestion.of(row.suggestion.divider, circuit)
}

// A starred divider only goes without a row if it's refused.
pub live is_star_refused: Bool =
  inputs.star is not none and inputs.circuit is not none and not @rows.any(row => row.is_starred)

pub live blocked_by: Obstacle? = if @suggestions.is_empty() {
  inputs.circuit.map(circuit => obstacle.find(inputs.drawer, @groups, circuit))
} else {
  none
}

// Where the divider on show comes from. Ranks count from 1, and `star` is a star that has none.
pub type Source = ranked(Int) | star | hand

pub live source: Source = if @by_hand is none { source_of(@chosen) } else { :hand }

fn source_of(choice: Divider?) -> Source {
  divider = choice else return :ranked(1)
  if @suggestions.find_where(it => it.divider.is_same_as(divider)) is some(at) {
    return :ranked(at + 1)
  }

  if listing.is_starred(divider, inputs.star) { :star } else { :ranked(1) }
}

pub live shown: Divider? = match @source {
  :ranked(place) => ranked(place)
  :star => inputs.star
  :hand => @by_hand
}

fn ranked(place: Int) -> Divider? { @suggestions.get(place - 1)?.divider }

// Choosing the first goes back to following whichever is best.
pub fn choose(place: Int) {
  bring_up(if place > 1 { ranked(place) } else { none })
}

pub fn choose_star() { bring_up(inputs.star) }

fn bring_up(choice: Divider?) {
  @chosen = choice
  if @by_hand is not none { @handiwork.set(Handiwork {}) }
}

var last_star: Divider? = none

// A divider that loses the star while it has no rank is no longer chosen, even if a later edit
// ranks it. This watches the star, and not a button, since any tab can move it.
task forget_unstarred_choice {
  restart on inputs.star

  if @chosen is some(divider)
      and listing.is_starred(divider, @last_star)
      and not listing.is_starred(divider, inputs.star)
      and not @suggestions.any(it => it.divider.is_same_as(divider)) {
    @chosen = none
  }

  @last_star = inputs.star
}

pub fn try_by_hand(divider: Divider) { @handiwork.set(Handiwork { divider }) }

pub fn limit_parts(limit: PartLimit) {
  @part_limit = limit
  @chosen = none
}
