// When the search may go by floats, and why that's safe. The exact checks and the exact error are
// too slow to ask about millions of dividers.
//
// Rounding can't move a figure of the outlook's by as much as `float_noise`. So floats decide
// whatever would come out the same anywhere within that much of them. If that leaves a doubt, a
// bound takes the hopeful side, and a question about one divider is put to the exact rules.
//
// A slip here could lose a good divider. It couldn't list a bad one or misquote an error, since the
// shortlist checks and scores whatever it's offered, exactly.
import ./accuracy { max_ppm, round_up_to_two_figures }
import ./checks
import ./circuit { Circuit }
import ./divider { Divider }
import ./drawer { Drawer }
import ./extremes { Extremes }
import ./halves { Candidate }
import ./outlook { Outlook }
import ./safety
import ./shortlist { Score }

// This is hundreds of times what rounding can add to a ratio.
pub const float_noise = 1e-12

// The two checks on the output round each half toward danger by a microohm, which is up to a few
// millionths of it. So they may refuse an output that's under its limit, but not by this share.
const output_margin = 1e-4

pub type Shortcuts { circuit: Circuit, outlook: Outlook }

pub fn Shortcuts.of(circuit: Circuit) -> Shortcuts {
  Shortcuts { circuit, outlook: Outlook.of(circuit) }
}

// Where floats put a divider, against whichever limit it takes the most of.
type Standing = well_under | just_under | in_doubt | over

fn Shortcuts.standing(self, top: Extremes, bottom: Extremes) -> Standing {
  strain = @outlook.least_strain(top, bottom)
  if strain < 1.0 - output_margin { return :well_under }
  if strain.is_near(1.0, float_noise) { return :in_doubt }
  if strain < 1.0 { :just_under } else { :over }
}

// It's false only if every divider of those halves is refused.
pub fn Shortcuts.may_pass(self, top: Extremes, bottom: Extremes) -> Bool {
  match @standing(top, bottom) {
    :well_under | :just_under => true
    :in_doubt => not @must_reach_ceiling(top, bottom)
    :over => false
  }
}

// No accepted divider of those halves beats this, and it's none if they're all refused. For just
// one top and one bottom, it's their own score, or else a hair better. It doesn't know the stock.
pub fn Shortcuts.best_score(self, top: Extremes, bottom: Extremes) -> Score? {
  if not @may_pass(top, bottom) { return none }
  Score {
    error_ppm: least_ppm(@outlook.least_error(top, bottom)),
    parts: top.parts + bottom.parts,
    nanoamps: least_nanoamps(@outlook.least_drain(top, bottom)),
  }
}

// The same as `checks.is_accepted`. The outlook for one top and one bottom is their own figures.
pub fn Shortcuts.is_accepted(self, top: Candidate, bottom: Candidate, drawer: Drawer) -> Bool {
  divider = Divider { top: top.half, bottom: bottom.half }
  match @standing(top.extremes, bottom.extremes) {
    :well_under => drawer.can_build(divider)
    // Floats have settled the drain, the voltage and the heat, whose checks don't round a half.
    :just_under => safety.is_safe(divider, @circuit)
      and drawer.can_build(divider)
      and checks.is_in_range(divider, @circuit)
    :in_doubt => checks.is_accepted(divider, drawer, @circuit)
    :over => false
  }
}

// The same as `accuracy.error_ppm`. It's in doubt only within a hair of having just two figures.
pub fn Shortcuts.error_ppm(self, top: Candidate, bottom: Candidate) -> Int {
  error = @outlook.least_error(top.extremes, bottom.extremes)
  least = least_ppm(error)
  if least == most_ppm(error) { return least }
  accuracy.error_ppm(Divider { top: top.half, bottom: bottom.half }, @circuit)
}

// Evenly spaced values can put millions of dividers exactly on the ceiling, which refuses them.
// Floats can't tell those from one that's just under it. Leakage would only add to the output.
fn Shortcuts.must_reach_ceiling(self, top: Extremes, bottom: Extremes) -> Bool {
  bottom_microohms = microohms(bottom.smallest_high_end)
  whole_microohms = microohms(top.largest_low_end) + bottom_microohms
  bottom_microohms * @circuit.battery.full_nanovolts() >= whole_microohms * @circuit.input.ceiling()
}

// The checks round toward danger, so the nearest is never less hopeful than they are.
fn microohms(ohms: F64) -> i128 {
  i128((ohms * 1e6).round().to_int() else panic("a half is at most 220 MΩ"))
}

// The least and the most that could be quoted for an error that floats put at that share.
fn least_ppm(error: F64) -> Int { max(as_quoted(error - noise_in(error)), 1) }

fn most_ppm(error: F64) -> Int { as_quoted(error + noise_in(error)) }

// An error is how far a reading is from 1, so it has all of that reading's noise.
fn noise_in(error: F64) -> F64 { float_noise * (1.0 + error) }

fn as_quoted(error: F64) -> Int {
  round_up_to_two_figures((error * 1e6).ceil().to_int_clamped(0, max_ppm))
}

// For a drain in floats, this is the same as `drain.nanoamps` or else a hair under.
fn least_nanoamps(amps: F64) -> Int {
  (amps * 1e9 * (1.0 - float_noise)).ceil().to_int() else panic("a drain is at most about 1000 A")
}
