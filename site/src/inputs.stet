// What the engineer has told the page, which the browser keeps between visits.
import json { Json }
import storage
import widgets/toasts
import ./kits
import ./notation/form { CommonBattery, Field, Form }
import ./notation/show
import ./rules/circuit { Circuit, Rating }
import ./rules/divider { Divider }
import ./rules/drawer { Bin, Count, Drawer }
import ./rules/listing
import ./rules/resistor { Resistor }
import ./rules/undos { Undos }

data Star { divider: Divider? = none }
Star is Json

live saved_form = storage.slot("circuit", Form())
live saved_drawer = storage.slot("drawer", kits.example_drawer())
live saved_star = storage.slot("star", Star {})

var undos = Undos()

pub live form: Form = @saved_form.value
pub live circuit: Circuit? = @form.circuit()
pub live drawer: Drawer = @saved_drawer.value
pub live star: Divider? = @saved_star.value.divider

// What's on the page in place of a saved copy that can't be read, until the next change is saved.
pub type Fallback = example | what_tab_had

pub live form_fallback: Fallback? = fallback(@saved_form.is_unreadable, @saved_form.found is none)

pub live drawer_fallback: Fallback? =
  fallback(@saved_drawer.is_unreadable, @saved_drawer.found is none)

table fallback(is_unreadable: Bool, is_default: Bool) -> Fallback? {
  false | _     => none
  true  | true  => :example
  true  | false => :what_tab_had
}

pub fn set_field(field: Field, text: Str) { @saved_form.change(it => it.set(field, text)) }

pub fn use_battery(battery: CommonBattery) { @saved_form.change(it => it.use_battery(battery)) }

pub fn set_rating(rating: Rating) { @saved_form.change(it => it.rating = rating) }

pub fn move_star(divider: Divider) { @saved_star.set(Star { divider }) }

// If another tab has just moved the star, it stays there.
pub fn unstar(divider: Divider) {
  @saved_star.change(it => if listing.is_starred(divider, it.divider) { it.divider = none })
}

pub fn add(bins: [Bin]) {
  before = @saved_drawer.change(it => {
    unchanged = copy it
    it.add(bins)
    unchanged
  })

  offer_to_take_back(bins, before)
}

action offer_to_take_back(bins: List<Bin>, before: Drawer) {
  overlap if running

  addition = @undos.note_addition(bins, before)
  if await toasts.show_with_button("Added {summary(bins)}.", "Undo", kind: :success) {
    undo_addition(addition)
  }

  @undos.forget(addition)
}

// The slot's closure may run more than once, so each run starts from its own copy of the Undos.
fn undo_addition(addition: Int) {
  remembered = copy @undos
  @undos = @saved_drawer.change(it => {
    var changed = remembered
    changed.undo_addition(addition, edit it)
    changed
  })
}

// A short list is read back, so that a value that was misread gets noticed.
fn summary(bins: [Bin]) -> Text {
  if bins.size > 4 { return "{bins.size} values" }
  bins.map(bin => "{bin.count} × {show.name(bin.resistor)}").join(", ")
}

pub fn recount(resistor: Resistor, count: Count) {
  @saved_drawer.change(it => it.recount(resistor, count))
}

pub fn adjust_count(resistor: Resistor, change: Int) {
  @saved_drawer.change(it => it.adjust(resistor, change))
}

pub fn remove(resistor: Resistor) {
  removed = @saved_drawer.change(it => it.take_out([resistor]))
  offer_to_put_back(removed, "Removed {show.name(resistor)}.")
}

pub fn empty_drawer() {
  shown = @drawer.bins().map(bin => bin.resistor)
  offer_to_put_back(@saved_drawer.change(it => it.empty(shown)), "Emptied the drawer.")
}

pub fn keep_example() { @saved_drawer.change(it => it.keep()) }

action offer_to_put_back(removed: Drawer, notice: Text) {
  overlap if running

  removal = @undos.note_removal(removed)
  var is_pressed = await toasts.show_with_button(notice, "Undo")

  // What can't be put back is kept nowhere else, so it stays on offer until it's dismissed.
  while is_pressed {
    problem = undo_removal(removal) else break
    is_pressed = await toasts.show_with_button(problem, "Try again", kind: :warning, duration: 0s)
  }

  @undos.forget(removal)
}

// Says why, if anything wasn't put back.
fn undo_removal(removal: Int) -> Text? {
  remembered = copy @undos
  (after, left) = @saved_drawer.change(it => {
    var changed = remembered
    left = changed.undo_removal(removal, edit it)
    (changed, left)
  }) catch _ {
    return "The drawer has no room to put that back."
  }

  @undos = after
  if left.is_empty() {
    none
  } else {
    "Didn't put back {summary(left)}, which the drawer has again."
  }
}
