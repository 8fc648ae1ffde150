// What the engineer has told the page, which the browser keeps between visits.
import storage
import widgets/toasts
import ./kits
import ./notation/form { CommonBattery, Field, Form }
import ./notation/show
import ./rules/circuit { Circuit, Rating }
import ./rules/drawer { Bin, Count, Drawer }
import ./rules/resistor { Resistor }

live saved_form = storage.slot("circuit", Form())
live saved_drawer = storage.slot("drawer", kits.example_drawer())

// What each removal's Undo would put back. Removals are numbered in order.
var undoable_removals = Map<Int, Drawer>()
var removal_count = 0

pub live form: Form = @saved_form.value
pub live circuit: Circuit? = @form.circuit()
pub live drawer: Drawer = @saved_drawer.value

pub fn set_field(field: Field, text: Str) { @saved_form.change(it => it.set(field, text)) }

pub fn use_battery(battery: CommonBattery) { @saved_form.change(it => it.use_battery(battery)) }

pub fn set_rating(rating: Rating) { @saved_form.change(it => it.rating = rating) }

pub fn add(bins: [Bin]) {
  before = @saved_drawer.change(it => {
    unchanged = copy it
    it.add(bins)
    unchanged
  })

  offer_to_take_back(bins, before)
}

action offer_to_take_back(bins: List<Bin>, before: Drawer) {
  overlap if running

  first_later_removal = copy @removal_count
  if await toasts.show_with_button("Added {summary(bins)}.", "Undo", kind: :success) {
    @saved_drawer.change(it => it.take_back(bins, before))

    // Otherwise, undoing a later removal would bring these resistors back.
    for removal, edit removed in @undoable_removals {
      if removal >= first_later_removal { removed.take_back(bins, before) }
    }
  }
}

// A short list is read back, so that a value that was misread gets noticed.
fn summary(bins: [Bin]) -> Text {
  if bins.size > 4 { return "{bins.size} values" }
  bins.map(bin => "{bin.count} × {show.name(bin.resistor)}").join(", ")
}

pub fn recount(resistor: Resistor, count: Count) {
  @saved_drawer.change(it => it.recount(resistor, count))
}

pub fn adjust_count(resistor: Resistor, change: Int) {
  @saved_drawer.change(it => it.adjust(resistor, change))
}

pub fn remove(resistor: Resistor) {
  remove_with_undo([resistor], "Removed {show.name(resistor)}.")
}

pub fn empty_drawer() {
  remove_with_undo(@drawer.bins().map(bin => bin.resistor), "Emptied the drawer.")
}

action remove_with_undo(resistors: List<Resistor>, notice: Text) {
  overlap if running

  removal = copy @removal_count
  @removal_count += 1
  @undoable_removals[removal] = @saved_drawer.change(it => it.take_out(resistors))
  is_undone = await toasts.show_with_button(notice, "Undo")
  removed = @undoable_removals.swap_remove(removal) else panic("only this forgets a removal")
  if is_undone {
    @saved_drawer.change(it => it.restore(removed.bins())) catch _ {
      toasts.show("The drawer has no room to put that back.", kind: :error)
    }
  }
}
