// What the engineer has told the page, which the browser keeps between visits.
import storage
import widgets/toasts
import ./kits
import ./notation/form { CommonBattery, Field, Form }
import ./notation/show
import ./rules/circuit { Circuit, Rating }
import ./rules/drawer { Bin, Count, Drawer }
import ./rules/resistor { Resistor }

live saved_form = storage.slot("circuit", Form())
live saved_drawer = storage.slot("drawer", kits.example_drawer())

pub live form: Form = @saved_form.value
pub live circuit: Circuit? = @form.circuit()
pub live drawer: Drawer = @saved_drawer.value

pub fn set_field(field: Field, text: Str) { @saved_form.change(it => it.set(field, text)) }

pub fn use_battery(battery: CommonBattery) { @saved_form.change(it => it.use_battery(battery)) }

pub fn set_rating(rating: Rating) { @saved_form.change(it => it.rating = rating) }

pub fn add(bins: [Bin]) {
  before = copy @drawer
  @saved_drawer.change(it => it.add(bins))
  offer_to_take_back(bins, before)
}

action offer_to_take_back(bins: List<Bin>, before: Drawer) {
  overlap if running

  if await toasts.show_with_button("Added {summary(bins)}.", "Undo", kind: :success) {
    @saved_drawer.change(it => it.take_back(bins, before))
  }
}

// A short list is read back, so that a value that was misread gets noticed.
fn summary(bins: [Bin]) -> Text {
  if bins.size > 4 { return "{bins.size} values" }
  bins.map(bin => "{bin.count} × {show.name(bin.resistor)}").join(", ")
}

pub fn recount(resistor: Resistor, count: Count) {
  @saved_drawer.change(it => it.recount(resistor, count))
}

pub fn adjust_count(resistor: Resistor, change: Int) {
  recount(resistor, Count.of(@drawer.count_of(resistor) + change) else return)
}

pub fn remove(bin: Bin) {
  remove_with_undo([bin], "Removed {show.name(bin.resistor)}.")
}

pub fn empty_drawer() { remove_with_undo(@drawer.bins(), "Emptied the drawer.") }

action remove_with_undo(bins: List<Bin>, notice: Text) {
  overlap if running

  @saved_drawer.change(it => for bin in bins { it.remove(bin.resistor) })
  if await toasts.show_with_button(notice, "Undo") {
    @saved_drawer.change(it => it.restore(bins)) catch _ {
      toasts.show("The drawer has no room to put that back.", kind: :error)
    }
  }
}
