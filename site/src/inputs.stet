// What the engineer has told the page, which the browser keeps between visits.
import storage
import ./kits
import ./notation/form { CommonBattery, Field, Form }
import ./rules/circuit { Circuit, Rating }
import ./rules/drawer { Drawer }

live saved_form = storage.slot("circuit", Form())

pub live form: Form = @saved_form.value
pub live circuit: Circuit? = @form.circuit()
pub live drawer: Drawer = kits.example_drawer()

pub fn set_field(field: Field, text: Str) { @saved_form.change(it => it.set(field, text)) }

pub fn use_battery(battery: CommonBattery) { @saved_form.change(it => it.use_battery(battery)) }

pub fn set_rating(rating: Rating) { @saved_form.change(it => it.rating = rating) }
