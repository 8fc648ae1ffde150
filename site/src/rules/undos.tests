import ./samples { drawer_of, ohms }

// The drawer starts with the first two of these three values.
type Value = Int where 1 <= it <= 3
type Few = Int where 1 <= it <= 4
type Edit = add(List<(Value, Few)>) | remove(Value) | empty
type Offer = addition(Int) | removal(Int)

// A visit to the page, with the Undos that are on offer from the oldest to the newest.
type Visit { drawer: Drawer, undos: Undos = Undos(), offers: List<Offer> = [] }

fn Visit.new() -> Visit { Visit { drawer: drawer_of([(ohms(1), 6), (ohms(2), 0)]) } }

fn Visit.make(edit self, change: Edit) {
  match change {
    :add(list) => {
      bins = list.map(((value, count)) => Bin { resistor: ohms(value), count })
      before = copy @drawer
      @drawer.add(bins) catch _ { return }
      @offers.push(:addition(@undos.note_addition(bins, before)))
    }
    :remove(value) => @offer_to_put_back(@drawer.take_out([ohms(value)]))
    :empty => @offer_to_put_back(@drawer.empty(@drawer.bins().map(bin => bin.resistor)))
  }
}

fn Visit.offer_to_put_back(edit self, take removed: Drawer) {
  @offers.push(:removal(@undos.note_removal(removed)))
}

// A removal that isn't wholly put back is offered again.
fn Visit.press(edit self, place: Int) {
  match @offers.remove(place) {
    :addition(number) => @undos.undo_addition(number, edit @drawer)
    :removal(number) => if @undos.undo_removal(number, edit @drawer).is_empty() {
      @undos.forget(number)
    } else {
      @offers.push(:removal(number))
    }
  }
}

fn Visit.press_any(edit self, choice: u8) {
  if not @offers.is_empty() { @press(Int(choice) % @offers.size) }
}

test "undoing an addition leaves the drawer as if it had never been made" (
  earlier: [Edit],
  added: [(Value, Few); 2],
  later: [Edit],
) {
  var undone = Visit(), never_made = Visit()
  for change in earlier { undone.make(change) }
  place = undone.offers.size
  undone.make(:add([added[0], added[1]]))
  for change in later { undone.make(change) }
  undone.press(place)
  for change in earlier + later { never_made.make(change) }
  expect undone.drawer.bins() == never_made.drawer.bins()
}

// After each edit, she may press one of the buttons on offer.
test "undoing everything, in any order, gives back the drawer as it was" (
  steps: [(Edit, u8?)],
  order: [u8],
) {
  var visit = Visit()
  for (change, pressed) in steps {
    visit.make(change)
    if pressed is some(choice) { visit.press_any(choice) }
  }

  for choice in order { visit.press_any(choice) }

  // An Undo may have to wait for another, so this gives each a second turn.
  for _ in 0..2 * visit.offers.size { visit.press_any(0) }
  expect visit.offers.is_empty() and visit.drawer.bins() == Visit().drawer.bins()
  expect visit.undos.shares.is_empty()
}

test "an addition whose compartment is gone for good takes nothing from a new one" {
  var visit = Visit()
  visit.make(:add([(3, 4)]))
  visit.make(:remove(3))
  if visit.offers.pop() is some(:removal(expired)) { visit.undos.forget(expired) }
  visit.make(:add([(3, 2)]))
  visit.press(0)
  expect visit.drawer.count_of(ohms(3)) == 2
}

// Only the example has a 9 Ω resistor.
test "whatever is undone, the example's resistors are marked, and her own drawer never is" (
  starts_as_example: Bool,
  steps: [(Edit?, u8?)],
) {
  var visit = Visit { drawer: if starts_as_example { Drawer.new_example() } else { Drawer() } }
  visit.drawer.add([Bin { resistor: ohms(9), count: 1 }])
  for (change, pressed) in steps {
    if change is some(chosen) {
      visit.make(chosen)
    } else {
      visit.offer_to_put_back(visit.drawer.take_out([ohms(9)]))
    }

    if pressed is some(choice) { visit.press_any(choice) }
    if visit.drawer.has(ohms(9)) or not starts_as_example {
      expect visit.drawer.is_example() == starts_as_example
    }
  }
}
