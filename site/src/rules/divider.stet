// A divider has a top half, from the battery to the input, and a bottom half, from there to ground.
import ./resistor { Resistor }

pub type Half = single(Resistor) | series(Resistor, Resistor) | parallel(Resistor, Resistor)

pub data Divider { top: Half, bottom: Half }

pub fn Half.resistors(self) -> List<Resistor> {
  match self {
    :single(only) => [only]
    :series(first, second) | :parallel(first, second) => [first, second]
  }
}

pub fn Half.part_count(self) -> Int {
  claim result == @resistors().size

  if self is :single(_) { 1 } else { 2 }
}

// Lists a resistor as many times as the divider uses it, starting with the top half.
pub fn Divider.resistors(self) -> List<Resistor> { @top.resistors() + @bottom.resistors() }

pub fn Divider.part_count(self) -> Int {
  claim result == @resistors().size

  @top.part_count() + @bottom.part_count()
}

pub fn Divider.uses(self, resistor: Resistor) -> Int {
  claim result == soldered_into(@top, resistor) + soldered_into(@bottom, resistor)

  @resistors().count(it => it == resistor)
}

// Counts the places in the wiring itself, so that a slip in `resistors` can't hide a part.
pub spec fn soldered_into(half: Half, resistor: Resistor) -> Int {
  match half {
    :single(only) => if only == resistor { 1 } else { 0 }
    :series(first, second) | :parallel(first, second) =>
      (if first == resistor { 1 } else { 0 }) + (if second == resistor { 1 } else { 0 })
  }
}

// Swapping the two resistors of a pair doesn't make a different divider.
pub fn Divider.is_same_as(self, other: Divider) -> Bool {
  claim result == (are_alike(@top, other.top) and are_alike(@bottom, other.bottom))

  (@top == other.top or swapped(@top) == other.top)
    and (@bottom == other.bottom or swapped(@bottom) == other.bottom)
}

fn swapped(half: Half) -> Half {
  match half {
    :single(_) => half
    :series(first, second) => :series(second, first)
    :parallel(first, second) => :parallel(second, first)
  }
}

// They're wired the same way, from the same resistors.
spec fn are_alike(one: Half, other: Half) -> Bool {
  (one is :series(_, _)) == (other is :series(_, _))
    and (one is :parallel(_, _)) == (other is :parallel(_, _))
    and every resistor: Resistor {
      soldered_into(one, resistor) == soldered_into(other, resistor)
    }
}
