// What the Undos that are on offer remember. They can be pressed in any order, so this follows each
// addition's resistors as their compartments are removed and put back.
import ./drawer { Bin, Drawer }
import ./resistor { Resistor }

// Something that an addition put in. `removal` has taken it out, or else it's in the drawer.
type Share { addition: Int, bin: Bin, removal: Int? }

// Additions and removals are numbered together, in order.
pub type Undos {
  latest: Int = 0,
  // For each addition, the compartments that stay when it's undone, even if they're then empty.
  kept: Map<Int, Drawer> = Map(),
  // For each removal, the compartments that it has yet to put back.
  removed: Map<Int, Drawer> = Map(),
  shares: List<Share> = [],
}

pub fn Undos.new() -> Undos { Undos {} }

// Returns the addition's number.
pub fn Undos.note_addition(edit self, bins: [Bin], before: Drawer) -> Int {
  // A compartment that another addition made goes with whichever of them is undone last.
  var kept = before
  _ = kept.take_out(
    @shares
      .filter(it => it.removal is none and not @kept[it.addition].has(it.bin.resistor))
      .map(it => it.bin.resistor)
  )

  @latest += 1
  @kept[@latest] = kept
  for bin in bins {
    @shares.push(Share { addition: @latest, bin, removal: none })
  }

  @latest
}

// Returns the removal's number.
pub fn Undos.note_removal(edit self, removed: Drawer) -> Int {
  @latest += 1
  @removed[@latest] = removed
  for edit share in @shares {
    if share.removal is none and removed.has(share.bin.resistor) { share.removal = @latest }
  }

  @latest
}

// Takes each of an addition's resistors back from wherever it is now, and from nowhere else.
pub fn Undos.undo_addition(edit self, addition: Int, edit drawer: Drawer) {
  for share in @shares {
    if share.addition != addition { continue }
    if share.removal is some(removal) {
      @removed[removal].take_back([share.bin], @kept[addition])
    } else {
      drawer.take_back([share.bin], @kept[addition])
    }
  }

  @forget(addition)
}

// Returns the compartments that the drawer has again. They're still remembered, for another try.
pub fn Undos.undo_removal(edit self, removal: Int, edit drawer: Drawer) -> List<Bin> {
  // Each compartment is either put back or still remembered, so none is lost.
  spec wanted = (old @removed)[removal]
  claim if fails { identical(self, old self) and identical(drawer, old drawer) }
  claim if succeeds {
    every resistor: Resistor {
      if (old drawer).has(resistor) {
        drawer.count_of(resistor) == (old drawer).count_of(resistor)
          and @removed[removal].count_of(resistor) == wanted.count_of(resistor)
      } else {
        drawer.count_of(resistor) == wanted.count_of(resistor)
          and not @removed[removal].has(resistor)
      }
    }
  }

  // Nothing of the example's comes back as hers, unless she has kept it since it was taken out.
  claim if succeeds
      and (any resistor: Resistor { drawer.has(resistor) and not (old drawer).has(resistor) }) {
    drawer.is_example()
      == (wanted.origin == :emptied_example
        or (old drawer).is_example()
        or (wanted.is_example() and (old drawer).origin != :own))
  }

  bins = @removed[removal].bins()
  put_back: List<Resistor> = bins.map(bin => bin.resistor).filter(it => not drawer.has(it))
  drawer.restore(bins)
  if bins.is_empty() or not put_back.is_empty() { drawer.inherit(@removed[removal].origin) }
  _ = @removed[removal].take_out(put_back)
  for edit share in @shares {
    if share.removal == removal and put_back.has(share.bin.resistor) { share.removal = none }
  }

  @removed[removal].bins()
}

// This is for an addition or a removal that can no longer be undone.
pub fn Undos.forget(edit self, change: Int) {
  _ = @kept.swap_remove(change)
  _ = @removed.swap_remove(change)
  @shares.retain(share => share.addition != change and share.removal != change)
}
