// The drawer says how many of each resistor are on hand.
import json { Json }
import ./divider { Divider }
import ./resistor { Resistor }

// The search grows quickly with the kinds of resistor. This leaves room for a whole E24 kit.
pub const max_kinds = 200
pub const max_count = 9999

pub type Count = Int where 0 <= it <= max_count

// A compartment stays in the drawer when its last resistor has gone, until it's removed.
pub data Bin { resistor: Resistor, count: Count }

pub type Overfull = too_many_kinds | too_many_of(Resistor)

pub type Drawer { counts: Map<Resistor, Count> = Map() } where counts.size <= max_kinds
pub Drawer is Json

pub fn Drawer.new() -> Drawer { Drawer {} }

pub fn Drawer.count_of(self, resistor: Resistor) -> Count { @counts.get(resistor) else 0 }

pub fn Drawer.total(self) -> Int { @counts.values().sum(count => Int(count)) }

// Lists the compartments from the lowest value to the highest.
pub fn Drawer.bins(self) -> List<Bin> {
  @counts
    .map((resistor, count) => Bin { resistor, count })
    .sorted_by(bin => (bin.resistor.milliohms, bin.resistor.tolerance.per_mille))
}

// Both halves come out of the same drawer, so their resistors are counted together.
pub fn Drawer.can_build(self, divider: Divider) -> Bool {
  claim result == every resistor: Resistor { divider.uses(resistor) <= @count_of(resistor) }

  divider.resistors().all(resistor => divider.uses(resistor) <= @count_of(resistor))
}

// Adds all of the bins, or else none of them.
pub fn Drawer.add(edit self, bins: [Bin]) {
  claim if fails { identical(self, old self) }

  var counts = @counts
  for bin in bins {
    total = (counts.get(bin.resistor) else 0) + bin.count
    counts[bin.resistor] = Count.of(total) else fail Overfull.too_many_of(bin.resistor)
    if counts.size > max_kinds { fail Overfull.too_many_kinds }
  }

  @counts = counts
}

// Does nothing if the drawer has no compartment for the resistor.
pub fn Drawer.recount(edit self, resistor: Resistor, count: Count) {
  if @counts.has(resistor) { @counts[resistor] = count }
}

pub fn Drawer.remove(edit self, resistor: Resistor) { _ = @counts.swap_remove(resistor) }

// Undoes a removal. A compartment that has been made again since has the newer count, so it's left.
pub fn Drawer.restore(edit self, bins: [Bin]) {
  @add(bins.filter(bin => not @counts.has(bin.resistor)))
}

// Undoes an addition to `before`, and keeps whatever else has changed since.
pub fn Drawer.take_back(edit self, bins: [Bin], before: Drawer) {
  for bin in bins {
    left = max(@count_of(bin.resistor) - bin.count, 0)
    if left == 0 and not before.counts.has(bin.resistor) {
      @remove(bin.resistor)
    } else {
      @recount(bin.resistor, left)
    }
  }
}
