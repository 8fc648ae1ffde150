// The drawer says how many of each resistor are on hand.
import json { Json }
import ./divider { Divider }
import ./resistor { Resistor }

// The search grows quickly with the kinds of resistor. This leaves room for a whole E24 kit.
pub const max_kinds = 200
pub const max_count = 9999

pub type Count = Int where 0 <= it <= max_count

// A compartment stays in the drawer when its last resistor has gone, until it's removed.
pub data Bin { resistor: Resistor, count: Count }

pub type Overfull = too_many_kinds | too_many_of(Resistor)

// Emptying the example makes an `emptied_example` of both the drawer and what came out of it. Such
// a drawer is hers, but she hasn't kept the example, which an Undo may yet put back.
pub type Origin = own | example | emptied_example

// A drawer that was saved without an origin is her own.
pub type Drawer { counts: Map<Resistor, Count> = Map(), pub readonly origin: Origin = :own }
  where counts.size <= max_kinds

pub Drawer is Json

pub fn Drawer.new() -> Drawer { Drawer {} }

pub fn Drawer.new_example() -> Drawer { Drawer { origin: :example } }

pub fn Drawer.is_example(self) -> Bool { @origin == :example }

pub fn Drawer.keep(edit self) {
  claim not @is_example() and identical(@counts, old @counts)

  @origin = :own
}

pub fn Drawer.count_of(self, resistor: Resistor) -> Count { @counts.get(resistor) else 0 }

// Whether there's a compartment for the resistor, which may be empty.
pub fn Drawer.has(self, resistor: Resistor) -> Bool { @counts.has(resistor) }

pub fn Drawer.total(self) -> Int { @counts.values().sum(count => Int(count)) }

// Lists the compartments from the lowest value to the highest.
pub fn Drawer.bins(self) -> List<Bin> {
  claim every bin in result { @counts.get(bin.resistor) == bin.count }
  claim every resistor, count in @counts { result.has(Bin { resistor, count }) }
  claim result.size == @counts.size
  claim every resistor: Resistor { amount_in(result, resistor) == @count_of(resistor) }

  @counts
    .map((resistor, count) => Bin { resistor, count })
    .sorted_by(bin => (bin.resistor.milliohms, bin.resistor.tolerance.per_mille))
}

// Both halves come out of the same drawer, so their resistors are counted together.
pub fn Drawer.can_build(self, divider: Divider) -> Bool {
  claim result == every resistor: Resistor { divider.uses(resistor) <= @count_of(resistor) }

  divider.resistors().all(resistor => divider.uses(resistor) <= @count_of(resistor))
}

// Adds all of the bins, or else none of them.
pub fn Drawer.add(edit self, bins: [Bin]) {
  claim if fails { identical(self, old self) }
  claim @origin == old @origin
  claim succeeds == (old self).has_room_for(bins)
  claim if succeeds {
    every resistor: Resistor {
      @count_of(resistor) == (old self).count_of(resistor) + amount_in(bins, resistor)
        and @counts.has(resistor) == ((old @counts).has(resistor) or is_among(bins, resistor))
    }
  }

  var counts = @counts
  for at, bin in bins {
    invariant every resistor: Resistor {
      (counts.get(resistor) else 0) == @count_of(resistor) + amount_in(bins[..at], resistor)
        and counts.has(resistor) == (@counts.has(resistor) or is_among(bins[..at], resistor))
    }

    invariant counts.size == @counts.size + @new_kinds_in(bins[..at]) and counts.size <= max_kinds

    total = (counts.get(bin.resistor) else 0) + bin.count
    counts[bin.resistor] = Count.of(total) else fail Overfull.too_many_of(bin.resistor)
    if counts.size > max_kinds { fail Overfull.too_many_kinds }
  }

  @counts = counts
}

// Does nothing if the drawer has no compartment for the resistor.
pub fn Drawer.recount(edit self, resistor: Resistor, count: Count) {
  claim @origin == old @origin
  claim @counts.get(resistor) == if (old @counts).has(resistor) { some(count) } else { none }
  claim every other: Resistor {
    other == resistor or @counts.get(other) == (old @counts).get(other)
  }

  if @counts.has(resistor) { @counts[resistor] = count }
}

// Does nothing if the count would leave its range, or if there's no such compartment.
pub fn Drawer.adjust(edit self, resistor: Resistor, change: Int) {
  claim @origin == old @origin
  spec wanted = (old self).count_of(resistor) + change
  claim if (old @counts).has(resistor) and 0 <= wanted <= max_count {
    @count_of(resistor) == wanted
  } else {
    @counts.get(resistor) == (old @counts).get(resistor)
  }

  claim every other: Resistor {
    other == resistor or @counts.get(other) == (old @counts).get(other)
  }

  @recount(resistor, Count.of(@count_of(resistor) + change) else return)
}

// Removes these compartments, and returns them as they were.
pub fn Drawer.take_out(edit self, resistors: [Resistor]) -> Drawer {
  claim @origin == old @origin and result.is_example() == @is_example()
  claim every resistor: Resistor {
    if resistors.has(resistor) {
      not @counts.has(resistor) and result.counts.get(resistor) == (old @counts).get(resistor)
    } else {
      not result.counts.has(resistor) and @counts.get(resistor) == (old @counts).get(resistor)
    }
  }

  var taken = @counts
  taken.retain((resistor, _) => resistors.has(resistor))
  @counts.retain((resistor, _) => not resistors.has(resistor))
  Drawer { counts: taken, origin: if @is_example() { :example } else { :own } }
}

// Takes out the compartments that were on show. If another tab has put one back meanwhile, what's
// left is still the example.
pub fn Drawer.empty(edit self, shown: [Resistor]) -> Drawer {
  claim @is_example() == ((old self).is_example() and not @counts.is_empty())
  claim (result.origin == :emptied_example) == ((old self).is_example() and not @is_example())
  claim (@origin == :own) == (old @origin == :own)
  claim every resistor: Resistor {
    result.count_of(resistor) + @count_of(resistor) == (old self).count_of(resistor)
      and @has(resistor) == ((old self).has(resistor) and not shown.has(resistor))
      and result.has(resistor) == ((old self).has(resistor) and shown.has(resistor))
  }

  var taken = @take_out(shown)
  if @is_example() and @counts.is_empty() {
    @origin = :emptied_example
    taken.origin = :emptied_example
  }

  taken
}

// This is for when compartments of that origin have been put back.
pub fn Drawer.inherit(edit self, origin: Origin) {
  if brings_back_example(origin, @origin) { @origin = :example }
}

table brings_back_example(put_back: Origin, into: Origin) -> Bool {
  :emptied_example | _                => true
  :example         | :emptied_example => true
  _                | _                => false
}

fn Drawer.remove(edit self, resistor: Resistor) {
  claim not @counts.has(resistor)
  claim every other: Resistor {
    other == resistor or @counts.get(other) == (old @counts).get(other)
  }

  _ = @counts.swap_remove(resistor)
}

// Undoes a removal. A compartment that has been made again since has the newer count, so it's left.
pub fn Drawer.restore(edit self, bins: [Bin]) {
  claim succeeds == (old self).has_room_for(bins.filter(bin => not (old @counts).has(bin.resistor)))
  claim if fails { identical(self, old self) }
  claim if succeeds {
    every resistor: Resistor {
      @count_of(resistor) == ((old @counts).get(resistor) else amount_in(bins, resistor))
        and @counts.has(resistor) == ((old @counts).has(resistor) or is_among(bins, resistor))
    }
  }

  @add(bins.filter(bin => not @counts.has(bin.resistor)))
}

// Undoes an addition to `before`, and keeps whatever else has changed since.
pub fn Drawer.take_back(edit self, bins: [Bin], before: Drawer) {
  claim @origin == old @origin
  claim every resistor: Resistor {
    @count_of(resistor) == max((old self).count_of(resistor) - amount_in(bins, resistor), 0)
  }

  // A compartment only goes if the addition made it, and it's now empty.
  claim every resistor: Resistor {
    @counts.has(resistor)
      == ((old @counts).has(resistor)
        and (before.counts.has(resistor)
          or not is_among(bins, resistor)
          or @count_of(resistor) > 0))
  }

  for at, bin in bins {
    invariant every resistor: Resistor {
      @count_of(resistor) == max((old self).count_of(resistor) - amount_in(bins[..at], resistor), 0)
    }

    invariant every resistor: Resistor {
      @counts.has(resistor)
        == ((old @counts).has(resistor)
          and (before.counts.has(resistor)
            or not is_among(bins[..at], resistor)
            or @count_of(resistor) > 0))
    }

    left = max(@count_of(bin.resistor) - bin.count, 0)
    if left == 0 and not before.counts.has(bin.resistor) {
      @remove(bin.resistor)
    } else {
      @recount(bin.resistor, left)
    }
  }
}

// If nothing has changed in between, an Undo leaves the drawer as it was.
pub fn addition_is_undone(before: Drawer, bins: [Bin]) -> Bool {
  claim result

  var drawer = copy before
  drawer.add(bins) catch _ { return true }
  drawer.take_back(bins, before)
  drawer == before
}

// A list may name a resistor more than once.
spec fn amount_in(bins: [Bin], resistor: Resistor) -> Int {
  bins.sum(bin => if bin.resistor == resistor { Int(bin.count) } else { 0 })
}

spec fn is_among(bins: [Bin], resistor: Resistor) -> Bool {
  bins.any(bin => bin.resistor == resistor)
}

spec fn Drawer.has_room_for(self, bins: [Bin]) -> Bool {
  @counts.size + @new_kinds_in(bins) <= max_kinds and every bin in bins {
    @count_of(bin.resistor) + amount_in(bins, bin.resistor) <= max_count
  }
}

spec fn Drawer.new_kinds_in(self, bins: [Bin]) -> Int {
  last = bins.last() else return 0
  rest = bins[..bins.size - 1]
  @new_kinds_in(rest)
    + if @counts.has(last.resistor) or is_among(rest, last.resistor) { 0 } else { 1 }
}
