import ./samples { drawer_of, ohms }

test "both halves draw on the same stock" {
  divider = Divider { top: :series(ohms(100), ohms(100)), bottom: :single(ohms(100)) }
  expect not drawer_of([(ohms(100), 2)]).can_build(divider)
  expect drawer_of([(ohms(100), 3)]).can_build(divider)
}

test "the same value in another tolerance is another resistor" {
  divider = Divider { top: :single(ohms(100)), bottom: :single(ohms(100)) }
  expect not drawer_of([(ohms(100), 1), (ohms(100, tolerance: :five_percent), 9)])
    .can_build(divider)
}

test "resistors of one kind share a bin, and bins are in order of value" {
  drawer = drawer_of([(ohms(470), 2), (ohms(100), 1), (ohms(470), 3)])
  expect drawer.bins().map(bin => (bin.resistor, Int(bin.count)))
    == [(ohms(100), 1), (ohms(470), 5)]
}

test "an addition that overfills a bin adds nothing" {
  var drawer = drawer_of([(ohms(100), max_count)])
  bins = [Bin { resistor: ohms(220), count: 1 }, Bin { resistor: ohms(100), count: 1 }]
  expect drawer.add(bins) fails Overfull.too_many_of(_)
  expect drawer.count_of(ohms(220)) == 0
}

test "a full drawer takes more of what it has, but no new kind" {
  var drawer = drawer_of(List.filled_by(max_kinds, i => (ohms(i + 1), 1)))
  drawer.add([Bin { resistor: ohms(1), count: 1 }])
  expect drawer.add([Bin { resistor: ohms(999), count: 1 }]) fails Overfull.too_many_kinds
}

test "recounting a removed resistor doesn't bring it back" {
  var drawer = drawer_of([(ohms(100), 1)])
  drawer.remove(ohms(100))
  drawer.recount(ohms(100), 4)
  expect drawer.bins().is_empty()
}

test "taking an addition back leaves the drawer as it was" (first: [Bin], second: [Bin]) {
  var before = Drawer()
  before.add(first) catch _ { return }
  var drawer = copy before
  drawer.add(second + first) catch _ { return }
  drawer.take_back(second + first, before)
  expect drawer.bins() == before.bins()
}
