import ./samples { circuit_of, drawer_of, ohms, pair }

test "of two equally accurate dividers, the one with fewer parts is first, though it drains more" {
  drawer = drawer_of([(ohms(5000), 2), (ohms(10_000), 4)])
  four_parts = Divider {
    top: :series(ohms(10_000), ohms(10_000)),
    bottom: :series(ohms(10_000), ohms(10_000)),
  }

  var circuit = circuit_of(4200, 3300)
  circuit.input.milliohms = 1_000_000_000_000
  var list = Shortlist(drawer, circuit)
  list.offer(four_parts)
  list.offer(pair(5000, 5000))
  expect list.entries.map(entry => entry.score.error_ppm) == [11_000, 11_000]
  expect list.entries.map(entry => entry.divider) == [pair(5000, 5000), four_parts]
}

test "an unsafe divider, or one that isn't in the drawer, is turned away" {
  var list = Shortlist(drawer_of([(ohms(1000), 1), (ohms(10_000), 1)]), circuit_of(4200, 3300))
  list.offer(pair(1000, 10_000))
  list.offer(pair(10_000, 10_000))
  expect list.entries.is_empty()
}

test "a full list drops its worst" {
  tops = List.filled_by(12, i => 15_000 - i * 1000)
  drawer = drawer_of(tops.map(top => (ohms(top), 2)))
  var list = Shortlist(drawer, circuit_of(4200, 3300))
  for top in tops { list.offer(pair(top, 10_000)) }

  // 9 kΩ and 10 kΩ are both good to 1.1%, and 11 kΩ and 12 kΩ to 1.2%, so the drain decides.
  expect list.entries.map(entry => entry.divider)
    == [4, 5, 6, 7, 8, 10, 9, 12].map(top => pair(top * 1000, 10_000))
}
