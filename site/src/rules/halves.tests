import ../kits { Kit }

// Otherwise cutting one in two wouldn't leave halves that are more alike.
test "a group is in order" {
  var drawer = Drawer()
  drawer.add(Kit.e24.bins(:ten_percent, 2) + Kit.e12.bins(:tenth_percent, 2))
  for group in grouped(drawer) {
    var previous = 0.0
    for candidate in group.candidates {
      expect candidate.extremes.smallest_marked >= previous
      previous = candidate.extremes.smallest_marked
    }
  }
}
