import ../kits { Kit }

// The search stops early on the strength of both. A parallel pair of unlike tolerances reaches
// further down than up, so each side is looked at.
test "a group is in order, and none of its halves is tighter than it says" {
  var drawer = Drawer()
  drawer.add(Kit.e24.bins(:ten_percent, 2) + Kit.e12.bins(:tenth_percent, 2))
  for group in grouped(drawer) {
    var previous = 0.0
    for candidate in group.candidates {
      span = candidate.span
      expect span.nominal >= previous
      expect span.low <= span.nominal * (1.0 - group.tolerance)
      expect span.high >= span.nominal * (1.0 + group.tolerance)
      previous = span.nominal
    }
  }
}
