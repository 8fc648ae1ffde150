import ./breadboard { most_volts }
import ./divider { Divider }
import ./drawer { Bin, Drawer }
import ./resistor { Resistor }

test "a half's ballast is what keeps it at the rating" (
  half: Half,
  other: Resistor,
  circuit: Circuit,
) {
  corners = most_volts(Divider { top: :single(other), bottom: half }, circuit)
  (most, ohms) = (corners[1..].max() else 0.0, Span.of(:single(other)).low)
  expect peak_volts(half, ohms, circuit).is_near(most, most * 1e-12)
  rating = volts(circuit.voltage_rating)
  if not most.is_near(rating, rating * 1e-8) {
    expect (ohms_for(half, circuit) <= ohms) == (most < rating)
  }
}

test "the jumps pass over just the halves that need more" (
  resistors: [Resistor; 6],
  circuit: Circuit,
) {
  var drawer = Drawer()
  drawer.add(resistors.map(resistor => Bin { resistor, count: 2 }))
  for group in halves.grouped(drawer) {
    ballasts = Ballasts.of(group, circuit)
    for ohms in ballasts.ohms {
      for from in 0..=ballasts.ohms.size {
        expect ballasts.first_met(from, ohms)
          == ballasts.ohms[from..].find_where(it => it <= ohms).map(at => from + at)
      }
    }
  }
}
