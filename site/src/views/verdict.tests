import ../rules/breadboard { most_volts }
import ../rules/circuit { VoltageRating }
import ../rules/samples { circuit_of, pair }

test "a drain that's just over its limit isn't written as the limit" {
  // It's 20.007 µA.
  expect reason(:drain, pair(100_000, 100_000), Drawer(), circuit_of(3942, 3300, max_microamps: 20))
    == "It could drain 20.01 µA, which is over your limit of 20.00 µA."
}

test "a refused drain always reads differently from its limit" (
  divider: Divider,
  circuit: Circuit,
) {
  max_nanoamps = drain.nanoamps(divider, circuit) - 1
  if max_nanoamps == 0 { return }
  sentence = reason(:drain, divider, Drawer(), Circuit { ..circuit, max_nanoamps })
  (drawn, limit) =
    sentence.replace("It could drain ", "").cut_text(", which is over your limit of ")
  expect limit is some(text) and text != "{drawn}."
}

test "a refused voltage names the resistor that sees most, and reads differently from the rating" (
  divider: Divider,
  circuit: Circuit,
) {
  nanovolts = voltage.nanovolts_in_each(divider, circuit).max() else 0
  voltage_rating = VoltageRating.of((nanovolts - 1) / 1_000_000) else return
  sentence = reason(:voltage, divider, Drawer(), Circuit { ..circuit, voltage_rating })
  (named, some(rest)) = sentence.cut_text(" can see ") else panic("it doesn't say what's seen")
  (seen, rating) = rest.cut_text(", which is over its voltage rating of ")
  expect rating is some(text) and text != "{seen}."

  volts = most_volts(divider, circuit)
  place = (named[1..2].to_int() else 0) - 1
  expect named == "R{place + 1} ({show.name(divider.resistors()[place])})"
  expect volts.all(other => other <= volts[place] + 2e-9)
}
