import ../rules/samples { circuit_of, pair }

test "a drain that's just over its limit isn't written as the limit" {
  // It's 20.007 µA.
  expect reason(:drain, pair(100_000, 100_000), Drawer(), circuit_of(3942, 3300, max_microamps: 20))
    == "It could drain 20.01 µA, which is over your limit of 20.00 µA."
}

test "a refused drain always reads differently from its limit" (
  divider: Divider,
  circuit: Circuit,
) {
  max_nanoamps = drain.nanoamps(divider, circuit) - 1
  if max_nanoamps == 0 { return }
  sentence = reason(:drain, divider, Drawer(), Circuit { ..circuit, max_nanoamps })
  (drawn, limit) =
    sentence.replace("It could drain ", "").cut_text(", which is over your limit of ")
  expect limit is some(text) and text != "{drawn}."
}
