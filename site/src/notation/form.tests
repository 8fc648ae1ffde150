test "the examples make a circuit" {
  expect Form().circuit() == Circuit {
    battery: Battery { empty: 3000, full: 4200, microamp_hours: 1_200_000 },
    input: Input {
      safe_max: 3300,
      full_scale: 3300,
      milliohms: 10_000_000_000,
      bits: 12,
      error_millisteps: 2000,
    },
    max_nanoamps: 20_000,
    rating: :quarter,
  }
}

test "a blank full scale follows the safe maximum, and a typed one doesn't" {
  var form = Form()
  form.set(:safe_max, "5")
  expect form.circuit()?.input.full_scale == 5000
  form.set(:full_scale, "1.1")
  expect form.circuit()?.input.full_scale == 1100 and form.circuit()?.input.safe_max == 5000
}

type Entry = Int where 0 <= it <= 8

test "there's a circuit just when no field has a problem" (edits: [(Field, Entry)]) {
  var form = Form()
  for (field, entry) in edits {
    form.set(field, ["", "0", "0.001", "5", "33", "1000", "1001", "10k", "-1"][entry])
    expect (form.circuit() is none) == Field.all.any(it => form.problem(it) is not none)
  }
}
