test "the examples make a circuit" {
  expect Form().circuit() == Circuit {
    battery: Battery { empty: 3000, full: 4200, microamp_hours: 1_200_000 },
    input: Input {
      safe_max: 3300,
      full_scale: 3300,
      milliohms: 10_000_000_000,
      bits: 12,
      error_millisteps: 2000,
    },
    max_nanoamps: 20_000,
    rating: :quarter,
    voltage_rating: 200_000,
  }
}

test "a blank full scale follows the safe maximum, and a typed one doesn't" {
  var form = Form()
  form.set(:safe_max, "5")
  expect form.circuit()?.input.full_scale == 5000
  form.set(:full_scale, "1.1")
  expect form.circuit()?.input.full_scale == 1100 and form.circuit()?.input.safe_max == 5000
}

test "a blank voltage rating follows the power rating, and a typed one doesn't" {
  var form = Form()
  for at, rating in Rating.all {
    form.rating = rating
    form.set(:voltage_rating, " ")
    expect form.circuit()?.voltage_rating == [50, 50, 150, 200, 200, 200][at] * 1000
    form.set(:voltage_rating, "75")
    expect form.circuit()?.voltage_rating == 75_000
  }
}

test "a voltage rating runs from a millivolt to 10,000 V" {
  ratings = ["0.001", "10000", "0.0009", "10000.001", "3.0001"].map(text => {
    var form = Form()
    form.set(:voltage_rating, text)
    Int(form.circuit()?.voltage_rating else 0)
  })

  expect ratings == [1, 10_000_000, 0, 0, 0]
}

type Entry = Int where 0 <= it <= 8

test "there's a circuit just when no field has a problem" (edits: [(Field, Entry)]) {
  var form = Form()
  for (field, entry) in edits {
    form.set(field, ["", "0", "0.001", "5", "33", "1000", "1001", "10k", "-1"][entry])
    expect (form.circuit() is none) == Field.all.any(it => form.problem(it) is not none)
  }
}

fn thousandths(count: Int) -> Text { "{count / 1000}.{(count % 1000).zero_pad(3)}" }

test "every field reaches its own place in the circuit, to the last digit" (circuit: Circuit) {
  var form = Form()
  form.set(:empty, thousandths(circuit.battery.empty))
  form.set(:full, thousandths(circuit.battery.full))
  form.set(:capacity, thousandths(circuit.battery.microamp_hours))
  form.set(:safe_max, thousandths(circuit.input.safe_max))
  form.set(:resistance, thousandths(circuit.input.milliohms))
  form.set(:full_scale, thousandths(circuit.input.full_scale))
  form.set(:bits, "{circuit.input.bits}")
  form.set(:adc_error, thousandths(circuit.input.error_millisteps))
  form.set(:leakage, thousandths(circuit.input.leakage))
  form.set(:reference_error, thousandths(circuit.input.reference_error))
  form.set(:highest_resistance, circuit.input.highest_milliohms.map(it => thousandths(it)) else "")
  form.set(:max_drain, thousandths(circuit.max_nanoamps))
  form.set(:voltage_rating, thousandths(circuit.voltage_rating))
  form.rating = circuit.rating
  expect form.circuit()
    == if 500 <= circuit.input.error_millisteps <= 1_000_000 { some(circuit) } else { none }
}

// A preset that was too low would make an unsafe divider look safe.
test "each common battery fills in its own voltages" {
  ranges = CommonBattery.all.map(battery => {
    var form = Form()
    form.use_battery(battery)
    (Int(form.circuit()?.battery.empty else 0), Int(form.circuit()?.battery.full else 0))
  })

  expect ranges == [(3000, 4200), (6000, 8400), (3600, 6600), (10_500, 14_800), (39_000, 54_600)]
}
