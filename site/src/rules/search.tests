import ../kits { Kit }
import ./circuit { Rating }
import ./drawer { Bin, max_kinds }
import ./figures { Figures }
import ./generators {
  Case, Setting, Stocked, any_circuit, bagged_drawer, circuit_with, detailed_circuit, draw_cases,
  drawer_with, jumbled_drawer, one_of,
}
import ./obstacle
import ./resistor { Resistor, Tolerance }
import ./safety
import ./samples { circuit_of, drawer_for, drawer_of, ohms, pair, round_error_circuit }
import ./slow_search { expect_the_best }

fn best(drawer: Drawer, circuit: Circuit, max_parts: PartLimit) -> Shortlist {
  run(drawer, halves.grouped(drawer), circuit).with_at_most(max_parts)
}

// Returns the list with all four parts allowed.
fn compare_with_slow_search(drawer: Drawer, circuit: Circuit) -> Shortlist {
  groups = halves.grouped(drawer)
  results = run(drawer, groups, circuit)
  for parts in 2..=4 {
    expect_the_best(results.with_at_most(parts), drawer, circuit, parts)
    expect (any_accepted(drawer, groups, circuit, parts) is none)
      == results.with_at_most(parts).entries.is_empty()
  }

  results.four
}

fn compare_each(cases: [Case]) -> List<Shortlist> {
  cases.map(it => compare_with_slow_search(it.drawer, it.circuit))
}

// The search skips the most once its list is full, so the tests below expect enough of those.
fn is_full(list: Shortlist) -> Bool { list.entries.size == 8 }

// Does what the page does, and returns the list with all four parts allowed.
fn search_and_advise(drawer: Drawer, circuit: Circuit) -> Shortlist {
  groups = halves.grouped(drawer)
  results = run(drawer, groups, circuit)
  if results.two.entries.is_empty() {
    expect (obstacle.find(drawer, groups, circuit) is :part_limit(_))
      != results.four.entries.is_empty()
  }

  results.four
}

// A full drawer makes 1.6 billion dividers. Any search that has to look at many of them for some
// kind of drawer is caught by this limit, so don't raise it.
test "no kind of full drawer makes the search or the advice slow" {
  set_time_limit(60s)
  cases = draw_cases(seed: each(1..=4), count: 40, (edit rng) => Case {
    drawer: bagged_drawer(edit rng, max_kinds),
    circuit: detailed_circuit(edit rng),
  })

  expect cases.map(it => search_and_advise(it.drawer, it.circuit)).count(is_full) >= 15
}

test "the search finds what trying everything finds" (stock: [Stocked; 5], setting: Setting) {
  _ = compare_with_slow_search(drawer_with(stock), circuit_with(setting))
}

test "the search finds the best at the far ends of every range" (
  resistors: [Resistor; 3],
  circuit: Circuit,
) {
  _ = compare_with_slow_search(drawer_of(resistors.map(it => (it, 2))), circuit)
}

test "the search finds the best in jumbled drawers of dozens of kinds" {
  set_time_limit(120s)
  cases = draw_cases(seed: 1, count: 150, (edit rng) => Case {
    drawer: jumbled_drawer(edit rng, 12 + rng.below(50)),
    circuit: any_circuit(edit rng),
  })

  expect compare_each(cases).count(is_full) >= 120
}

test "the search finds the best in bags of close values, where most dividers tie" {
  set_time_limit(120s)
  cases = draw_cases(seed: 7, count: 100, (edit rng) => Case {
    drawer: bagged_drawer(edit rng, 8 + rng.below(5)),
    circuit: detailed_circuit(edit rng),
  })

  expect compare_each(cases).count(is_full) >= 30
}

test "the search finds the best with an E24 kit on top of the example drawer" {
  set_time_limit(120s)
  var drawer = kits.example_drawer()
  drawer.add(Kit.e24.bins(:one_percent, 2))
  expect is_full(compare_with_slow_search(drawer, circuit_of(4200, 3300, max_microamps: 20)))
  expect is_full(compare_with_slow_search(drawer, circuit_of(54_600, 3300, max_microamps: 100)))
}

test "the search finds the best where many errors have just two figures" {
  var drawer = Drawer()
  drawer.add(
    Kit.e24.bins(:ten_percent, 2).filter(bin => 1_000_000 <= bin.resistor.milliohms <= 33_000_000)
  )
  var circuit = round_error_circuit()
  circuit.input.safe_max = 551
  expect is_full(compare_with_slow_search(drawer, circuit))
}

test "the search finds the best where heat is what limits the choice" {
  set_time_limit(120s)
  var drawer = Drawer()
  drawer.add(Kit.e6.bins(:one_percent, 4))
  for (full, safe_max) in [(300_000, 3300), (54_600, 3300), (14_800, 10_000), (9000, 10_000)] {
    var circuit = circuit_of(full, safe_max, max_microamps: 1_000_000)
    circuit.input.milliohms = 10_000_000
    circuit.rating = :sixteenth
    expect is_full(compare_with_slow_search(drawer, circuit))
  }
}

test "the search finds the best where all need one large resistor, or a heavy load heats the top" {
  set_time_limit(120s)
  cases = draw_cases(seed: 2, count: 60, (edit rng) => {
    var drawer = jumbled_drawer(edit rng, 25)
    large = ohms(22_000_000, tolerance: one_of(edit rng, Tolerance.all))
    drawer.add([Bin { resistor: large, count: 1 + rng.below(2) }])
    var circuit = any_circuit(edit rng)
    (circuit.max_nanoamps, circuit.input.milliohms) =
      one_of(edit rng, [(circuit.battery.full / 15, 1_000_000_000_000), (1_000_000_000, 10_000)])
    Case { drawer, circuit }
  })

  expect compare_each(cases).count(is_full) >= 50
}

test "the search finds the best where the voltage rating is what limits the choice" {
  set_time_limit(120s)
  cases = draw_cases(seed: 3, count: 150, (edit rng) => {
    drawer = jumbled_drawer(edit rng, 12 + rng.below(30))
    var circuit = any_circuit(edit rng)
    circuit.voltage_rating = circuit.battery.full * (25 + rng.below(60)) / 100
    Case { drawer, circuit }
  })

  lists = compare_each(cases)
  expect lists.count(is_full) >= 70 and lists.count(it => it.entries.is_empty()) >= 10
}

test "the search finds the best where the pin leaks, and the reference may be off too" {
  set_time_limit(120s)
  cases = draw_cases(seed: 4, count: 100, (edit rng) => {
    drawer = jumbled_drawer(edit rng, 12 + rng.below(20))
    var circuit = any_circuit(edit rng)
    circuit.input.leakage = (1 + rng.below(10)) * 10.pow(rng.below(6))
    circuit.input.reference_error = one_of(edit rng, [0, 0, 100, 2000, 20_000])
    Case { drawer, circuit }
  })

  expect compare_each(cases).count(is_full) >= 70
}

test "the search finds the best where the firmware corrects for the load" {
  set_time_limit(120s)
  cases = draw_cases(seed: 6, count: 100, (edit rng) => {
    drawer = jumbled_drawer(edit rng, 12 + rng.below(20))
    var circuit = any_circuit(edit rng)
    circuit.input.highest_milliohms =
      circuit.input.milliohms * one_of(edit rng, [10, 10, 12, 30, 1000]) / 10
    circuit.input.leakage = one_of(edit rng, [0, 0, 100, 5000])
    circuit.input.reference_error = one_of(edit rng, [0, 0, 100, 2000])
    Case { drawer, circuit }
  })

  expect compare_each(cases).count(is_full) >= 70
}

// A top can then be too large as well as too small.
test "the search finds the best where the pin can lift the output above the battery" {
  cases = draw_cases(seed: 5, count: 100, (edit rng) => {
    drawer = drawer_of(
      jumbled_drawer(edit rng, 60)
        .bins()
        .filter(bin => 30_000_000 < bin.resistor.milliohms < 300_000_000)
        .map(bin => (bin.resistor, Int(bin.count)))
    )
    var circuit = circuit_of(3000, 3100 + rng.below(3000))
    circuit.input.leakage = 50_000 + rng.below(200_000)
    Case { drawer, circuit }
  })

  lifted = compare_each(cases).count(
    list => list.entries.any(it => safety.peak_nanovolts(it.divider, list.circuit) > 3_000_000_000)
  )

  expect lifted >= 30
}

test "dividers that tie are in the same order, whichever way round the drawer was filled" {
  stock = List.filled_by(30, i => (ohms(99_000 + 10 * i), 1))
  circuit = circuit_of(4200, 3300)
  listed = best(drawer_of(stock), circuit, 4).entries
  expect Set.of(listed.map(it => it.score)).size < listed.size
  expect listed == best(drawer_of(stock.reversed()), circuit, 4).entries
}

test "one resistor makes no divider, and two of it do" {
  expect best(Drawer(), circuit_of(4200, 3300), 4).entries.is_empty()
  expect best(drawer_of([(ohms(10_000), 1)]), circuit_of(4200, 3300), 4).entries.is_empty()
  expect best(drawer_of([(ohms(10_000), 2)]), circuit_of(4200, 3300), 4).entries
      .map(it => it.divider)
    == [pair(10_000, 10_000)]
}

test "pairs are used when singles aren't safe" {
  part = ohms(10_000)
  drawer = drawer_of([(part, 4)])
  expect best(drawer, circuit_of(15_000, 3300), 3).entries.is_empty()
  expect best(drawer, circuit_of(15_000, 3300), 4).entries.map(it => it.divider)
    == [Divider { top: :series(part, part), bottom: :parallel(part, part) }]
}

test "a divider that's safe by a millivolt is found, and one that reaches the limit isn't" {
  drawer = drawer_of([(ohms(10_000), 2)])
  expect best(drawer, circuit_of(10_000, 5051), 4).entries.size == 1
  expect best(drawer, circuit_of(10_000, 5050), 4).entries.is_empty()
}

// Whether the search finds the divider in a drawer of just its own resistors.
fn is_found(divider: Divider, circuit: Circuit) -> Bool {
  drawer = drawer_for(divider)
  is_listed = best(drawer, circuit, 4).entries.any(it => it.divider == divider)
  expect not is_listed or any_accepted(drawer, halves.grouped(drawer), circuit, 4) is not none
  is_listed
}

type Scale = Int where 23 <= it <= 60

test "a drain that's exactly on its limit is found, and not with a nanoamp less" (
  top: Scale,
  bottom: Scale,
  current: Scale,
) {
  divider = Divider {
    top: :single(ohms(top * 1000, tolerance: :ten_percent)),
    bottom: :single(ohms(bottom * 1000, tolerance: :ten_percent)),
  }

  // The input halves the bottom, so the battery sees 900 Ω for each `top` and 450 Ω for each
  // `bottom`.
  var circuit = circuit_of((18 * top + 9 * bottom) * current, 999_000, max_microamps: 20 * current)
  circuit.input.milliohms = bottom * 900_000
  expect is_found(divider, circuit)
  circuit.max_nanoamps -= 1
  expect not is_found(divider, circuit)
}

test "a heat that's exactly on its limit is found, and not with a millivolt more" (
  decivolts: Scale,
  rating: Rating,
) {
  // That many tenths of a volt put half of the rating into the bottom, and less into the top.
  milliohms = 20 * decivolts * decivolts * 1_000_000 / rating.microwatts
  for tenths in 1..=9 {
    divider = Divider {
      top: :single(Resistor { milliohms: milliohms * tenths / 10, tolerance: :one_percent }),
      bottom: :single(Resistor { milliohms, tolerance: :one_percent }),
    }

    var circuit = circuit_of(decivolts * 10 * (10 + tenths), 999_000, max_microamps: 1_000_000)
    circuit.rating = rating
    expect is_found(divider, circuit)
    circuit.battery.full += 1
    expect not is_found(divider, circuit)
  }
}

test "a voltage that's exactly the rating is found, and not at a millivolt less" (
  top: Scale,
  bottom: Scale,
  size: Scale,
) {
  divider = Divider {
    top: :single(ohms(top * 1000, tolerance: :ten_percent)),
    bottom: :single(ohms((top + bottom) * 1000, tolerance: :ten_percent)),
  }

  // With no load the bottom sees most, when it's high and the top is low.
  var circuit =
    circuit_of((9 * top + 11 * (top + bottom)) * size, 999_000, max_microamps: 1_000_000)
  circuit.rating = :one
  circuit.voltage_rating = 11 * (top + bottom) * size
  expect is_found(divider, circuit)
  circuit.voltage_rating -= 1
  expect not is_found(divider, circuit)
}

test "a resistor that adds nothing isn't suggested" {
  drawer = drawer_of([(ohms(10_000), 2), (ohms(1), 1)])
  expect best(drawer, circuit_of(4200, 3300), 3).entries[0].divider == pair(10_000, 10_000)
  expect not best(drawer, circuit_of(4200, 3300), 3).entries
    .any(it => it.divider.top is :series(_, _) and it.divider.uses(ohms(1)) > 0)
}

// In floats the first came out as 21%, and the second as 20%.
test "a divider isn't beaten by its own copy in more parts" {
  drawer = drawer_of([27_000, 3000, 1800, 1200].map(it => (ohms(it, tolerance: :ten_percent), 1)))
  var circuit = round_error_circuit()
  circuit.max_nanoamps = 171_000
  found = best(drawer, circuit, 3).entries
    .filter(it => Figures.of(it.divider, circuit).marked_ratio().is_near(0.1, 1e-9))
  expect found.map(it => (it.score.error_ppm, it.score.parts)) == [(200_000, 2), (200_000, 3)]
}
