import random
import ../kits { Kit }
import ./circuit { Rating }
import ./drawer { Bin, max_kinds }
import ./figures { Figures }
import ./obstacle
import ./resistor { Resistor, Tolerance }
import ./safety
import ./samples { circuit_of, drawer_for, drawer_of, ohms, pair, round_error_circuit }
import ./slow_search { expect_the_best }

fn best(drawer: Drawer, circuit: Circuit, max_parts: PartLimit) -> Shortlist {
  run(drawer, halves.grouped(drawer), circuit).with_at_most(max_parts)
}

// Returns how many dividers are listed with all four parts allowed.
fn compare_with_slow_search(drawer: Drawer, circuit: Circuit) -> Int {
  groups = halves.grouped(drawer)
  results = run(drawer, groups, circuit)
  for parts in 2..=4 {
    expect_the_best(results.with_at_most(parts), drawer, circuit, parts)
    expect (any_accepted(drawer, groups, circuit, parts) is none)
      == results.with_at_most(parts).entries.is_empty()
  }

  results.four.entries.size
}

type Few = Int where 0 <= it <= 4
type Pick = Int where 0 <= it <= 5
data Stocked { value: Pick, decade: Few, tolerance: Tolerance, count: Few }

data Setting {
  battery: Pick,
  load: Pick,
  drain: Pick,
  bits: Pick,
  full_scale: Pick,
  rating: Rating,
  voltage_rating: Pick = 0,
}

fn drawer_with(stock: [Stocked]) -> Drawer {
  drawer_of(
    stock.map(
      it => (
        ohms([100, 150, 220, 330, 470, 680][it.value] * 10.pow(it.decade), tolerance: it.tolerance),
        Int(it.count),
      )
    )
  )
}

fn circuit_with(setting: Setting) -> Circuit {
  var circuit = circuit_of(
    [4200, 6600, 9000, 14_700, 54_600, 3000][setting.battery],
    3300,
    max_microamps: [1_000_000, 10_000, 1000, 100, 20, 2][setting.drain],
  )

  circuit.input.milliohms = 10.pow(12 - setting.load)
  circuit.rating = setting.rating
  circuit.input.bits = [12, 10, 8, 16, 24, 4][setting.bits]
  circuit.input.full_scale = [3300, 3300, 3300, 5000, 2500, 1100][setting.full_scale]
  circuit.voltage_rating =
    circuit.battery.full * [1000, 95, 70, 51, 45, 34][setting.voltage_rating] / 100
  circuit
}

// Resistors from 10 Ω to 9.1 MΩ in any tolerance, many of which are nearly used up.
fn jumbled_drawer(edit rng: random.Rng, kinds: Int) -> Drawer {
  values = Kit.e24.bins(:one_percent, 1).map(bin => bin.resistor.milliohms / 1000)
  var stock = List<(Resistor, Int)>()
  for _ in 0..kinds {
    value = values[rng.below(values.size - 1)] * [1, 10][rng.below(2)]
    stock.push(
      (ohms(value, tolerance: Tolerance.all[rng.below(6)]), [0, 1, 1, 2, 3, 10][rng.below(6)])
    )
  }

  drawer_of(stock)
}

// Up to four bags, each of one tolerance. A bag's values may be as close as measured ones, or a
// step of E96 or E24 apart.
fn bagged_drawer(edit rng: random.Rng, kinds: Int) -> Drawer {
  var stock = List<(Resistor, Int)>()
  for bags_left in reverse 0..1 + rng.below(4) {
    room = kinds - stock.size
    size = if bags_left == 0 { room } else { [1, room / 8, room / 2][rng.below(3)] }
    (tolerance, count) = (Tolerance.all[rng.below(6)], [1, 1, 2, 10][rng.below(4)])
    steps_to_double = [1_000_000, 10_000, 1000, 41, 41, 10][rng.below(6)]
    var milliohms = (10 + rng.below(90)) * 10.pow(2 + rng.below(8))
    for _ in 0..size {
      stock.push((Resistor { milliohms, tolerance }, count))
      milliohms += 1 + milliohms / steps_to_double
      if milliohms > 100_000_000_000 { milliohms /= 100_000_000 }
    }
  }

  drawer_of(stock)
}

fn any_circuit(edit rng: random.Rng) -> Circuit {
  var circuit = circuit_with(Setting {
    battery: rng.below(6),
    load: rng.below(6),
    drain: rng.below(6),
    bits: rng.below(6),
    full_scale: rng.below(6),
    rating: Rating.all[rng.below(6)],
  })

  circuit.battery.full += rng.below(3000)
  circuit.input.error_millisteps += rng.below(4000)
  circuit
}

// Each field that can be left blank is filled in about half of the time.
fn detailed_circuit(edit rng: random.Rng) -> Circuit {
  var circuit = any_circuit(edit rng)
  if rng.below(2) == 0 {
    circuit.input.highest_milliohms = circuit.input.milliohms * [1, 1, 3][rng.below(3)]
  }

  circuit.input.leakage = [0, 0, 100, 50_000][rng.below(4)]
  circuit.input.reference_error = [0, 0, 2000, 20_000][rng.below(4)]
  if rng.below(2) == 0 {
    circuit.voltage_rating = circuit.battery.full * (25 + rng.below(75)) / 100
  }

  circuit
}

// A full drawer makes 1.6 billion dividers. Any search that has to look at many of them for some
// kind of drawer is caught by this limit, so don't raise it.
test "no kind of full drawer makes the search or the advice slow" {
  set_time_limit(60s)
  var rng = random.new(each(1..=4)), full_lists = 0
  for _ in 0..40 {
    (drawer, circuit) = (bagged_drawer(edit rng, max_kinds), detailed_circuit(edit rng))
    groups = halves.grouped(drawer)
    results = run(drawer, groups, circuit)
    if results.four.entries.size == 8 { full_lists += 1 }
    if results.two.entries.is_empty() {
      expect (obstacle.find(drawer, groups, circuit) is :part_limit(_))
        != results.four.entries.is_empty()
    }
  }

  expect full_lists >= 15
}

test "the search finds what trying everything finds" (stock: [Stocked; 5], setting: Setting) {
  _ = compare_with_slow_search(drawer_with(stock), circuit_with(setting))
}

test "it does so at the far ends of every range too" (resistors: [Resistor; 3], circuit: Circuit) {
  _ = compare_with_slow_search(drawer_of(resistors.map(it => (it, 2))), circuit)
}

test "it does so in jumbled drawers of dozens of kinds" {
  set_time_limit(120s)
  var rng = random.new(1), full_lists = 0
  for _ in 0..150 {
    drawer = jumbled_drawer(edit rng, 12 + rng.below(50))
    if compare_with_slow_search(drawer, any_circuit(edit rng)) == 8 { full_lists += 1 }
  }

  // The search skips the most once its list is full.
  expect full_lists >= 120
}

test "it does so in bags of close values, where most dividers tie" {
  set_time_limit(120s)
  var rng = random.new(7), full_lists = 0
  for _ in 0..100 {
    drawer = bagged_drawer(edit rng, 8 + rng.below(5))
    if compare_with_slow_search(drawer, detailed_circuit(edit rng)) == 8 { full_lists += 1 }
  }

  expect full_lists >= 30
}

test "it does so with an E24 kit on top of the example drawer" {
  set_time_limit(120s)
  var drawer = kits.example_drawer()
  drawer.add(Kit.e24.bins(:one_percent, 2))
  expect compare_with_slow_search(drawer, circuit_of(4200, 3300, max_microamps: 20)) == 8
  expect compare_with_slow_search(drawer, circuit_of(54_600, 3300, max_microamps: 100)) == 8
}

test "it does so where many errors have just two figures" {
  var drawer = Drawer()
  drawer.add(
    Kit.e24.bins(:ten_percent, 2).filter(bin => 1_000_000 <= bin.resistor.milliohms <= 33_000_000)
  )
  var circuit = round_error_circuit()
  circuit.input.safe_max = 551
  expect compare_with_slow_search(drawer, circuit) == 8
}

test "it does so where heat is what limits the choice" {
  set_time_limit(120s)
  var drawer = Drawer()
  drawer.add(Kit.e6.bins(:one_percent, 4))
  for (full, safe_max) in [(300_000, 3300), (54_600, 3300), (14_800, 10_000), (9000, 10_000)] {
    var circuit = circuit_of(full, safe_max, max_microamps: 1_000_000)
    circuit.input.milliohms = 10_000_000
    circuit.rating = :sixteenth
    expect compare_with_slow_search(drawer, circuit) == 8
  }
}

test "it does so where one large resistor is in every divider, or a heavy load heats the top" {
  set_time_limit(120s)
  var rng = random.new(2), full_lists = 0
  for _ in 0..60 {
    var drawer = jumbled_drawer(edit rng, 25)
    large = ohms(22_000_000, tolerance: Tolerance.all[rng.below(6)])
    drawer.add([Bin { resistor: large, count: 1 + rng.below(2) }])
    var circuit = any_circuit(edit rng)
    (circuit.max_nanoamps, circuit.input.milliohms) =
      [(circuit.battery.full / 15, 1_000_000_000_000), (1_000_000_000, 10_000)][rng.below(2)]
    if compare_with_slow_search(drawer, circuit) == 8 { full_lists += 1 }
  }

  expect full_lists >= 50
}

test "it does so where the voltage rating is what limits the choice" {
  set_time_limit(120s)
  var rng = random.new(3), full_lists = 0, empty_lists = 0
  for _ in 0..150 {
    drawer = jumbled_drawer(edit rng, 12 + rng.below(30))
    var circuit = any_circuit(edit rng)
    circuit.voltage_rating = circuit.battery.full * (25 + rng.below(60)) / 100
    listed = compare_with_slow_search(drawer, circuit)
    if listed == 8 { full_lists += 1 }
    if listed == 0 { empty_lists += 1 }
  }

  expect full_lists >= 70 and empty_lists >= 10
}

test "it does so where the pin leaks, and the reference may be off too" {
  set_time_limit(120s)
  var rng = random.new(4), full_lists = 0
  for _ in 0..100 {
    drawer = jumbled_drawer(edit rng, 12 + rng.below(20))
    var circuit = any_circuit(edit rng)
    circuit.input.leakage = (1 + rng.below(10)) * 10.pow(rng.below(6))
    circuit.input.reference_error = [0, 0, 100, 2000, 20_000][rng.below(5)]
    if compare_with_slow_search(drawer, circuit) == 8 { full_lists += 1 }
  }

  expect full_lists >= 70
}

test "it does so where the firmware corrects for the load" {
  set_time_limit(120s)
  var rng = random.new(6), full_lists = 0
  for _ in 0..100 {
    drawer = jumbled_drawer(edit rng, 12 + rng.below(20))
    var circuit = any_circuit(edit rng)
    circuit.input.highest_milliohms =
      circuit.input.milliohms * [10, 10, 12, 30, 1000][rng.below(5)] / 10
    circuit.input.leakage = [0, 0, 100, 5000][rng.below(4)]
    circuit.input.reference_error = [0, 0, 100, 2000][rng.below(4)]
    if compare_with_slow_search(drawer, circuit) == 8 { full_lists += 1 }
  }

  expect full_lists >= 70
}

// A top can then be too large as well as too small.
test "it does so where the pin can lift the output above the battery" {
  var rng = random.new(5), lifted = 0
  for _ in 0..100 {
    drawer = drawer_of(
      jumbled_drawer(edit rng, 60)
        .bins()
        .filter(bin => 30_000_000 < bin.resistor.milliohms < 300_000_000)
        .map(bin => (bin.resistor, Int(bin.count)))
    )
    var circuit = circuit_of(3000, 3100 + rng.below(3000))
    circuit.input.leakage = 50_000 + rng.below(200_000)
    _ = compare_with_slow_search(drawer, circuit)
    listed = best(drawer, circuit, 4).entries
    if listed.any(it => safety.peak_nanovolts(it.divider, circuit) > 3_000_000_000) { lifted += 1 }
  }

  expect lifted >= 30
}

test "dividers that tie are in the same order, whichever way round the drawer was filled" {
  stock = List.filled_by(30, i => (ohms(99_000 + 10 * i), 1))
  circuit = circuit_of(4200, 3300)
  listed = best(drawer_of(stock), circuit, 4).entries
  expect Set.of(listed.map(it => it.score)).size < listed.size
  expect listed == best(drawer_of(stock.reversed()), circuit, 4).entries
}

test "one resistor makes no divider, and two of it do" {
  expect best(Drawer(), circuit_of(4200, 3300), 4).entries.is_empty()
  expect best(drawer_of([(ohms(10_000), 1)]), circuit_of(4200, 3300), 4).entries.is_empty()
  expect best(drawer_of([(ohms(10_000), 2)]), circuit_of(4200, 3300), 4).entries
      .map(it => it.divider)
    == [pair(10_000, 10_000)]
}

test "pairs are used when singles aren't safe" {
  part = ohms(10_000)
  drawer = drawer_of([(part, 4)])
  expect best(drawer, circuit_of(15_000, 3300), 3).entries.is_empty()
  expect best(drawer, circuit_of(15_000, 3300), 4).entries.map(it => it.divider)
    == [Divider { top: :series(part, part), bottom: :parallel(part, part) }]
}

test "a divider that's safe by a millivolt is found, and one that reaches the limit isn't" {
  drawer = drawer_of([(ohms(10_000), 2)])
  expect best(drawer, circuit_of(10_000, 5051), 4).entries.size == 1
  expect best(drawer, circuit_of(10_000, 5050), 4).entries.is_empty()
}

// Whether the search finds the divider in a drawer of just its own resistors.
fn is_found(divider: Divider, circuit: Circuit) -> Bool {
  drawer = drawer_for(divider)
  is_listed = best(drawer, circuit, 4).entries.any(it => it.divider == divider)
  expect not is_listed or any_accepted(drawer, halves.grouped(drawer), circuit, 4) is not none
  is_listed
}

type Scale = Int where 23 <= it <= 60

test "a drain that's exactly on its limit is found, and not with a nanoamp less" (
  top: Scale,
  bottom: Scale,
  current: Scale,
) {
  divider = Divider {
    top: :single(ohms(top * 1000, tolerance: :ten_percent)),
    bottom: :single(ohms(bottom * 1000, tolerance: :ten_percent)),
  }

  // The input halves the bottom, so the battery sees 900 Ω for each `top` and 450 Ω for each
  // `bottom`.
  var circuit = circuit_of((18 * top + 9 * bottom) * current, 999_000, max_microamps: 20 * current)
  circuit.input.milliohms = bottom * 900_000
  expect is_found(divider, circuit)
  circuit.max_nanoamps -= 1
  expect not is_found(divider, circuit)
}

test "a heat that's exactly on its limit is found, and not with a millivolt more" (
  decivolts: Scale,
  rating: Rating,
) {
  // That many tenths of a volt put half of the rating into the bottom, and less into the top.
  milliohms = 20 * decivolts * decivolts * 1_000_000 / rating.microwatts
  for tenths in 1..=9 {
    divider = Divider {
      top: :single(Resistor { milliohms: milliohms * tenths / 10, tolerance: :one_percent }),
      bottom: :single(Resistor { milliohms, tolerance: :one_percent }),
    }

    var circuit = circuit_of(decivolts * 10 * (10 + tenths), 999_000, max_microamps: 1_000_000)
    circuit.rating = rating
    expect is_found(divider, circuit)
    circuit.battery.full += 1
    expect not is_found(divider, circuit)
  }
}

test "a voltage that's exactly the rating is found, and not at a millivolt less" (
  top: Scale,
  bottom: Scale,
  size: Scale,
) {
  divider = Divider {
    top: :single(ohms(top * 1000, tolerance: :ten_percent)),
    bottom: :single(ohms((top + bottom) * 1000, tolerance: :ten_percent)),
  }

  // With no load the bottom sees most, when it's high and the top is low.
  var circuit =
    circuit_of((9 * top + 11 * (top + bottom)) * size, 999_000, max_microamps: 1_000_000)
  circuit.rating = :one
  circuit.voltage_rating = 11 * (top + bottom) * size
  expect is_found(divider, circuit)
  circuit.voltage_rating -= 1
  expect not is_found(divider, circuit)
}

test "a resistor that adds nothing isn't suggested" {
  drawer = drawer_of([(ohms(10_000), 2), (ohms(1), 1)])
  expect best(drawer, circuit_of(4200, 3300), 3).entries[0].divider == pair(10_000, 10_000)
  expect not best(drawer, circuit_of(4200, 3300), 3).entries
    .any(it => it.divider.top is :series(_, _) and it.divider.uses(ohms(1)) > 0)
}

// In floats the first came out as 21%, and the second as 20%.
test "a divider isn't beaten by its own copy in more parts" {
  drawer = drawer_of([27_000, 3000, 1800, 1200].map(it => (ohms(it, tolerance: :ten_percent), 1)))
  var circuit = round_error_circuit()
  circuit.max_nanoamps = 171_000
  found = best(drawer, circuit, 3).entries
    .filter(it => Figures.of(it.divider, circuit).marked_ratio().is_near(0.1, 1e-9))
  expect found.map(it => (it.score.error_ppm, it.score.parts)) == [(200_000, 2), (200_000, 3)]
}
