import ./circuit { Rating }
import ./divider { Half }
import ./resistor { Resistor, Tolerance }
import ./samples { circuit_of, drawer_of, ohms, pair, round_error_circuit }
import ./shortlist { Suggestion }

fn best(drawer: Drawer, circuit: Circuit, max_parts: PartLimit) -> Shortlist {
  run(drawer, halves.grouped(drawer), circuit).with_at_most(max_parts)
}

// The slow way: build every divider, check each, and sort them all.
fn best_of_all(drawer: Drawer, circuit: Circuit, max_parts: Int) -> List<(Int, Int, Int)> {
  resistors = drawer.bins().map(bin => bin.resistor)
  var every_half = List<Half>()
  for i, first in resistors {
    every_half.push(:single(first))
    for second in resistors[i..] {
      every_half.extend([Half.series(first, second), Half.parallel(first, second)])
    }
  }

  var errors = Map<Divider, Int>()
  for top in every_half {
    for bottom in every_half {
      divider = Divider { top, bottom }
      if divider.resistors().size <= max_parts and is_accepted(divider, drawer, circuit) {
        errors[divider] = accuracy.error_ppm(divider, circuit)
      }
    }
  }

  var scores = List<(Int, Int, Int)>()
  for divider, error in errors {
    if divider.with_one_fewer().any(it => errors.get(it) is some(other) and other <= error) {
      continue
    }

    scores.push((error, divider.resistors().size, Figures.of(divider, circuit).drain_nanoamps()))
  }

  scores.sort()
  scores.truncate(8)
  scores
}

fn scores_of(list: Shortlist) -> List<(Int, Int, Int)> {
  list.entries.map(it => (it.score.error_ppm, it.score.parts, it.score.nanoamps))
}

type Few = Int where 0 <= it <= 4
type Pick = Int where 0 <= it <= 5
data Stocked { value: Pick, decade: Few, tolerance: Tolerance, count: Few }

data Setting {
  battery: Pick,
  load: Pick,
  drain: Pick,
  bits: Pick,
  full_scale: Pick,
  rating: Rating,
}

fn drawer_with(stock: [Stocked]) -> Drawer {
  drawer_of(
    stock.map(
      it => (
        ohms([100, 150, 220, 330, 470, 680][it.value] * 10.pow(it.decade), tolerance: it.tolerance),
        Int(it.count),
      )
    )
  )
}

fn circuit_with(setting: Setting) -> Circuit {
  var circuit = circuit_of(
    [4200, 6600, 9000, 14_700, 54_600, 3000][setting.battery],
    3300,
    max_microamps: [1_000_000, 10_000, 1000, 100, 20, 2][setting.drain],
  )

  circuit.input.milliohms = 10.pow(12 - setting.load)
  circuit.rating = setting.rating
  circuit.input.bits = [12, 10, 8, 16, 24, 4][setting.bits]
  circuit.input.full_scale = [3300, 3300, 3300, 5000, 2500, 1100][setting.full_scale]
  circuit
}

test "the search finds what trying everything finds" (
  stock: [Stocked; 5],
  setting: Setting,
  max_parts: PartLimit,
) {
  (drawer, circuit) = (drawer_with(stock), circuit_with(setting))
  expect scores_of(best(drawer, circuit, max_parts)) == best_of_all(drawer, circuit, max_parts)
}

test "it does so at the far ends of every range too" (resistors: [Resistor; 3], circuit: Circuit) {
  drawer = drawer_of(resistors.map(it => (it, 2)))
  expect scores_of(best(drawer, circuit, 4)) == best_of_all(drawer, circuit, 4)
}

test "one resistor makes no divider, and two of it do" {
  expect best(Drawer(), circuit_of(4200, 3300), 4).entries.is_empty()
  expect best(drawer_of([(ohms(10_000), 1)]), circuit_of(4200, 3300), 4).entries.is_empty()
  expect best(drawer_of([(ohms(10_000), 2)]), circuit_of(4200, 3300), 4).entries
      .map(it => it.divider)
    == [pair(10_000, 10_000)]
}

test "pairs are used when singles aren't safe" {
  part = ohms(10_000)
  drawer = drawer_of([(part, 4)])
  expect best(drawer, circuit_of(15_000, 3300), 3).entries.is_empty()
  expect best(drawer, circuit_of(15_000, 3300), 4).entries.map(it => it.divider)
    == [Divider { top: :series(part, part), bottom: :parallel(part, part) }]
}

test "a divider that's safe by a millivolt is found, and one that reaches the limit isn't" {
  drawer = drawer_of([(ohms(10_000), 2)])
  expect best(drawer, circuit_of(10_000, 5051), 4).entries.size == 1
  expect best(drawer, circuit_of(10_000, 5050), 4).entries.is_empty()
}

test "a resistor that adds nothing isn't suggested" {
  drawer = drawer_of([(ohms(10_000), 2), (ohms(1), 1)])
  expect best(drawer, circuit_of(4200, 3300), 3).entries[0].divider == pair(10_000, 10_000)
  expect not best(drawer, circuit_of(4200, 3300), 3).entries
    .any(it => it.divider.top is :series(_, _) and it.divider.uses(ohms(1)) > 0)
}

// In floats the first came out as 21%, and the second as 20%.
test "a divider isn't beaten by its own copy in more parts" {
  drawer = drawer_of([27_000, 3000, 1800, 1200].map(it => (ohms(it, tolerance: :ten_percent), 1)))
  var circuit = round_error_circuit()
  circuit.max_nanoamps = 171_000
  found = best(drawer, circuit, 3).entries
    .filter(it => Figures.of(it.divider, circuit).marked_ratio().is_near(0.1, 1e-9))
  expect found.map(it => (it.score.error_ppm, it.score.parts)) == [(200_000, 2), (200_000, 3)]
}
