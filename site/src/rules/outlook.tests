import random
import ./breadboard { most_volts }
import ./checks { is_accepted }
import ./divider { Divider, Half }
import ./figures { Figures }
import ./resistor { Resistor, Tolerance }
import ./samples { circuit_of, drawer_for }
import ./shortcuts { Shortcuts, float_noise }
import ./shortlist { Suggestion }

pub fn together(halves: [Half]) -> Extremes {
  var found = Extremes.of(halves[0])
  for half in halves { found.include(Extremes.of(half)) }
  found
}

// The search would lose any divider that broke this. Returns how many are accepted.
fn expect_none_better(tops: [Half], bottoms: [Half], circuit: Circuit) -> Int {
  at_best = Shortcuts.of(circuit).best_score(together(tops), together(bottoms))
  var accepted = 0
  for top in tops {
    for bottom in bottoms {
      divider = Divider { top, bottom }
      if not is_accepted(divider, drawer_for(divider), circuit) { continue }
      accepted += 1
      real = Suggestion.of(divider, circuit).score
      expect at_best is some(best)
        and best.error_ppm <= real.error_ppm
        and best.parts <= real.parts
        and best.nanoamps <= real.nanoamps
    }
  }

  accepted
}

test "no accepted divider does better than the outlook for its halves" (
  tops: [Half; 3],
  bottoms: [Half; 3],
  circuit: Circuit,
) {
  _ = expect_none_better(tops, bottoms, circuit)
}

// Two halves from resistors that are within a few times of each other.
fn like_halves(edit rng: random.Rng) -> List<Half> {
  (least, range) = (10.pow(4 + rng.below(7)), [10, 3000][rng.below(2)])
  resistors = List.filled_by(4, _ => Resistor {
    milliohms: least + least * rng.below(range) / 1000,
    tolerance: Tolerance.all[rng.below(6)],
  })

  List.filled_by(2, i => {
    (a, b) = (resistors[i], resistors[i + 2])
    [Half.single(a), Half.series(a, b), Half.parallel(a, b)][rng.below(3)]
  })
}

// The outlook is then close to the truth. Its error is compared before rounding can hide a slip.
test "no accepted divider does better than the outlook for halves that are alike" {
  set_time_limit(60s)
  var rng = random.new(1), accepted = 0
  for _ in 0..20_000 {
    (tops, bottoms) = (like_halves(edit rng), like_halves(edit rng))
    var circuit =
      circuit_of(3000 + rng.below(9000), 1000 + rng.below(20_000), max_microamps: 100_000)
    circuit.voltage_rating = 3000 + rng.below(9000)
    circuit.input.milliohms = 10.pow(6 + rng.below(7))
    if rng.below(2) == 0 {
      circuit.input.highest_milliohms = circuit.input.milliohms * (1 + rng.below(3))
    }

    circuit.input.leakage = [0, 100, 10_000, 1_000_000][rng.below(4)]
    circuit.input.reference_error = [0, 2000, 20_000][rng.below(3)]
    accepted += expect_none_better(tops, bottoms, circuit)
    outlook = Outlook.of(circuit)
    (top_extremes, bottom_extremes) = (together(tops), together(bottoms))
    (top, bottom) = (Extremes.of(tops[0]), Extremes.of(bottoms[0]))
    expect outlook.least_error(top_extremes, bottom_extremes)
      <= outlook.least_error(top, bottom) * (1.0 + 1e-9)
    expect outlook.least_strain(top_extremes, bottom_extremes)
      <= outlook.least_strain(top, bottom) * (1.0 + float_noise)
  }

  expect accepted >= 20_000
}

test "the outlook for one divider has its own error" (divider: Divider, circuit: Circuit) {
  (outlook, figures) = (Outlook.of(circuit), Figures.of(divider, circuit))
  (top, bottom) = (Extremes.of(divider.top), Extremes.of(divider.bottom))
  error = figures.worst_error_volts() / volts(circuit.battery.full)
  expect outlook.least_error(top, bottom).is_near(error, (1.0 + error) * float_noise)
}

test "a half's voltage is what its worst resistor can see" (
  half: Half,
  other: Resistor,
  circuit: Circuit,
) {
  corners = most_volts(Divider { top: :single(other), bottom: half }, circuit)
  (most, ohms) = (corners[1..].max() else 0.0, Extremes.of(:single(other)).largest_low_end)
  expect Outlook.of(circuit).least_volts(Extremes.of(half), ohms).is_near(most, most * 1e-12)
}
