// Works out what's in the way when a search finds nothing.
import ./circuit { Circuit, Input, max_voltage_rating }
import ./drawer { Drawer }
import ./halves { Group }
import ./search { PartLimit }

pub type Obstacle =
  | too_few_resistors
  | part_limit(needed: PartLimit)
  | drain_limit(nanoamps_needed: Int)
  // No number of parts and no drain would do without a higher one.
  | voltage_rating(needs_more_drain: Bool)
  // No parts, drain or voltage rating would do, unless nothing leaked.
  | leakage
  // Whatever the limits, every divider lets too much through or overheats.
  | values

// 1, 2, 5, 10 and so on, up to more than any divider can draw.
const round_nanoamps = List.filled_by(39, i => [1, 2, 5][i % 3] * 10.pow(i / 3))

// `groups` are the drawer's halves.
pub fn find(drawer: Drawer, groups: [Group], circuit: Circuit) -> Obstacle {
  if drawer.total() < 2 { return :too_few_resistors }

  for parts in 3..=4 {
    if search.any_accepted(drawer, groups, circuit, parts) is not none { return :part_limit(parts) }
  }

  any_drain = Circuit { ..circuit, max_nanoamps: Int.max_value() }
  if works(drawer, groups, any_drain) {
    too_low = round_nanoamps.partition_point(max_nanoamps => not works(drawer, groups, Circuit {
      ..circuit,
      max_nanoamps,
    }))

    return :drain_limit(round_nanoamps[too_low])
  }

  voltage_rating = max_voltage_rating
  no_limits = Circuit { ..any_drain, voltage_rating }
  if not works(drawer, groups, no_limits) {
    no_leakage = Circuit { ..no_limits, input: Input { ..circuit.input, leakage: 0 } }
    return if circuit.input.leakage > 0 and works(drawer, groups, no_leakage) {
      :leakage
    } else {
      :values
    }
  }

  :voltage_rating(needs_more_drain: not works(drawer, groups, Circuit {
    ..circuit,
    voltage_rating,
  }))
}

fn works(drawer: Drawer, groups: [Group], circuit: Circuit) -> Bool {
  search.any_accepted(drawer, groups, circuit, 4) is not none
}
