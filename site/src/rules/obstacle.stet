// Works out what's in the way when a search finds nothing.
import ./circuit { Circuit }
import ./drawer { Drawer }
import ./halves { Group }
import ./search { PartLimit }

pub type Obstacle =
  | too_few_resistors
  | part_limit(needed: PartLimit)
  | drain_limit(nanoamps_needed: Int)
  // Whatever the limits, every divider lets too much through or overheats.
  | values

// 1, 2, 5, 10 and so on, up to more than any divider can draw.
const round_nanoamps = List.filled_by(39, i => [1, 2, 5][i % 3] * 10.pow(i / 3))

// `groups` are the drawer's halves.
pub fn find(drawer: Drawer, groups: [Group], circuit: Circuit) -> Obstacle {
  if drawer.total() < 2 { return :too_few_resistors }

  for parts in 3..=4 {
    if search.any_accepted(drawer, groups, circuit, parts) is not none { return :part_limit(parts) }
  }

  too_low = round_nanoamps.partition_point(
    max_nanoamps => search.any_accepted(drawer, groups, Circuit { ..circuit, max_nanoamps }, 4)
      is none
  )
  if round_nanoamps.get(too_low) is some(enough) { :drain_limit(enough) } else { :values }
}
