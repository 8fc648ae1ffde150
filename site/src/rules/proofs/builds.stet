// Which of a divider's builds is the hardest on each resistor.
import ../circuit { Circuit }
import ../divider { Divider }
import ../ohms_law { Build, across, as_marked, below, may_load, output_ratio, resistance, share }
import ./fractions {
  half_is_between, load_lowers, loaded_grows, positive_in_order, ratio_grows, scaling_keeps_order,
}

pub spec fn worst_for(divider: Divider, circuit: Circuit, place: Int) -> Build {
  as_marked(divider, if place < divider.top.part_count() { circuit.input.milliohms } else { none })
}

// The resistance below the input is least with the heaviest load, and most with none.
pub proof fn below_is_between(
  divider: Divider,
  circuit: Circuit,
  real: Build,
  least: Build,
  most: Build,
) {
  require may_load(real.load, circuit)
    and least.load == circuit.input.milliohms
    and most.load is none

  spec low = resistance(divider.bottom, least.bottom)
  spec bottom = resistance(divider.bottom, real.bottom)
  spec high = resistance(divider.bottom, most.bottom)

  require positive_in_order(low, bottom) and positive_in_order(bottom, high)

  claim positive_in_order(below(divider, least), below(divider, real))
  claim positive_in_order(below(divider, real), below(divider, most))

  if real.load is some(milliohms) {
    loaded_grows(low, bottom, circuit.input.milliohms * 1000, milliohms * 1000)
    load_lowers(bottom, high, milliohms * 1000)
  } else {
    load_lowers(low, bottom, circuit.input.milliohms * 1000)
  }
}

pub proof fn no_load_is_worse(divider: Divider, circuit: Circuit, place: Int, load: Int?) {
  require may_load(load, circuit)
  claim positive_in_order(
    across(divider, as_marked(divider, load), place),
    across(divider, worst_for(divider, circuit, place), place),
  )

  (real, worst) = (as_marked(divider, load), worst_for(divider, circuit, place))
  half_is_between(divider.top, real.top)
  half_is_between(divider.bottom, real.bottom)
  below_is_between(
    divider,
    circuit,
    real,
    as_marked(divider, circuit.input.milliohms),
    as_marked(divider, none),
  )
  top = resistance(divider.top, real.top)
  (bottom, worst_bottom) = (below(divider, real), below(divider, worst))
  on_top = divider.top.part_count()
  if place < on_top {
    piece = share(divider.top, real.top, place)
    ratio_grows(bottom, top, worst_bottom, top)
    scaling_keeps_order(
      output_ratio(bottom, top),
      output_ratio(worst_bottom, top),
      piece.over,
      piece.under,
    )
  } else {
    piece = share(divider.bottom, real.bottom, place - on_top)
    ratio_grows(top, bottom, top, worst_bottom)
    scaling_keeps_order(
      output_ratio(top, bottom),
      output_ratio(top, worst_bottom),
      piece.over,
      piece.under,
    )
  }
}
