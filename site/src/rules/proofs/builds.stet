// Which of a divider's builds puts the most voltage across each resistor.
import ../circuit { Circuit }
import ../divider { Divider, Half }
import ../ohms_law {
  Build, End, Fraction, Measured, across, as_marked, at_end, below, may_build, may_load,
  may_measure, output_ratio, plus, resistance, share, times,
}
import ./fractions {
  fractions_in_order, half_is_between, in_order, load_lowers, loaded_grows, positive_in_order,
  ratio_grows, scaling_keeps_order, sum_grows,
}

// `end` is 1 for the worst within tolerance, and 0 for the worst at marked values.
pub spec fn worst_for(divider: Divider, circuit: Circuit, place: Int, end: End) -> Build {
  on_top = divider.top.part_count()
  if place < on_top {
    Build {
      top: favoring(divider.top, place, end),
      bottom: at_end(divider.bottom, -end),
      load: circuit.input.milliohms,
    }
  } else {
    Build {
      top: at_end(divider.top, -end),
      bottom: favoring(divider.bottom, place - on_top, end),
      load: none,
    }
  }
}

// The resistor at that place is at `end`, and one in series with it is at the other end.
pub spec fn favoring(half: Half, place: Int, end: End) -> Measured {
  (own, other) = (at_end(half, end), at_end(half, -end))
  if half is not :series(_, _) { return own }
  if place == 0 {
    Measured { ..own, second: other.second }
  } else {
    Measured { ..own, first: other.first }
  }
}

// The part of the battery's voltage that's across a resistor of a half that's in series with
// `rest`.
pub spec fn seen(half: Half, real: Measured, place: Int, rest: Fraction) -> Fraction {
  times(share(half, real, place), output_ratio(rest, resistance(half, real)))
}

// The resistance below the input is least with the heaviest load, and most with none.
pub proof fn below_is_between(
  divider: Divider,
  circuit: Circuit,
  real: Build,
  least: Build,
  most: Build,
) {
  require may_load(real.load, circuit)
    and least.load == circuit.input.milliohms
    and most.load is none

  spec low = resistance(divider.bottom, least.bottom)
  spec bottom = resistance(divider.bottom, real.bottom)
  spec high = resistance(divider.bottom, most.bottom)

  require positive_in_order(low, bottom) and positive_in_order(bottom, high)

  claim positive_in_order(below(divider, least), below(divider, real))
  claim positive_in_order(below(divider, real), below(divider, most))

  if real.load is some(milliohms) {
    loaded_grows(low, bottom, circuit.input.milliohms * 1000, milliohms * 1000)
    load_lowers(bottom, high, milliohms * 1000)
  }
}

pub proof fn no_build_is_worse(
  divider: Divider,
  circuit: Circuit,
  place: Int,
  end: End,
  real: Build,
) {
  require may_build(real, divider, circuit)
  require end == 1 or (end == 0 and real == as_marked(divider, real.load))
  claim positive_in_order(
    across(divider, real, place),
    across(divider, worst_for(divider, circuit, place, end), place),
  )

  half_is_between(divider.top, real.top)
  half_is_between(divider.bottom, real.bottom)
  (worst, unloaded) = (worst_for(divider, circuit, place, end), Build { ..real, load: none })
  on_top = divider.top.part_count()
  if place < on_top {
    below_is_between(divider, circuit, real, worst, unloaded)
    seen_grows(divider.top, real.top, place, end, below(divider, real), below(divider, worst))
  } else {
    // It sees more without the load, and more again in the worst build.
    below_is_between(
      divider,
      circuit,
      real,
      Build { ..real, load: circuit.input.milliohms },
      unloaded,
    )
    (top, piece) =
      (resistance(divider.top, real.top), share(divider.bottom, real.bottom, place - on_top))
    ratio_grows(top, below(divider, real), top, below(divider, unloaded))
    scaling_keeps_order(
      output_ratio(top, below(divider, real)),
      output_ratio(top, below(divider, unloaded)),
      piece.over,
      piece.under,
    )
    seen_grows(
      divider.bottom,
      real.bottom,
      place - on_top,
      end,
      top,
      resistance(divider.top, worst.top),
    )
    (a, b, c) = (
      across(divider, real, place),
      across(divider, unloaded, place),
      across(divider, worst, place),
    )
    fractions_in_order(a.over, a.under, b.over, b.under, c.over, c.under)
  }
}

proof fn seen_grows(
  half: Half,
  real: Measured,
  place: Int,
  end: End,
  rest: Fraction,
  less: Fraction,
) {
  require may_measure(half, real) and positive_in_order(less, rest)
  require end == 1 or (end == 0 and real == at_end(half, 0))

  spec worst = favoring(half, place, end)
  claim positive_in_order(seen(half, real, place, rest), seen(half, worst, place, less))

  if half is not :series(_, _) {
    half_is_between(half, real)
    ratio_grows(rest, resistance(half, real), less, resistance(half, worst))
  } else if place == 0 {
    share_grows(real.first, real.second, rest, worst.first, worst.second, less)
  } else {
    share_grows(real.second, real.first, rest, worst.second, worst.first, less)
  }
}

spec fn seen_in_series(own: Int, partner: Int, rest: Fraction) -> Fraction {
  times(Fraction { over: own, under: own + partner }, output_ratio(rest, Fraction {
    over: own + partner,
    under: 1,
  }))
}

proof fn share_grows(
  own: Int,
  partner: Int,
  rest: Fraction,
  more_own: Int,
  less_partner: Int,
  less_rest: Fraction,
) {
  require 0 < own <= more_own and 0 < less_partner <= partner and positive_in_order(less_rest, rest)
  claim positive_in_order(
    seen_in_series(own, partner, rest),
    seen_in_series(more_own, less_partner, less_rest),
  )

  // Each is own / (own + others), with the pair's sum above and below the line.
  others = plus(Fraction { over: partner, under: 1 }, rest)
  fewer = plus(Fraction { over: less_partner, under: 1 }, less_rest)
  sum_grows(
    Fraction { over: less_partner, under: 1 },
    less_rest,
    Fraction { over: partner, under: 1 },
    rest,
  )
  (alone, more_alone) = (Fraction { over: own, under: 1 }, Fraction { over: more_own, under: 1 })
  ratio_grows(others, alone, fewer, more_alone)
  unreduced_keeps_order(
    output_ratio(others, alone),
    output_ratio(fewer, more_alone),
    own + partner,
    more_own + less_partner,
  )
}

proof fn unreduced_keeps_order(a: Fraction, b: Fraction, j: Int, k: Int) {
  require in_order(a, b) and j > 0 and k > 0
  claim in_order(
    Fraction { over: a.over * j, under: a.under * j },
    Fraction { over: b.over * k, under: b.under * k },
  )
}
