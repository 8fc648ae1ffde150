part of accuracy

spec fn highest_conditions(divider: Divider, circuit: Circuit) -> Conditions {
  most = Build {
    top: at_end(divider.top, -1),
    bottom: at_end(divider.bottom, 1),
    load: circuit.input.highest_milliohms,
  }

  is_above_battery = outdoes_battery(below(divider, most), circuit)
  Conditions {
    build: if is_above_battery { Build { ..most, top: at_end(divider.top, 1) } } else { most },
    leak: circuit.input.leakage,
    full_scale: circuit.input.lowest_full_scale(),
    millisteps: circuit.input.error_millisteps,
  }
}

spec fn lowest_conditions(divider: Divider, circuit: Circuit) -> Conditions {
  top = at_end(divider.top, 1)
  is_below_zero = outdoes_battery(resistance(divider.top, top), circuit)
  Conditions {
    build: if is_below_zero {
      Build { top, bottom: at_end(divider.bottom, 1), load: circuit.input.highest_milliohms }
    } else {
      Build { top, bottom: at_end(divider.bottom, -1), load: circuit.input.milliohms }
    },
    leak: -circuit.input.leakage,
    full_scale: if is_below_zero {
      circuit.input.lowest_full_scale()
    } else {
      circuit.input.highest_full_scale()
    },
    millisteps: -circuit.input.error_millisteps,
  }
}

spec fn extremes_are_within(ppm: Int, divider: Divider, circuit: Circuit) -> Bool {
  is_within(ppm, reading_in(highest_conditions(divider, circuit), divider, circuit))
    and is_within(ppm, reading_in(lowest_conditions(divider, circuit), divider, circuit))
}

// Both extremes may occur, and every other reading is between them.
proof fn extremes_decide(ppm: Int, divider: Divider, circuit: Circuit) {
  claim is_good_to(ppm, divider, circuit) == extremes_are_within(ppm, divider, circuit)
}
