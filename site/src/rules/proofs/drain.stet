part of drain

spec fn thirstiest(divider: Divider, circuit: Circuit) -> Build {
  top = at_end(divider.top, -1)
  if outdoes_battery(resistance(divider.top, top), circuit) {
    Build { top, bottom: at_end(divider.bottom, 1), load: none }
  } else {
    Build { top, bottom: at_end(divider.bottom, -1), load: circuit.input.milliohms }
  }
}

spec fn most_drain(divider: Divider, circuit: Circuit) -> ohms_law.Fraction {
  drain_in(thirstiest(divider, circuit), -circuit.input.leakage, divider, circuit)
}

// That build may occur, and no other drains more.
proof fn thirstiest_decides(limit: Int, divider: Divider, circuit: Circuit) {
  claim never_drains_over(limit, divider, circuit)
    == is_at_most(most_drain(divider, circuit), limit)
}
