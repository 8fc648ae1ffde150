import ./samples { circuit_of, drawer_of, ohms }

fn with_10k(count: Int, circuit: Circuit) -> Obstacle {
  drawer = drawer_of([(ohms(10_000), count)])
  find(drawer, halves.grouped(drawer), circuit)
}

expect with_10k(1, circuit_of(4200, 3300)) == :too_few_resistors
expect with_10k(9, circuit_of(9000, 3300)) == :part_limit(3)
expect with_10k(9, circuit_of(15_000, 3300)) == :part_limit(4)
expect with_10k(9, circuit_of(17_000, 3300)) == :values

// Two draw 212 µA, and four in series draw 106 µA.
expect with_10k(2, circuit_of(4200, 3300, max_microamps: 20)) == :drain_limit(500_000)
expect with_10k(4, circuit_of(4200, 3300, max_microamps: 20)) == :drain_limit(200_000)
