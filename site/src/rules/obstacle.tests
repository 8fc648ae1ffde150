import ./accuracy { max_ppm }
import ./resistor { Resistor }
import ./samples { circuit_of, drawer_of, ohms }
import ./slow_search { ranks_of_all }

fn with_10k(count: Int, circuit: Circuit) -> Obstacle {
  drawer = drawer_of([(ohms(10_000), count)])
  find(drawer, halves.grouped(drawer), circuit)
}

expect with_10k(1, circuit_of(4200, 3300)) == :too_few_resistors
expect with_10k(9, circuit_of(9000, 3300)) == :part_limit(3)
expect with_10k(9, circuit_of(15_000, 3300)) == :part_limit(4)
expect with_10k(9, circuit_of(17_000, 3300)) == :values

// Two draw 212 µA, and four in series draw 106 µA.
expect with_10k(2, circuit_of(4200, 3300, max_microamps: 20)) == :drain_limit(500_000)
expect with_10k(4, circuit_of(4200, 3300, max_microamps: 20)) == :drain_limit(200_000)

fn rated_for(voltage_rating: Int, max_microamps: Int) -> Circuit {
  Circuit { ..circuit_of(4200, 3300, max_microamps: max_microamps), voltage_rating }
}

// Each of two can see 2.12 V, each of three 1.42 V, and each of four 1.07 V.
expect with_10k(4, rated_for(2000, 1000)) == :part_limit(3)
expect with_10k(4, rated_for(1100, 100)) == :drain_limit(200_000)
expect with_10k(4, rated_for(1000, 1000)) == :voltage_rating(needs_more_drain: false)
expect with_10k(4, rated_for(1000, 100)) == :voltage_rating(needs_more_drain: true)

fn leaking(microamps: Int, circuit: Circuit) -> Circuit {
  Circuit { ..circuit, input: Input { ..circuit.input, leakage: microamps * 1000 } }
}

// At 300 µA two put 3.64 V on the input, and 3.14 V at 200 µA. Three can keep it to 2.42 V.
expect with_10k(2, leaking(300, circuit_of(4200, 3300))) == :leakage
expect with_10k(2, leaking(300, rated_for(1000, 20))) == :leakage
expect with_10k(3, leaking(300, circuit_of(4200, 3300))) == :part_limit(3)

expect with_10k(2, leaking(200, circuit_of(4200, 3300, max_microamps: 250)))
  == :drain_limit(500_000)

expect with_10k(2, leaking(200, rated_for(1000, 1000))) == :voltage_rating(needs_more_drain: false)
expect with_10k(2, leaking(300, circuit_of(9000, 3300))) == :values

fn anything_works(drawer: Drawer, circuit: Circuit, max_parts: Int) -> Bool {
  not ranks_of_all(drawer, circuit, max_parts, max_ppm).is_empty()
}

fn at_any_voltage(circuit: Circuit) -> Circuit {
  Circuit { ..circuit, voltage_rating: max_voltage_rating }
}

type Few = Int where 0 <= it <= 3

test "what's said to be in the way really is" (stock: [(Resistor, Few); 2], circuit: Circuit) {
  drawer = drawer_of(stock.map(((resistor, count)) => (resistor, Int(count))))

  // The page only asks when nothing is listed.
  if anything_works(drawer, circuit, 2) { return }
  any_drain = Circuit { ..circuit, max_nanoamps: Int.max_value() }
  match find(drawer, halves.grouped(drawer), circuit) {
    :too_few_resistors => expect stock[0].1 + stock[1].1 < 2
    :part_limit(needed) => expect anything_works(drawer, circuit, needed)
      and not anything_works(drawer, circuit, needed - 1)
    :drain_limit(enough) => {
      expect not anything_works(drawer, circuit, 4)
      expect anything_works(drawer, Circuit { ..circuit, max_nanoamps: enough }, 4)
      if enough > 1 {
        expect not anything_works(
          drawer,
          Circuit { ..circuit, max_nanoamps: max(enough * 2 / 5, 1) },
          4,
        )
      }
    }
    :voltage_rating(needs_more_drain) => {
      expect not anything_works(drawer, any_drain, 4)
      expect anything_works(drawer, at_any_voltage(any_drain), 4)
      expect anything_works(drawer, at_any_voltage(circuit), 4) != needs_more_drain
    }
    :leakage => {
      expect not anything_works(drawer, at_any_voltage(any_drain), 4)
      expect anything_works(drawer, leaking(0, at_any_voltage(any_drain)), 4)
    }
    :values => {
      expect not anything_works(drawer, leaking(0, at_any_voltage(any_drain)), 4)
      expect stock[0].1 + stock[1].1 >= 2
      expect not anything_works(drawer, at_any_voltage(any_drain), 4)
    }
  }
}
