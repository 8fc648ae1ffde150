// Short ways to write the values that tests need.
import ./circuit { Battery, Circuit, Input, max_voltage_rating }
import ./divider { Divider }
import ./drawer { Bin, Drawer }
import ./resistor { Resistor, Tolerance }

pub fn ohms(value: Int, tolerance: Tolerance = :one_percent) -> Resistor {
  Resistor { milliohms: value * 1000, tolerance }
}

pub fn drawer_of(stock: [(Resistor, Int)]) -> Drawer {
  var drawer = Drawer()
  drawer.add(stock.map(((resistor, count)) => Bin { resistor, count })) catch _ {
    panic("the sample doesn't fit in a drawer")
  }

  drawer
}

// A drawer of just that divider's resistors, with `count` for each place where one is used.
pub fn drawer_for(divider: Divider, count: Int = 1) -> Drawer {
  drawer_of(divider.resistors().map(resistor => (resistor, count)))
}

pub fn pair(top: Int, bottom: Int) -> Divider {
  Divider { top: :single(ohms(top)), bottom: :single(ohms(bottom)) }
}

// A battery that runs down to three quarters of `full`, and a 12-bit input of 10 MΩ.
pub fn circuit_of(full: Int, safe_max: Int, max_microamps: Int = 1000) -> Circuit {
  Circuit {
    battery: Battery { empty: full * 3 / 4, full, microamp_hours: 1_000_000 },
    input: Input {
      safe_max,
      full_scale: safe_max,
      milliohms: 10_000_000_000,
      bits: 12,
      error_millisteps: 500,
    },
    max_nanoamps: max_microamps * 1000,
    rating: :quarter,
    voltage_rating: max_voltage_rating,
  }
}

// Here 27 kΩ over 3 kΩ, both 10%, can read 18/92 too high, and the ADC adds 0.4/92. That's just
// 20%.
pub fn round_error_circuit() -> Circuit {
  var circuit = circuit_of(4600, 4096)
  circuit.input.error_millisteps = 2000
  circuit
}
