// Short ways to write the values that tests need.
import ./drawer { Bin, Drawer }
import ./resistor { Resistor, Tolerance }

pub fn ohms(value: Int, tolerance: Tolerance = :one_percent) -> Resistor {
  Resistor { milliohms: value * 1000, tolerance }
}

pub fn drawer_of(stock: [(Resistor, Int)]) -> Drawer {
  var drawer = Drawer()
  drawer.add(stock.map(((resistor, count)) => Bin { resistor, count })) catch _ {
    panic("the sample doesn't fit in a drawer")
  }

  drawer
}
