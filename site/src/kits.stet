// Resistors to start from.
import ./notation/parse
import ./rules/drawer { Drawer }

pub fn example_drawer() -> Drawer {
  stock = "1k 5% x20, 4k7 5% x12, 10k x25, 22k x6, 33k 5% x4, 47k x3, 100k x2, 150k x1, "
    + "220k 5% x8, 330k x1, 470k x2, 1M 5% x10"
  var drawer = Drawer()
  drawer.add(parse.bins(stock, :one_percent, 1)) catch _ { panic("the example doesn't read") }
  drawer
}
