// Resistors to start from.
import ./notation/parse
import ./rules/drawer { Bin, Count, Drawer }
import ./rules/resistor { Resistor, Tolerance }

pub fn example_drawer() -> Drawer {
  stock = "1k 5% x20, 4k7 5% x12, 10k x25, 22k x6, 33k 5% x4, 47k x3, 100k x2, 150k x1, "
    + "220k 5% x8, 330k x1, 470k x2, 1M 5% x10"
  var drawer = Drawer.new_example()
  drawer.add(parse.bins(stock, :one_percent, 1)) catch _ { panic("the example doesn't read") }
  drawer
}

const e24 = [
  10, 11, 12, 13, 15, 16, 18, 20, 22, 24, 27, 30, 33, 36, 39, 43, 47, 51, 56, 62, 68, 75, 82, 91,
]

// Each series is every other value of the next.
pub table Kit | label: Str | stride: Int {
  e6          | "E6"       | 4
  e12         | "E12"      | 2
  e24         | "E24"      | 1
}

// A kit runs from 10 Ω to 1 MΩ.
pub fn Kit.bins(self, tolerance: Tolerance, count: Count) -> List<Bin> {
  var values = List<Int>()
  for decade in 0..5 {
    for at in 0..e24.size by @stride { values.push(e24[at] * 10.pow(decade)) }
  }

  values.push(1_000_000)
  values.map(ohms => Bin { resistor: Resistor { milliohms: ohms * 1000, tolerance }, count })
}

expect Kit.all.map(kit => kit.bins(:one_percent, 1).size) == [31, 61, 121]

expect Kit.e6.bins(:one_percent, 1)[..7].map(bin => bin.resistor.milliohms / 1000)
  == [10, 15, 22, 33, 47, 68, 100]

// A wrong value would put a resistor in the drawer that no kit has. These are from IEC 60063.
expect Kit.e24.bins(:one_percent, 1)[24..48].map(bin => "{bin.resistor.milliohms / 1000}").join(" ")
  == "100 110 120 130 150 160 180 200 220 240 270 300 330 360 390 430 470 510 560 620 680 750 820 910"
