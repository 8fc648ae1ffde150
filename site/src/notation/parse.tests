import ../rules/samples { ohms }
import ./show

test "decimals are read exactly, or not at all" {
  expect ["3.3", " 4. ", ".5", "3.30000", "0"].map(it => decimal(it, 3) else -1)
    == [3300, 4000, 500, 3300, 0]
  for text in ["", ".", "-1", "+1", "3.3001", "1e3", "3,3", "1.2.3", "1 2", "9".repeat(30)] {
    expect decimal(text, 3) is none
  }
}

test "a resistance may be written in any of the usual ways" {
  for text in ["4700", "4.7k", "4K7", "4.7 kΩ", "4.7k ohms", "4700R", "0.0047M", "0.0047 meg"] {
    expect milliohms(text) == 4_700_000
  }

  expect milliohms("2R2") == 2200 and milliohms("1G") == 1_000_000_000_000
  for text in ["", "k", "4.7k7", "10k 22k", "10k 22", "4 700", "ten", "1kk", "1k5m"] {
    expect milliohms(text) is none
  }
}

test "each entry of a list may have its own tolerance and count" {
  found = bins("4k7, 10k x 3;1M ±5 % ×2\n220x1 0.1%,", :one_percent, 10)
  expect found.map(it => (it.resistor, Int(it.count))) == [
    (ohms(4700), 10),
    (ohms(10_000), 3),
    (ohms(1_000_000, tolerance: :five_percent), 2),
    (ohms(220, tolerance: :tenth_percent), 1),
  ]
}

test "a list with a doubtful entry is refused" {
  expect bins("4,7k", :one_percent, 1) fails Mistake.comma_in_number
  expect bins("1k, 10k 22k", :one_percent, 1) fails Mistake.value("10k 22k")
  expect bins("10k 1% 5%", :one_percent, 1) fails Mistake.value(_)
  expect bins("0", :one_percent, 1) fails Mistake.out_of_range(_)
  expect bins("101M", :one_percent, 1) fails Mistake.out_of_range(_)
  expect bins("10k 3%", :one_percent, 1) fails Mistake.tolerance(_)
  expect bins("5 x 10k", :one_percent, 1) fails Mistake.count(_)
}

test "a resistor's name reads back as that resistor" (resistor: Resistor, count: Count) {
  expect bins("{show.name(resistor)} x{count}", :ten_percent, 1) == [Bin { resistor, count }]
}

test "no text makes the reader panic" (text: Text) {
  _ = bins(text, :one_percent, 1) catch _ { return }
}

test "a count that comes first isn't taken for the value" {
  expect bins("3 × 10 kΩ 1%", :one_percent, 1) fails Mistake.count("3 × 10 kΩ 1%")
  expect bins("5 x 100 ohm", :one_percent, 1) fails Mistake.count(_)
}

test "milliohms aren't taken for megohms" {
  expect bins("10 mΩ", :one_percent, 1) fails Mistake.value("10 mΩ")
  expect milliohms("100 mOhm") is none
  expect bins("1m X2, 2 MOHM", :one_percent, 1).map(it => (it.resistor, Int(it.count)))
    == [(ohms(1_000_000), 2), (ohms(2_000_000), 1)]
}

// Each gives a unit as people write it, and what it means in milliohms.
const units: List<(Text, Int)> = [
  ("mΩ", 1), ("mohm", 1), ("mOhms", 1), ("Ω", 1000), ("R", 1000), ("ohms", 1000),
  ("k", 1_000_000), ("kΩ", 1_000_000), ("K ohm", 1_000_000), ("M", 1_000_000_000),
  ("MΩ", 1_000_000_000), ("MOhm", 1_000_000_000), ("megohm", 1_000_000_000),
]

type Small = Int where 1 <= it <= 100

test "however an entry is laid out, it's read as it was meant or refused" (
  number: Small,
  count: Small,
) {
  for (unit, scale) in units {
    for value in ["{number}{unit}", "{number} {unit}"] {
      for entry in [
        "{value} 5% x{count}", "{value} × {count} ±5 %", "5% {value} x {count}",
        "x{count} {value} 5%", "{count} × {value} 5%", "{count}x {value} 5%", "5% {count}x{value}",
      ] {
        found = bins(entry, :one_percent, 1) catch _ {
          // What's in range, and has its count marked by an x before it, has to be read.
          expect scale == 1 or entry.contains("{count} × {value}") or entry.contains("{count}x")
          continue
        }

        expect found.map(it => (Int(it.resistor.milliohms), it.resistor.tolerance, Int(it.count)))
          == [(number * scale, Tolerance.five_percent, Int(count))]
      }
    }
  }
}
