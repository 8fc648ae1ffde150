import ./parse

// So two errors look the same just when the ranking takes them to be.
test "every error of two figures is written exactly" {
  for zeros in 0..15 {
    for figures in 1..100 {
      ppm = figures * 10.pow(zeros)
      expect parse.decimal(error(ppm).replace("±", "").replace("%", ""), 4) == ppm
    }
  }
}
