// Reads what an engineer types. It refuses to guess, since a misread value could ruin an input.
import ../rules/drawer { Bin, Count }
import ../rules/resistor { Milliohms, Resistor, Tolerance }

// Reads "3.3" as a whole number of units that are `places` decimal places smaller, as 3300 for 3.
// It's none if that would drop a digit.
pub fn decimal(text: Str, places: Int) -> Int? {
  (whole, after_point) = text.trim().cut('.')
  fraction = after_point else ""
  if whole.size + fraction.size == 0 { return none }
  kept = fraction.first_bytes(places)
  if not fraction[kept.size..].bytes.all(digit => digit == '0') { return none }
  digits = "{whole}{kept}{"0".repeat(places - kept.size)}"
  if not digits.bytes.all(digit => digit.is_digit()) { return none }
  digits.to_int()
}

// Reads "4.7k", "4k7", "470R" or "1 MΩ". People write "1m" for a megohm, but "1 mΩ" is a milliohm,
// so a small m before a unit is refused.
pub fn milliohms(text: Str) -> Int? {
  before_unit = without_unit(text.trim())
  if before_unit is some(rest) and rest.ends_with("m") { return none }
  bare = (before_unit else text).lower_ascii()
  for (letter, places) in [("r", 3), ("k", 6), ("meg", 9), ("m", 9), ("g", 12)] {
    (before, some(after)) = bare.trim().cut_text(letter) else continue
    return decimal(if after.is_empty() { before } else { "{before}.{after}" }, places)
  }

  decimal(bare, 3)
}

// It's none if the text doesn't end with a unit.
fn without_unit(text: Str) -> Str? {
  for unit in ["ohms", "ohm", "\u{3a9}", "\u{2126}"] {
    if text.lower_ascii().ends_with(unit) { return text[..text.size - unit.size].trim() }
  }

  none
}

pub type Mistake =
  | comma_in_number
  | value(Text)
  | out_of_range(Text)
  | tolerance(Text)
  | count(Text)

// Reads a list such as "4k7, 10k x3, 1M 5% x2". An entry that leaves out its tolerance or its count
// gets the usual one.
pub fn bins(text: Str, usual_tolerance: Tolerance, usual_count: Count) -> List<Bin> {
  // "4,7k" and "4,700" would otherwise put two resistors in the drawer that aren't there.
  if has_comma_between_digits(text) { fail Mistake.comma_in_number }
  entries = text.replace(";", ",").replace("\n", ",")
  var found = List<Bin>()
  for entry in entries.split(',') {
    if not entry.is_blank() { found.push(bin(entry.trim(), usual_tolerance, usual_count)) }
  }

  found
}

fn has_comma_between_digits(text: Str) -> Bool {
  any at in 2..text.size {
    text[at - 2].is_digit() and text[at - 1] == ',' and text[at].is_digit()
  }
}

fn bin(entry: Str, usual_tolerance: Tolerance, usual_count: Count) -> Bin {
  var value_words = List<Text>()
  var tolerance: Tolerance? = none, count: Count? = none
  var value_end = 0, is_value_split = false
  for at, word in words_of(entry) {
    if word.strip_suffix("%") is some(percent) and tolerance is none {
      tolerance = tolerance_of(percent) else fail Mistake.tolerance(entry)
    } else if word.strip_prefix("x") is some(digits) and count is none {
      count = count_of(digits) else fail Mistake.count(entry)
    } else {
      if not value_words.is_empty() and at > value_end { is_value_split = true }
      value_words.push(word)
      value_end = at + 1
    }
  }

  value = milliohms(value_words.join(" ")) else fail Mistake.value(entry)

  // The words of a value stand together, or "3 x 10 kΩ" would be ten of 3 kΩ.
  if is_value_split {
    fail if count is none { Mistake.value(entry) } else { Mistake.count(entry) }
  }

  resistor = Resistor {
    milliohms: Milliohms.of(value) else fail Mistake.out_of_range(entry),
    tolerance: tolerance else usual_tolerance,
  }

  Bin { resistor, count: count else usual_count }
}

// Spaces the entry so that "x3" and "5%" are each one word.
fn words_of(entry: Str) -> List<Text> {
  spaced = entry
    .replace("X", "x")
    .replace("×", "x")
    .replace("x ", "x")
    .replace("x", " x")
    .replace("±", " ")
    .replace(" %", "%")
  spaced.words().list().map(word => "{word}")
}

fn tolerance_of(percent: Str) -> Tolerance? {
  per_mille = try decimal(percent, 1)
  Tolerance.all.first_where(it => it.per_mille == per_mille)
}

pub fn count_of(text: Str) -> Count? { Count.of(try decimal(text, 0)) }
