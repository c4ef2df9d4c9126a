// Weights, which are kept in whole grams so that sums are exact.

// A figure from the inventory.
pub type Grams = Int where it >= 0

pub type Problem = malformed | too_large

fn is_digits(text: Str) -> Bool {
  not text.is_empty() and text.bytes.all(byte => byte.is_digit())
}

// The weight that a text stands for, by FORMAT.md, or none if it isn't one.
pub spec fn grams_in(text: [u8]) -> Int? {
  if not text.ends_with("kg") { return none }
  (whole, fraction) = text[..spaces_back(text[..text.size - 2], 0, text.size - 2)].cut('.')
  places = fraction else "0"
  if not are_digits(whole) or not are_digits(places) or places.size > 3 { return none }

  unit = if places.size == 1 { 100 } else if places.size == 2 { 10 } else { 1 }
  grams = value_of_digits(whole, 10) * 1000 + value_of_digits(places, 10) * unit
  if grams <= Int.max_value() { grams } else { none }
}

spec fn are_digits(text: [u8]) -> Bool {
  text.size > 0 and every byte in text { '0' <= byte <= '9' }
}

// Reads a weight such as "12.5 kg".
pub fn parse(text: Str) -> Grams {
  claim if succeeds { grams_in(text) == result }
  claim fails == (grams_in(text) is none)

  number = (text.strip_suffix("kg") else fail Problem.malformed).trim_end()
  (whole, fraction) = number.cut('.')
  places = fraction else "0"
  if not is_digits(whole) or not is_digits(places) or places.size > 3 { fail Problem.malformed }

  kilograms = whole.parse_digits(10) else fail Problem.too_large
  rest = (places.parse_digits(10) else fail Problem.too_large) * 10.pow(3 - places.size)
  kilograms.checked_mul(1000)?.checked_add(rest) else fail Problem.too_large
}

// Writes a weight such as "12.5 kg". It takes an i128, which holds any sum of figures.
pub fn text(grams: i128) -> Text {
  require grams >= 0
  claim result == spelled(grams)

  var places = Int(grams % 1000).zero_pad(3)
  while places.ends_with("0") { _ = places.pop() }
  if places.is_empty() { "{grams / 1000} kg" } else { "{grams / 1000}.{places} kg" }
}

// How a weight is written: in kilograms, exactly, and with no trailing zeros.
pub spec fn spelled(grams: Int) -> [u8] {
  rest = grams % 1000
  places: [u8] = if rest == 0 {
    []
  } else if rest % 100 == 0 {
    "." + zero_padded(rest / 100, 1)
  } else if rest % 10 == 0 {
    "." + zero_padded(rest / 10, 2)
  } else {
    "." + zero_padded(rest, 3)
  }

  signed_decimal(grams / 1000) + places + " kg"
}

// A printed weight stands for just the grams that it was made from.
pub proof fn reads_back(grams: Grams) {
  claim grams_in(spelled(grams)) == grams

  rest = grams % 1000
  number_reads_back(grams / 1000, 0)
  number_reads_back(rest / 100, 1)
  number_reads_back(rest / 10, 2)
  number_reads_back(rest, 3)
}

// A sum of figures, some of which may be missing.
pub data Total {
  // The sum of the known figures. An i128 holds the sum of any list of them.
  grams: i128 = 0,
  // How many figures are missing.
  missing: Int = 0,
}

pub fn Total.of(figure: Grams?) -> Total {
  if figure is some(grams) { Total { grams } } else { Total { missing: 1 } }
}

pub fn Total.plus(self, other: Total) -> Total {
  Total { grams: @grams + other.grams, missing: @missing + other.missing }
}

pub spec fn counted_noun(count: Int, noun: [u8]) -> [u8] {
  decimal_with_commas(count) + " " + (if count == 1 { noun } else { noun + "s" })
}

pub spec fn spelled_total(grams: Int, missing: Int) -> [u8] {
  if missing == 0 { return spelled(grams) }
  "at least " + spelled(grams) + " (incomplete: " + counted_noun(missing, "weight") + " missing)"
}

pub fn Total.describe(self) -> Text {
  claim result == spelled_total(@grams, @missing)
  claim result.contains("incomplete") == (@missing != 0)

  if @missing == 0 { return text(@grams) }

  "at least {text(@grams)} (incomplete: {@missing.with_noun("weight", "weights")} missing)"
}

pub proof fn total_is_marked(before: [u8], grams: Int, missing: Int) {
  require not before.has('i')
  claim (before + spelled_total(grams, missing)).contains("incomplete") == (missing != 0)
}
