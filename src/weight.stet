// Weights, which are kept in whole grams so that sums are exact.

// A figure from the inventory.
pub type Grams = Int where it >= 0

pub type Problem = malformed | too_large

type Kilograms = Decimal(3)

fn is_digits(text: Str) -> Bool {
  not text.is_empty() and text.bytes.all(byte => byte.is_digit())
}

// Reads a weight such as "12.5 kg".
pub fn parse(text: Str) -> Grams {
  number = (text.strip_suffix("kg") else fail Problem.malformed).trim_end()

  // Decimal's reader also takes signs and exponents, which the format doesn't.
  (whole, fraction) = number.cut('.')
  if not is_digits(whole) { fail Problem.malformed }
  if fraction is some(places) and (not is_digits(places) or places.size > 3) {
    fail Problem.malformed
  }

  kilograms = Kilograms.read(number) else fail Problem.too_large
  kilograms.units
}

// Writes a weight such as "12.5 kg". It takes an i128, which holds any sum of figures.
pub fn text(grams: i128) -> Text {
  require grams >= 0

  var places = Int(grams % 1000).zero_pad(3)
  while places.ends_with("0") { _ = places.pop() }
  if places.is_empty() { "{grams / 1000} kg" } else { "{grams / 1000}.{places} kg" }
}
