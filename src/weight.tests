test "a weight is read to the gram" {
  expect parse("12 kg") == 12_000
  expect parse("0.25kg") == 250
  expect parse("007.001 kg") == 7001
  expect parse("0 kg") == 0
}

test "a weight in any other form is refused" {
  written = each(
    "",
    "kg",
    "12",
    "12 lb",
    "12 g",
    "-1 kg",
    "+1 kg",
    ".5 kg",
    "5. kg",
    "1,5 kg",
    "1e3 kg",
    "1.2345 kg",
    "1.2.3 kg",
    "1 000 kg",
    "1 kg kg",
  )
  expect parse(written) fails :malformed
}

test "a weight that doesn't fit is refused" {
  expect parse("9223372036854775.807 kg") == Int.max_value()
  expect parse("9223372036854775.808 kg") fails :too_large
}

test "a weight is written without trailing zeros" {
  expect text(0) == "0 kg"
  expect text(5) == "0.005 kg"
  expect text(10_500) == "10.5 kg"
  expect text(100_000) == "100 kg"
}

test "a weight reads back as it was written" (grams: Grams) { expect parse(text(grams)) == grams }

test "a total with a missing figure is marked incomplete" {
  expect Total.of(1500).plus(Total.of(0)).describe() == "1.5 kg"
  expect Total.of(1500).plus(Total.of(none)).describe()
    == "at least 1.5 kg (incomplete: 1 weight missing)"
}

test "a total may be larger than any figure" {
  largest = Total.of(Int.max_value())
  expect largest.plus(largest).describe() == "18446744073709551.614 kg"
}
