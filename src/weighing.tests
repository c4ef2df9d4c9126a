import ./tests/helpers { read_inventory }

fn first_weight(text: Str) -> Total { full_weights(read_inventory(text))[0] }

test "a gross weight stands alone, whatever is inside" {
  contents = each("", " item a", " item a | weight = 3 kg", " carton B | gross = 50 kg")
  expect first_weight("crate A | empty = 2 kg | gross = 9 kg\n{contents}") == Total { grams: 9000 }
}

test "without a gross weight, a container weighs its empty weight plus its contents" {
  text = """
    crate A | empty = 5 kg
      carton B | gross = 10 kg
        item c | weight = 4 kg
        item d
      carton E | empty = 0.5 kg
        item f | weight = 1.25 kg
    item g | weight = 100 kg
    """
  expect first_weight(text) == Total { grams: 16_750 }
}

test "missing item weights and empty weights are counted, at any depth" {
  expect first_weight("crate A\n carton B | empty = 1 kg\n  item c\n carton D")
    == Total { grams: 1000, missing: 3 }
}
