import ./helpers { read_inventory }
import ./surveying { Survey }

fn first_weight(text: Str) -> Total { Survey.new(read_inventory(text)).full_weights[0] }

test "a gross weight stands alone, whatever is inside" {
  contents = each("", " item a", " item a | weight = 3 kg", " carton B | gross = 50 kg")
  expect first_weight("crate A | empty = 2 kg | gross = 9 kg\n{contents}") == Total { grams: 9000 }
}

test "without a gross weight, a container weighs its empty weight plus its contents" {
  text = """
    crate A | empty = 5 kg
      carton B | gross = 10 kg
        item c | weight = 4 kg
        item d
      carton E | empty = 0.5 kg
        item f | weight = 1.25 kg
    item g | weight = 100 kg
    """
  expect first_weight(text) == Total { grams: 16_750 }
}

test "missing item weights and empty weights are counted, at any depth" {
  expect first_weight("crate A\n carton B | empty = 1 kg\n  item c\n carton D")
    == Total { grams: 1000, missing: 3 }
}

test "only the outermost gross weight is counted" {
  text = """
    crate A | empty = 5 kg
      crate B | gross = 30 kg | empty = 4 kg
        carton C | gross = 10 kg
          item d | weight = 4 kg
          item e
      item f
    """
  expect shares(read_inventory(text)) == [
    :counted(5000),
    :counted(30_000),
    :included_in(1),
    :included_in(1),
    :included_in(1),
    :missing,
  ]
}
