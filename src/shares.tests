import ./tests/helpers { read_inventory }

test "only the outermost gross weight is counted" {
  text = """
    crate A | empty = 5 kg
      crate B | gross = 30 kg | empty = 4 kg
        carton C | gross = 10 kg
          item d | weight = 4 kg
          item e
      item f
    """
  expect find(Survey.new(read_inventory(text)), :whole) == [
    :counted(5000),
    :counted(30_000),
    :weighed_with(1),
    :weighed_with(1),
    :weighed_with(1),
    :missing,
  ]
}

fn split_shares(text: Str) -> List<Share> { find(Survey.new(read_inventory(text)), :split) }

test "a split container counts its rest, which includes what has no figure" {
  text = """
    crate A | room = Hall | empty = 10 kg | gross = 100 kg
      carton B | gross = 24 kg
        carton C | empty = 1 kg
          item d | room = Study | weight = 6 kg
          item e
      carton F
        item g | weight = 7 kg
    item h
    """
  expect split_shares(text) == [
    :rest(69_000),
    :rest(17_000),
    :counted(1000),
    :counted(6000),
    :weighed_with(1),
    :weighed_with(0),
    :counted(7000),
    :missing,
  ]
}

test "a container stays whole if it's all for one list, is too light, or is in one that's whole" {
  text = """
    crate A | room = Hall | gross = 9 kg
      item b | room = HALL | weight = 1 kg
    crate C | empty = 1 kg | gross = 5.999 kg
      carton D | gross = 5 kg
        item e | room = Hall | weight = 1 kg
    """
  expect split_shares(text)
    == [:counted(9000), :weighed_with(0), :counted(5999), :weighed_with(2), :weighed_with(2)]
}

test "the largest gross weight can be split" {
  most = "9223372036854775.807 kg"
  expect split_shares("crate A | gross = {most}\n item b | room = Hall | weight = {most}")
    == [:rest(0), :counted(Int.max_value())]
  expect split_shares("crate A | empty = {most} | gross = {most}\n item b | room = Hall")
    == [:rest(Int.max_value()), :weighed_with(0)]
}
