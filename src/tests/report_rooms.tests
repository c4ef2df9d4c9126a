// How the report heads its lists when rooms' names are alike. names.tests checks which names are
// one room.
import ./helpers { report_on }

test "a room that's called No room has a list of its own" {
  lines = report_on("item a | room = No room\nitem b")
  expect lines.starts_with("Room: No room\n") and lines.contains("\nNo room\n")
}

test "a room that was pasted with a zero-width space is still one room" {
  text = """
    item Kettle | room = Kitchen | weight = 1 kg
    item Fridge | room = Kitchen\u{200b} | weight = 60 kg
    """
  expect report_on(text) == """
    Room: Kitchen
      line  counted  what
         1     1 kg  item Kettle
         2    60 kg  item Fridge
      Total: 61 kg

    Whole load: 2 items, 0 cartons, 0 crates
    Total: 61 kg
    """
}

test "a room that was typed with a curly apostrophe is still one room" {
  text = """
    item Bed | room = Tom's room | weight = 40 kg
    item Desk | room = Tom’s room | weight = 20 kg
    """
  expect report_on(text) == """
    Room: Tom's room
      line  counted  what
         1    40 kg  item Bed
         2    20 kg  item Desk
      Total: 60 kg

    Whole load: 2 items, 0 cartons, 0 crates
    Total: 60 kg
    """
}

test "a heading keeps the apostrophe of its first mention, and a thing keeps its own" {
  text = """
    crate C1 | room = Zoe’s den | gross = 30 kg
      item Zoe's lamp | room = ZOE'S DEN | weight = 2 kg
    item Rug | room = zoe‘s den | weight = 5 kg
    """
  expect report_on(text) == """
    Room: Zoe’s den
      line    counted  what
         1      30 kg  crate C1  [gross weight]
         2  in line 1    item Zoe's lamp  [weighs 2 kg]
         3       5 kg  item Rug
      Total: 35 kg

    Whole load: 2 items, 0 cartons, 1 crate
    Total: 35 kg
    """
}

test "rooms that differ by a full stop, or by where an apostrophe is, have their own lists" {
  text = """
    item Sofa | room = Flat 1.1 | weight = 50 kg
    item Table | room = Flat 11 | weight = 20 kg
    item Cot | room = Girl's room | weight = 9 kg
    item Bunks | room = Girls' room | weight = 45 kg
    """
  expect report_on(text) == """
    Room: Flat 1.1
      line  counted  what
         1    50 kg  item Sofa
      Total: 50 kg

    Room: Flat 11
      line  counted  what
         2    20 kg  item Table
      Total: 20 kg

    Room: Girl's room
      line  counted  what
         3     9 kg  item Cot
      Total: 9 kg

    Room: Girls' room
      line  counted  what
         4    45 kg  item Bunks
      Total: 45 kg

    Whole load: 4 items, 0 cartons, 0 crates
    Total: 124 kg
    """
}
