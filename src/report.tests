import ./helpers { read_inventory }

fn report_on(text: Str) -> Text {
  var lines = List<Text>()
  write(read_inventory(text), line => lines.push(line))
  lines.join("\n")
}

test "a thing takes the room of the nearest container that has one" {
  text = """
    item Bicycle | weight = 11 kg
    crate C1 | room = Kitchen | empty = 5 kg
      carton Books | room = Study | empty = 0.5 kg
        carton Atlases | empty = 0.25 kg
          item Europe | weight = 2 kg
        item Recipes | room = Kitchen | weight = 1 kg
      item Kettle
    """
  expect report_on(text) == """
    Room: Kitchen
      line  counted  what
         2     5 kg  crate C1  [empty weight; with contents at least 8.75 kg (incomplete: 1 weight missing); holds things for other lists]
         6     1 kg    item Recipes  [take from crate C1 > carton Books on line 3]
         7  missing    item Kettle
      Total: at least 6 kg (incomplete: 1 weight missing)

    Room: Study
      line  counted  what
         3   0.5 kg  carton Books  [empty weight; with contents 3.75 kg; holds things for other lists; take from crate C1 on line 2]
         4  0.25 kg    carton Atlases  [empty weight; with contents 2.25 kg]
         5     2 kg      item Europe
      Total: 2.75 kg

    No room
      line  counted  what
         1    11 kg  item Bicycle
      Total: 11 kg

    Whole load: 4 items, 2 cartons, 1 crate
    Total: at least 19.75 kg (incomplete: 1 weight missing)
    """
}

test "what a gross weight includes is shown, and isn't counted or missed" {
  text = """
    crate C1 | room = Kitchen | gross = 40 kg
      carton Pans | gross = 9 kg
        item Wok
      carton Mugs | empty = 1 kg
        item Mug | weight = 0.3 kg
    """
  expect report_on(text) == """
    Room: Kitchen
      line    counted  what
         1      40 kg  crate C1  [gross weight]
         2  in line 1    carton Pans  [gross weight 9 kg]
         3  in line 1      item Wok
         4  in line 1    carton Mugs  [with contents 1.3 kg]
         5  in line 1      item Mug  [weighs 0.3 kg]
      Total: 40 kg

    Whole load: 2 items, 2 cartons, 1 crate
    Total: 40 kg
    """
}

test "both lists say when a weighed crate holds things for another room" {
  text = """
    crate C1 | room = Kitchen | gross = 40 kg
      carton Odds | gross = 9 kg
        item Lamp | room = Study | weight = 2 kg
        item Pen | room = Study
      item Kettle
    item Desk | room = Study | weight = 30 kg
    """
  expect report_on(text) == """
    Room: Kitchen
      line    counted  what
         1      40 kg  crate C1  [gross weight; holds things for other lists]
         2  in line 1    carton Odds  [gross weight 9 kg; holds things for other lists]
         5  in line 1    item Kettle
      Total: 40 kg
      This includes 2 things on other lists, weighed with a container on this one.

    Room: Study
      line    counted  what
         3  in line 1  item Lamp  [weighs 2 kg; take from crate C1 > carton Odds on line 2]
         4  in line 1  item Pen  [take from crate C1 > carton Odds on line 2]
         6      30 kg  item Desk
      Total: 30 kg
      This leaves out 2 things above, weighed with a container on another list.

    Whole load: 4 items, 1 carton, 1 crate
    Total: 70 kg
    """
}

test "a room that's called No room has a list of its own" {
  lines = report_on("item a | room = No room\nitem b")
  expect lines.starts_with("Room: No room\n") and lines.contains("\nNo room\n")
}

test "a room that was pasted with a zero-width space is still one room" {
  text = """
    item Kettle | room = Kitchen | weight = 1 kg
    item Fridge | room = Kitchen\u{200b} | weight = 60 kg
    """
  expect report_on(text) == """
    Room: Kitchen
      line  counted  what
         1     1 kg  item Kettle
         2    60 kg  item Fridge
      Total: 61 kg

    Whole load: 2 items, 0 cartons, 0 crates
    Total: 61 kg
    """
}

test "a room that was typed with a curly apostrophe is still one room" {
  text = """
    item Bed | room = Tom's room | weight = 40 kg
    item Desk | room = Tom’s room | weight = 20 kg
    """
  expect report_on(text) == """
    Room: Tom's room
      line  counted  what
         1    40 kg  item Bed
         2    20 kg  item Desk
      Total: 60 kg

    Whole load: 2 items, 0 cartons, 0 crates
    Total: 60 kg
    """
}

test "a heading keeps the apostrophe of its first mention, and a thing keeps its own" {
  text = """
    crate C1 | room = Zoe’s den | gross = 30 kg
      item Zoe's lamp | room = ZOE'S DEN | weight = 2 kg
    item Rug | room = zoe‘s den | weight = 5 kg
    """
  expect report_on(text) == """
    Room: Zoe’s den
      line    counted  what
         1      30 kg  crate C1  [gross weight]
         2  in line 1    item Zoe's lamp  [weighs 2 kg]
         3       5 kg  item Rug
      Total: 35 kg

    Whole load: 2 items, 0 cartons, 1 crate
    Total: 35 kg
    """
}

test "rooms that differ by a full stop, or by where an apostrophe is, have their own lists" {
  text = """
    item Sofa | room = Flat 1.1 | weight = 50 kg
    item Table | room = Flat 11 | weight = 20 kg
    item Cot | room = Girl's room | weight = 9 kg
    item Bunks | room = Girls' room | weight = 45 kg
    """
  expect report_on(text) == """
    Room: Flat 1.1
      line  counted  what
         1    50 kg  item Sofa
      Total: 50 kg

    Room: Flat 11
      line  counted  what
         2    20 kg  item Table
      Total: 20 kg

    Room: Girl's room
      line  counted  what
         3     9 kg  item Cot
      Total: 9 kg

    Room: Girls' room
      line  counted  what
         4    45 kg  item Bunks
      Total: 45 kg

    Whole load: 4 items, 0 cartons, 0 crates
    Total: 124 kg
    """
}
