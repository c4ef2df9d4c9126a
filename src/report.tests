import ./tests/helpers { read_inventory }

fn report_on(text: Str, mode: Mode = :whole, heavy_limit: Grams? = none) -> Text {
  var lines = List<Text>()
  write(read_inventory(text), mode, heavy_limit, line => lines.push(line))
  lines.join("\n")
}

test "a thing takes the room of the nearest container that has one" {
  text = """
    item Bicycle | weight = 11 kg
    crate C1 | room = Kitchen | empty = 5 kg
      carton Books | room = Study | empty = 0.5 kg
        carton Atlases | empty = 0.25 kg
          item Europe | weight = 2 kg
        item Recipes | room = Kitchen | weight = 1 kg
      item Kettle
    """
  expect report_on(text) == """
    Room: Kitchen
      line  counted  what
         2     5 kg  crate C1  [empty weight; with contents at least 8.75 kg (incomplete: 1 weight missing); holds things for other lists]
         6     1 kg    item Recipes  [take from crate C1 > carton Books on line 3]
         7  missing    item Kettle
      Total: at least 6 kg (incomplete: 1 weight missing)

    Room: Study
      line  counted  what
         3   0.5 kg  carton Books  [empty weight; with contents 3.75 kg; holds things for other lists; take from crate C1 on line 2]
         4  0.25 kg    carton Atlases  [empty weight; with contents 2.25 kg]
         5     2 kg      item Europe
      Total: 2.75 kg

    No room
      line  counted  what
         1    11 kg  item Bicycle
      Total: 11 kg

    Whole load: 4 items, 2 cartons, 1 crate
    Total: at least 19.75 kg (incomplete: 1 weight missing)
    """
}

test "what a gross weight includes is shown, and isn't counted or missed" {
  text = """
    crate C1 | room = Kitchen | gross = 40 kg
      carton Pans | gross = 9 kg
        item Wok
      carton Mugs | empty = 1 kg
        item Mug | weight = 0.3 kg
    """
  expect report_on(text) == """
    Room: Kitchen
      line    counted  what
         1      40 kg  crate C1  [gross weight]
         2  in line 1    carton Pans  [gross weight 9 kg]
         3  in line 1      item Wok
         4  in line 1    carton Mugs  [with contents 1.3 kg]
         5  in line 1      item Mug  [weighs 0.3 kg]
      Total: 40 kg

    Whole load: 2 items, 2 cartons, 1 crate
    Total: 40 kg
    """
}

test "both lists say when a weighed crate holds things for another room" {
  text = """
    crate C1 | room = Kitchen | gross = 40 kg
      carton Odds | gross = 9 kg
        item Lamp | room = Study | weight = 2 kg
        item Pen | room = Study
      item Kettle
    item Desk | room = Study | weight = 30 kg
    """
  expect report_on(text) == """
    Room: Kitchen
      line    counted  what
         1      40 kg  crate C1  [gross weight; holds things for other lists]
         2  in line 1    carton Odds  [gross weight 9 kg; holds things for other lists]
         5  in line 1    item Kettle
      Total: 40 kg
      This includes 2 things on other lists, weighed with a container on this one.

    Room: Study
      line    counted  what
         3  in line 1  item Lamp  [weighs 2 kg; take from crate C1 > carton Odds on line 2]
         4  in line 1  item Pen  [take from crate C1 > carton Odds on line 2]
         6      30 kg  item Desk
      Total: 30 kg
      This leaves out 2 things above, weighed with a container on another list.

    Whole load: 4 items, 1 carton, 1 crate
    Total: 70 kg
    """
}

test "a room that's called No room has a list of its own" {
  lines = report_on("item a | room = No room\nitem b")
  expect lines.starts_with("Room: No room\n") and lines.contains("\nNo room\n")
}

test "a room that was pasted with a zero-width space is still one room" {
  text = """
    item Kettle | room = Kitchen | weight = 1 kg
    item Fridge | room = Kitchen\u{200b} | weight = 60 kg
    """
  expect report_on(text) == """
    Room: Kitchen
      line  counted  what
         1     1 kg  item Kettle
         2    60 kg  item Fridge
      Total: 61 kg

    Whole load: 2 items, 0 cartons, 0 crates
    Total: 61 kg
    """
}

test "a room that was typed with a curly apostrophe is still one room" {
  text = """
    item Bed | room = Tom's room | weight = 40 kg
    item Desk | room = Tom’s room | weight = 20 kg
    """
  expect report_on(text) == """
    Room: Tom's room
      line  counted  what
         1    40 kg  item Bed
         2    20 kg  item Desk
      Total: 60 kg

    Whole load: 2 items, 0 cartons, 0 crates
    Total: 60 kg
    """
}

test "a heading keeps the apostrophe of its first mention, and a thing keeps its own" {
  text = """
    crate C1 | room = Zoe’s den | gross = 30 kg
      item Zoe's lamp | room = ZOE'S DEN | weight = 2 kg
    item Rug | room = zoe‘s den | weight = 5 kg
    """
  expect report_on(text) == """
    Room: Zoe’s den
      line    counted  what
         1      30 kg  crate C1  [gross weight]
         2  in line 1    item Zoe's lamp  [weighs 2 kg]
         3       5 kg  item Rug
      Total: 35 kg

    Whole load: 2 items, 0 cartons, 1 crate
    Total: 35 kg
    """
}

test "rooms that differ by a full stop, or by where an apostrophe is, have their own lists" {
  text = """
    item Sofa | room = Flat 1.1 | weight = 50 kg
    item Table | room = Flat 11 | weight = 20 kg
    item Cot | room = Girl's room | weight = 9 kg
    item Bunks | room = Girls' room | weight = 45 kg
    """
  expect report_on(text) == """
    Room: Flat 1.1
      line  counted  what
         1    50 kg  item Sofa
      Total: 50 kg

    Room: Flat 11
      line  counted  what
         2    20 kg  item Table
      Total: 20 kg

    Room: Girl's room
      line  counted  what
         3     9 kg  item Cot
      Total: 9 kg

    Room: Girls' room
      line  counted  what
         4    45 kg  item Bunks
      Total: 45 kg

    Whole load: 4 items, 0 cartons, 0 crates
    Total: 124 kg
    """
}

test "a gross weight gets a warning if it's a gram too light, and none if it's equal" {
  text = """
    carton Exact | room = Study | empty = 0.5 kg | gross = 3.5 kg
      item Atlas | weight = 3 kg
    carton Short | room = Study | empty = 0.5 kg | gross = 3.499 kg
      item Globe | weight = 3 kg
    carton Bare | room = Study | empty = 1 kg | gross = 0 kg
    """
  expect report_on(text) == """
    Room: Study
      line    counted  what
         1     3.5 kg  carton Exact  [gross weight]
         2  in line 1    item Atlas  [weighs 3 kg]
         3   3.499 kg  carton Short  [gross weight]
         4  in line 3    item Globe  [weighs 3 kg]
         5       0 kg  carton Bare  [gross weight]
      Total: 6.999 kg

    Whole load: 2 items, 3 cartons, 0 crates
    Total: 6.999 kg

    Check line 3: carton Short has a gross weight of 3.499 kg, but its recorded parts come to 3.5 kg.
    Check line 5: carton Bare has a gross weight of 0 kg, but its recorded parts come to 1 kg.
    """
}

test "an inner gross weight is checked, and stands for its contents in the outer one's parts" {
  text = """
    crate A | room = Hall | empty = 10 kg | gross = 20 kg
      carton Tools | gross = 1 kg
        item Anvil | weight = 50 kg
    crate B | room = Hall | gross = 5 kg
      carton Books | gross = 6 kg
        item Bible | weight = 7 kg
    """
  expect report_on(text) == """
    Room: Hall
      line    counted  what
         1      20 kg  crate A  [gross weight]
         2  in line 1    carton Tools  [gross weight 1 kg]
         3  in line 1      item Anvil  [weighs 50 kg]
         4       5 kg  crate B  [gross weight]
         5  in line 4    carton Books  [gross weight 6 kg]
         6  in line 4      item Bible  [weighs 7 kg]
      Total: 25 kg

    Whole load: 2 items, 2 cartons, 2 crates
    Total: 25 kg

    Check line 2: carton Tools has a gross weight of 1 kg, but its recorded parts come to 50 kg.
    Check line 4: crate B has a gross weight of 5 kg, but its recorded parts come to 6 kg.
    Check line 5: carton Books has a gross weight of 6 kg, but its recorded parts come to 7 kg.
    """
}

test "a missing figure adds nothing to the recorded parts, and rooms make no difference" {
  text = """
    crate C1 | room = Kitchen | gross = 4 kg
      carton Pans | empty = 0.4 kg
        item Skillet | weight = 2.1 kg
        item Lid
      carton Odds
        item Lamp | room = Study | weight = 2 kg
    carton Linen | room = Study | gross = 8 kg
      item Sheets
    item Ladder
    """
  expect report_on(text) == """
    Room: Kitchen
      line    counted  what
         1       4 kg  crate C1  [gross weight; holds things for other lists]
         2  in line 1    carton Pans  [with contents at least 2.5 kg (incomplete: 1 weight missing)]
         3  in line 1      item Skillet  [weighs 2.1 kg]
         4  in line 1      item Lid
         5  in line 1    carton Odds  [with contents at least 2 kg (incomplete: 1 weight missing); holds things for other lists]
      Total: 4 kg
      This includes 1 thing on other lists, weighed with a container on this one.

    Room: Study
      line    counted  what
         6  in line 1  item Lamp  [weighs 2 kg; take from crate C1 > carton Odds on line 5]
         7       8 kg  carton Linen  [gross weight]
         8  in line 7    item Sheets
      Total: 8 kg
      This leaves out 1 thing above, weighed with a container on another list.

    No room
      line    counted  what
         9    missing  item Ladder
      Total: at least 0 kg (incomplete: 1 weight missing)

    Whole load: 5 items, 3 cartons, 1 crate
    Total: at least 12 kg (incomplete: 1 weight missing)

    Check line 1: crate C1 has a gross weight of 4 kg, but its recorded parts come to 4.5 kg.
    """
}

test "recorded parts may come to more than the largest figure" {
  most = "9223372036854775.807 kg"
  text = "crate A | empty = {most} | gross = {most}\n item b | weight = {most}"
  expect report_on(text).lines().last()
    == "Check line 1: crate A has a gross weight of {most}, "
      + "but its recorded parts come to 18446744073709551.614 kg."
}

fn piece_lines_on(text: Str) -> List<Text> {
  report_on(text, :split)
    .lines()
    .filter(line => line.contains("To carry") or line.contains("Heaviest"))
    .map(line => "{line}")
}

test "a tie for the heaviest piece goes to the first, whether or not it's fully weighed" {
  chair = "item Chair | weight = 5 kg\n"
  box = "carton Box\n item Vase | weight = 5 kg\n"
  to_carry = "  To carry: 2 pieces, 1 not fully weighed"
  expect piece_lines_on(chair + box)
    == [to_carry, "  Heaviest known: item Chair on line 1, 5 kg as packed"]
  expect piece_lines_on(box + chair)
    == [to_carry, "  Heaviest known: carton Box on line 1, at least 5 kg as packed"]
}

test "counts of pieces have commas, and a piece that weighs 0 kg is never the heaviest" {
  text = "item Balloon | weight = 0 kg\n".repeat(100) + "item Chair\n".repeat(1100)
  expect piece_lines_on(text) == ["  To carry: 1,200 pieces, 1,100 not fully weighed"]
}

test "a piano counts in its own room with --split, and with its crate without it" {
  text = """
    crate LV1 | empty = 110 kg | gross = 400 kg
      item Piano | room = Lounge | weight = 210 kg
      item Armchair | room = Lounge | weight = 28 kg
      carton Dishes | room = Kitchen | gross = 22 kg
        item Plates | weight = 9 kg
        item Glasses
      item Wardrobe | room = Bedroom
    """
  expect report_on(text, :split) == """
    Room: Lounge
      line    counted  what
         2     210 kg  item Piano  [take from crate LV1 on line 1]
         3      28 kg  item Armchair  [take from crate LV1 on line 1]
      Total: 238 kg
      To carry: 2 pieces
      Heaviest known: item Piano on line 2, 210 kg as packed

    Room: Kitchen
      line    counted  what
         4      22 kg  carton Dishes  [gross weight; take from crate LV1 on line 1]
         5  in line 4    item Plates  [weighs 9 kg]
         6  in line 4    item Glasses
      Total: 22 kg
      To carry: 1 piece
      Heaviest known: carton Dishes on line 4, 22 kg as packed

    Room: Bedroom
      line    counted  what
         7  in line 1  item Wardrobe  [take from crate LV1 on line 1]
      Total: 0 kg
      This leaves out 1 thing above, weighed with a container on another list.
      To carry: 1 piece, 1 not fully weighed

    No room
      line    counted  what
         1     140 kg  crate LV1  [rest of gross weight 400 kg; holds things for other lists]
      Total: 140 kg
      This includes 1 thing on other lists, weighed with a container on this one.
      To carry: 1 piece
      Heaviest known: crate LV1 on line 1, 400 kg as packed

    Whole load: 5 items, 1 carton, 1 crate
    Total: 400 kg
    """
  expect report_on(text, :whole) == """
    Room: Lounge
      line    counted  what
         2  in line 1  item Piano  [weighs 210 kg; take from crate LV1 on line 1]
         3  in line 1  item Armchair  [weighs 28 kg; take from crate LV1 on line 1]
      Total: 0 kg
      This leaves out 2 things above, weighed with a container on another list.

    Room: Kitchen
      line    counted  what
         4  in line 1  carton Dishes  [gross weight 22 kg; take from crate LV1 on line 1]
         5  in line 1    item Plates  [weighs 9 kg]
         6  in line 1    item Glasses
      Total: 0 kg
      This leaves out 3 things above, weighed with a container on another list.

    Room: Bedroom
      line    counted  what
         7  in line 1  item Wardrobe  [take from crate LV1 on line 1]
      Total: 0 kg
      This leaves out 1 thing above, weighed with a container on another list.

    No room
      line    counted  what
         1     400 kg  crate LV1  [gross weight; holds things for other lists]
      Total: 400 kg
      This includes 6 things on other lists, weighed with a container on this one.

    Whole load: 5 items, 1 carton, 1 crate
    Total: 400 kg
    """
}

test "a thing with no figure is in the rest of the nearest split container" {
  text = """
    crate A | room = Hall | gross = 100 kg
      carton Books | room = Study | gross = 24 kg
        item Novels
        item Cookery books | room = Kitchen | weight = 6 kg
        item Recipes | room = Kitchen
      carton Odds | room = Kitchen
        item Kettle | weight = 7.5 kg
        item Mugs
    """
  expect report_on(text, :split) == """
    Room: Hall
      line    counted  what
         1    68.5 kg  crate A  [rest of gross weight 100 kg; holds things for other lists]
      Total: 68.5 kg
      This includes 2 things on other lists, weighed with a container on this one.
      To carry: 1 piece
      Heaviest known: crate A on line 1, 100 kg as packed

    Room: Study
      line    counted  what
         2      18 kg  carton Books  [rest of gross weight 24 kg; holds things for other lists; take from crate A on line 1]
         3  in line 2    item Novels
      Total: 18 kg
      This includes 1 thing on other lists, weighed with a container on this one.
      To carry: 1 piece
      Heaviest known: carton Books on line 2, 24 kg as packed

    Room: Kitchen
      line    counted  what
         4       6 kg  item Cookery books  [take from crate A > carton Books on line 2]
         5  in line 2  item Recipes  [take from crate A > carton Books on line 2]
         6  in line 1  carton Odds  [with contents at least 7.5 kg (incomplete: 2 weights missing); take from crate A on line 1]
         7     7.5 kg    item Kettle
         8  in line 1    item Mugs
      Total: 13.5 kg
      This leaves out 3 things above, weighed with a container on another list.
      To carry: 3 pieces, 2 not fully weighed
      Heaviest known: carton Odds on line 6, at least 7.5 kg as packed

    Whole load: 5 items, 2 cartons, 1 crate
    Total: 100 kg
    """
}

test "a container with a warning stays whole, and so does all that's in it" {
  text = """
    crate LV2 | empty = 110 kg | gross = 39.5 kg
      item Bed | room = Bedroom | weight = 62 kg
      carton Toys | room = Bedroom | gross = 9 kg
        item Ball | room = Garden | weight = 1 kg
    """
  expect report_on(text, :split) == """
    Room: Bedroom
      line    counted  what
         2  in line 1  item Bed  [weighs 62 kg; take from crate LV2 on line 1]
         3  in line 1  carton Toys  [gross weight 9 kg; holds things for other lists; take from crate LV2 on line 1]
      Total: 0 kg
      This leaves out 2 things above, weighed with a container on another list.
      To carry: 2 pieces
      Heaviest known: item Bed on line 2, 62 kg as packed

    Room: Garden
      line    counted  what
         4  in line 1  item Ball  [weighs 1 kg; take from crate LV2 > carton Toys on line 3]
      Total: 0 kg
      This leaves out 1 thing above, weighed with a container on another list.
      To carry: 1 piece
      Heaviest known: item Ball on line 4, 1 kg as packed

    No room
      line    counted  what
         1    39.5 kg  crate LV2  [gross weight; holds things for other lists]
      Total: 39.5 kg
      This includes 3 things on other lists, weighed with a container on this one.
      To carry: 1 piece
      Heaviest known: crate LV2 on line 1, 39.5 kg as packed

    Whole load: 2 items, 1 carton, 1 crate
    Total: 39.5 kg

    Check line 1: crate LV2 has a gross weight of 39.5 kg, but its recorded parts come to 181 kg.
    """
}

test "a container with a warning may be in a split one" {
  text = """
    crate A | room = Hall | empty = 10 kg | gross = 20 kg
      carton Tools | room = Shed | gross = 1 kg
        item Anvil | room = Garage | weight = 50 kg
      item Vice | room = Garage | weight = 9 kg
    """
  expect report_on(text, :split) == """
    Room: Hall
      line    counted  what
         1      10 kg  crate A  [rest of gross weight 20 kg; holds things for other lists]
      Total: 10 kg
      To carry: 1 piece
      Heaviest known: crate A on line 1, 20 kg as packed

    Room: Shed
      line    counted  what
         2       1 kg  carton Tools  [gross weight; holds things for other lists; take from crate A on line 1]
      Total: 1 kg
      This includes 1 thing on other lists, weighed with a container on this one.
      To carry: 1 piece
      Heaviest known: carton Tools on line 2, 1 kg as packed

    Room: Garage
      line    counted  what
         3  in line 2  item Anvil  [weighs 50 kg; take from crate A > carton Tools on line 2]
         4       9 kg  item Vice  [take from crate A on line 1]
      Total: 9 kg
      This leaves out 1 thing above, weighed with a container on another list.
      To carry: 2 pieces
      Heaviest known: item Anvil on line 3, 50 kg as packed

    Whole load: 2 items, 1 carton, 1 crate
    Total: 20 kg

    Check line 2: carton Tools has a gross weight of 1 kg, but its recorded parts come to 50 kg.
    """
}

test "a rest may be 0 kg, and a thing that returns to an outer container's room is a piece" {
  text = """
    carton Exact | room = Hall | gross = 6.002 kg
      item Left speaker | room = Den | weight = 3.001 kg
      item Right speaker | room = DEN | weight = 3.001 kg
    crate Open | room = Hall | empty = 5 kg
      carton Coats | room = Loft | empty = 0.5 kg
        item Hat | room = Hall | weight = 0.2 kg
    """
  expect report_on(text, :split) == """
    Room: Hall
      line   counted  what
         1      0 kg  carton Exact  [rest of gross weight 6.002 kg; holds things for other lists]
         4      5 kg  crate Open  [empty weight; with contents 5.7 kg; holds things for other lists]
         6    0.2 kg    item Hat  [take from crate Open > carton Coats on line 5]
      Total: 5.2 kg
      To carry: 3 pieces
      Heaviest known: carton Exact on line 1, 6.002 kg as packed

    Room: Den
      line   counted  what
         2  3.001 kg  item Left speaker  [take from carton Exact on line 1]
         3  3.001 kg  item Right speaker  [take from carton Exact on line 1]
      Total: 6.002 kg
      To carry: 2 pieces
      Heaviest known: item Left speaker on line 2, 3.001 kg as packed

    Room: Loft
      line   counted  what
         5    0.5 kg  carton Coats  [empty weight; with contents 0.7 kg; holds things for other lists; take from crate Open on line 4]
      Total: 0.5 kg
      To carry: 1 piece
      Heaviest known: carton Coats on line 5, 0.7 kg as packed

    Whole load: 3 items, 2 cartons, 1 crate
    Total: 11.702 kg
    """
}

test "a heavy piece's room is spelled as in its heading, and exactly the limit isn't heavy" {
  text = """
    item Desk | room = Tom's room | weight = 22.5 kg
    item Washer | room = Kitchen | weight = 71 kg
    item Chest | room = TOM’S ROOM | weight = 22.501 kg
    """
  expect report_on(text, :whole, 22_500) == """
    Room: Tom's room
      line    counted  what
         1    22.5 kg  item Desk
         3  22.501 kg  item Chest
      Total: 45.001 kg

    Room: Kitchen
      line    counted  what
         2      71 kg  item Washer
      Total: 71 kg

    Whole load: 3 items, 0 cartons, 0 crates
    Total: 116.001 kg

    Heavy pieces, over 22.5 kg:
      line 2: item Washer, 71 kg, to Kitchen
      line 3: item Chest, 22.501 kg, to Tom's room
      In all: 2 pieces, 93.501 kg
    """
}

test "a heavy container is one piece, with its weight as packed" {
  text = """
    crate Tools | room = Garage | gross = 95 kg
      item Anvil | weight = 50 kg
      carton Bits
        item Drill
    carton Records | room = Lounge | empty = 1 kg
      item Jazz | weight = 13 kg
      item Opera | weight = 12 kg
    """
  expect report_on(text, :whole, 25_000) == """
    Room: Garage
      line    counted  what
         1      95 kg  crate Tools  [gross weight]
         2  in line 1    item Anvil  [weighs 50 kg]
         3  in line 1    carton Bits  [with contents at least 0 kg (incomplete: 2 weights missing)]
         4  in line 1      item Drill
      Total: 95 kg

    Room: Lounge
      line    counted  what
         5       1 kg  carton Records  [empty weight; with contents 26 kg]
         6      13 kg    item Jazz
         7      12 kg    item Opera
      Total: 26 kg

    Whole load: 4 items, 2 cartons, 1 crate
    Total: 121 kg

    Heavy pieces, over 25 kg:
      line 1: crate Tools, 95 kg, to Garage
      line 5: carton Records, 26 kg, to Lounge
      In all: 2 pieces, 121 kg
    """
}

test "a split container is as heavy as it's packed" {
  text = """
    crate C1 | room = Kitchen | gross = 42.5 kg
      item Skillet | weight = 2.1 kg
      item Lamp | room = Study | weight = 2 kg
    item Bicycle | weight = 11 kg
    """
  expect report_on(text, :split, 25_000) == """
    Room: Kitchen
      line  counted  what
         1  38.4 kg  crate C1  [rest of gross weight 42.5 kg; holds things for other lists]
         2   2.1 kg    item Skillet
      Total: 40.5 kg
      To carry: 1 piece
      Heaviest known: crate C1 on line 1, 42.5 kg as packed

    Room: Study
      line  counted  what
         3     2 kg  item Lamp  [take from crate C1 on line 1]
      Total: 2 kg
      To carry: 1 piece
      Heaviest known: item Lamp on line 3, 2 kg as packed

    No room
      line  counted  what
         4    11 kg  item Bicycle
      Total: 11 kg
      To carry: 1 piece
      Heaviest known: item Bicycle on line 4, 11 kg as packed

    Whole load: 3 items, 0 cartons, 1 crate
    Total: 53.5 kg

    Heavy pieces, over 25 kg:
      line 1: crate C1, 42.5 kg, to Kitchen
      In all: 1 piece, 42.5 kg
    """
}

test "with no heavy pieces, those that aren't fully weighed are still counted" {
  text = """
    carton Odds | room = Hall
      item Clock | weight = 25 kg
    item Ladder
    item Rug | room = Hall | weight = 5 kg
    """
  expect report_on(text, :whole, 25_000) == """
    Room: Hall
      line  counted  what
         1  missing  carton Odds  [empty weight; with contents at least 25 kg (incomplete: 1 weight missing)]
         2    25 kg    item Clock
         4     5 kg  item Rug
      Total: at least 30 kg (incomplete: 1 weight missing)

    No room
      line  counted  what
         3  missing  item Ladder
      Total: at least 0 kg (incomplete: 1 weight missing)

    Whole load: 3 items, 1 carton, 0 crates
    Total: at least 30 kg (incomplete: 2 weights missing)

    Heavy pieces, over 25 kg:
      In all: 0 pieces, 0 kg
      Not fully weighed, so perhaps heavy too: 2 pieces
    """
}

test "the heavy pieces come before the warnings" {
  text = """
    carton Short | room = Study | empty = 0.5 kg | gross = 3 kg
      item Atlas | weight = 3 kg
    item Balloon | room = Study | weight = 0 kg
    """
  expect report_on(text, :whole, 0) == """
    Room: Study
      line    counted  what
         1       3 kg  carton Short  [gross weight]
         2  in line 1    item Atlas  [weighs 3 kg]
         3       0 kg  item Balloon
      Total: 3 kg

    Whole load: 2 items, 1 carton, 0 crates
    Total: 3 kg

    Heavy pieces, over 0 kg:
      line 1: carton Short, 3 kg, to Study
      In all: 1 piece, 3 kg

    Check line 1: carton Short has a gross weight of 3 kg, but its recorded parts come to 3.5 kg.
    """
}

test "a mistyped gross weight gives no all-clear" {
  text = """
    crate LV2 | room = Lounge | gross = 21 kg
      item Piano | weight = 190 kg
    """
  expect report_on(text, :whole, 25_000) == """
    Room: Lounge
      line    counted  what
         1      21 kg  crate LV2  [gross weight]
         2  in line 1    item Piano  [weighs 190 kg]
      Total: 21 kg

    Whole load: 1 item, 0 cartons, 1 crate
    Total: 21 kg

    Heavy pieces, over 25 kg:
      In all: 0 pieces, 0 kg
      Gross weight in doubt, so perhaps heavy too: 1 piece

    Check line 1: crate LV2 has a gross weight of 21 kg, but its recorded parts come to 190 kg.
    """
}

test "a raised gross weight counts in the parts around it, and exactly the limit isn't in doubt" {
  text = """
    crate A | room = Study | empty = 10 kg
      carton Books | gross = 1.6 kg
        item Atlases | weight = 16 kg
      item Globe
    carton B | room = Hall | gross = 2.5 kg
      item Tiles | weight = 25 kg
    crate C | room = Hall | gross = 20 kg
      carton Tools | gross = 3 kg
        item Anvil | weight = 30 kg
    item Mirror | room = Hall
    """
  expect report_on(text, :whole, 25_000) == """
    Room: Study
      line    counted  what
         1      10 kg  crate A  [empty weight; with contents at least 11.6 kg (incomplete: 1 weight missing)]
         2     1.6 kg    carton Books  [gross weight]
         3  in line 2      item Atlases  [weighs 16 kg]
         4    missing    item Globe
      Total: at least 11.6 kg (incomplete: 1 weight missing)

    Room: Hall
      line    counted  what
         5     2.5 kg  carton B  [gross weight]
         6  in line 5    item Tiles  [weighs 25 kg]
         7      20 kg  crate C  [gross weight]
         8  in line 7    carton Tools  [gross weight 3 kg]
         9  in line 7      item Anvil  [weighs 30 kg]
        10    missing  item Mirror
      Total: at least 22.5 kg (incomplete: 1 weight missing)

    Whole load: 5 items, 3 cartons, 2 crates
    Total: at least 34.1 kg (incomplete: 2 weights missing)

    Heavy pieces, over 25 kg:
      In all: 0 pieces, 0 kg
      Gross weight in doubt, so perhaps heavy too: 2 pieces
      Not fully weighed, so perhaps heavy too: 1 piece

    Check line 2: carton Books has a gross weight of 1.6 kg, but its recorded parts come to 16 kg.
    Check line 5: carton B has a gross weight of 2.5 kg, but its recorded parts come to 25 kg.
    Check line 8: carton Tools has a gross weight of 3 kg, but its recorded parts come to 30 kg.
    """
}

test "a crate in doubt may hold a heavy piece, and one that's not fully weighed" {
  text = """
    crate A | room = Kitchen | gross = 10 kg
      item Safe | room = Study | weight = 60 kg
      item Lamp | room = Study
    """
  expect report_on(text, :whole, 25_000) == """
    Room: Kitchen
      line    counted  what
         1      10 kg  crate A  [gross weight; holds things for other lists]
      Total: 10 kg
      This includes 2 things on other lists, weighed with a container on this one.

    Room: Study
      line    counted  what
         2  in line 1  item Safe  [weighs 60 kg; take from crate A on line 1]
         3  in line 1  item Lamp  [take from crate A on line 1]
      Total: 0 kg
      This leaves out 2 things above, weighed with a container on another list.

    Whole load: 2 items, 0 cartons, 1 crate
    Total: 10 kg

    Heavy pieces, over 25 kg:
      line 2: item Safe, 60 kg, to Study
      In all: 1 piece, 60 kg
      Gross weight in doubt, so perhaps heavy too: 1 piece
      Not fully weighed, so perhaps heavy too: 1 piece

    Check line 1: crate A has a gross weight of 10 kg, but its recorded parts come to 60 kg.
    """
}

test "a heavy piece in another says which line includes its weight" {
  text = """
    crate A | room = Kitchen | gross = 100 kg
      carton B | room = Hall | empty = 2 kg
        item Safe | room = Study | weight = 60 kg
        item Coat
    item Desk | weight = 40 kg
    """
  expect report_on(text, :split, 25_000) == """
    Room: Kitchen
      line    counted  what
         1      38 kg  crate A  [rest of gross weight 100 kg; holds things for other lists]
      Total: 38 kg
      This includes 1 thing on other lists, weighed with a container on this one.
      To carry: 1 piece
      Heaviest known: crate A on line 1, 100 kg as packed

    Room: Hall
      line    counted  what
         2       2 kg  carton B  [empty weight; with contents at least 62 kg (incomplete: 1 weight missing); holds things for other lists; take from crate A on line 1]
         4  in line 1    item Coat
      Total: 2 kg
      This leaves out 1 thing above, weighed with a container on another list.
      To carry: 1 piece, 1 not fully weighed
      Heaviest known: carton B on line 2, at least 62 kg as packed

    Room: Study
      line    counted  what
         3      60 kg  item Safe  [take from crate A > carton B on line 2]
      Total: 60 kg
      To carry: 1 piece
      Heaviest known: item Safe on line 3, 60 kg as packed

    No room
      line    counted  what
         5      40 kg  item Desk
      Total: 40 kg
      To carry: 1 piece
      Heaviest known: item Desk on line 5, 40 kg as packed

    Whole load: 3 items, 1 carton, 1 crate
    Total: 140 kg

    Heavy pieces, over 25 kg:
      line 1: crate A, 100 kg, to Kitchen
      line 2: carton B, at least 62 kg, to Hall  [included in line 1]
      line 3: item Safe, 60 kg, to Study  [included in line 1]
      line 5: item Desk, 40 kg, no room
      In all: 4 pieces, 140 kg
    """
}

test "an unweighed piece in a crate that's under the limit isn't perhaps heavy" {
  text = """
    crate A | room = Kitchen | gross = 20 kg
      item Lamp | room = Study
    """
  expect report_on(text, :split, 25_000) == """
    Room: Kitchen
      line    counted  what
         1      20 kg  crate A  [rest of gross weight 20 kg; holds things for other lists]
      Total: 20 kg
      This includes 1 thing on other lists, weighed with a container on this one.
      To carry: 1 piece
      Heaviest known: crate A on line 1, 20 kg as packed

    Room: Study
      line    counted  what
         2  in line 1  item Lamp  [take from crate A on line 1]
      Total: 0 kg
      This leaves out 1 thing above, weighed with a container on another list.
      To carry: 1 piece, 1 not fully weighed

    Whole load: 1 item, 0 cartons, 1 crate
    Total: 20 kg

    Heavy pieces, over 25 kg:
      In all: 0 pieces, 0 kg
    """
}

test "a piece weighs at most its known weight plus what's left of the nearest gross weight" {
  text = """
    crate A | room = Kitchen | gross = 100 kg | empty = 15 kg
      item Cooker | weight = 60 kg
      carton Books | room = Study
        item Atlas | weight = 5 kg
    crate B | room = Kitchen | gross = 100.001 kg | empty = 15 kg
      item Fridge | weight = 60 kg
      carton Files | room = Study
        item Ledger | weight = 5 kg
    crate C | room = Kitchen | gross = 200 kg
      carton Odds | gross = 8 kg
        item Clock | room = Study
    """
  expect report_on(text, :whole, 25_000) == """
    Room: Kitchen
      line     counted  what
         1      100 kg  crate A  [gross weight; holds things for other lists]
         2   in line 1    item Cooker  [weighs 60 kg]
         5  100.001 kg  crate B  [gross weight; holds things for other lists]
         6   in line 5    item Fridge  [weighs 60 kg]
         9      200 kg  crate C  [gross weight; holds things for other lists]
        10   in line 9    carton Odds  [gross weight 8 kg; holds things for other lists]
      Total: 400.001 kg
      This includes 5 things on other lists, weighed with a container on this one.

    Room: Study
      line     counted  what
         3   in line 1  carton Books  [with contents at least 5 kg (incomplete: 1 weight missing); take from crate A on line 1]
         4   in line 1    item Atlas  [weighs 5 kg]
         7   in line 5  carton Files  [with contents at least 5 kg (incomplete: 1 weight missing); take from crate B on line 5]
         8   in line 5    item Ledger  [weighs 5 kg]
        11   in line 9  item Clock  [take from crate C > carton Odds on line 10]
      Total: 0 kg
      This leaves out 5 things above, weighed with a container on another list.

    Whole load: 5 items, 3 cartons, 3 crates
    Total: 400.001 kg

    Heavy pieces, over 25 kg:
      line 1: crate A, 100 kg, to Kitchen
      line 5: crate B, 100.001 kg, to Kitchen
      line 9: crate C, 200 kg, to Kitchen
      In all: 3 pieces, 400.001 kg
      Not fully weighed, so perhaps heavy too: 1 piece
    """
}
