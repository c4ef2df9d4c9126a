// What the report says with --split: first the rooms' own weights, and then the pieces to carry.
import ./helpers { report_on }

test "a piano counts in its own room with --split, and with its crate without it" {
  text = """
    crate LV1 | empty = 110 kg | gross = 400 kg
      item Piano | room = Lounge | weight = 210 kg
      item Armchair | room = Lounge | weight = 28 kg
      carton Dishes | room = Kitchen | gross = 22 kg
        item Plates | weight = 9 kg
        item Glasses
      item Wardrobe | room = Bedroom
    """
  expect report_on(text, :split) == """
    Room: Lounge
      line    counted  what
         2     210 kg  item Piano  [take from crate LV1 on line 1]
         3      28 kg  item Armchair  [take from crate LV1 on line 1]
      Total: 238 kg
      To carry: 2 pieces
      Heaviest known: item Piano on line 2, 210 kg as packed

    Room: Kitchen
      line    counted  what
         4      22 kg  carton Dishes  [gross weight; take from crate LV1 on line 1]
         5  in line 4    item Plates  [weighs 9 kg]
         6  in line 4    item Glasses
      Total: 22 kg
      To carry: 1 piece
      Heaviest known: carton Dishes on line 4, 22 kg as packed

    Room: Bedroom
      line    counted  what
         7  in line 1  item Wardrobe  [take from crate LV1 on line 1]
      Total: 0 kg
      This leaves out 1 thing above, weighed with a container on another list.
      To carry: 1 piece, 1 not fully weighed

    No room
      line    counted  what
         1     140 kg  crate LV1  [rest of gross weight 400 kg; holds things for other lists]
      Total: 140 kg
      This includes 1 thing on other lists, weighed with a container on this one.
      To carry: 1 piece
      Heaviest known: crate LV1 on line 1, 400 kg as packed

    Whole load: 5 items, 1 carton, 1 crate
    Total: 400 kg
    """
  expect report_on(text, :whole) == """
    Room: Lounge
      line    counted  what
         2  in line 1  item Piano  [weighs 210 kg; take from crate LV1 on line 1]
         3  in line 1  item Armchair  [weighs 28 kg; take from crate LV1 on line 1]
      Total: 0 kg
      This leaves out 2 things above, weighed with a container on another list.

    Room: Kitchen
      line    counted  what
         4  in line 1  carton Dishes  [gross weight 22 kg; take from crate LV1 on line 1]
         5  in line 1    item Plates  [weighs 9 kg]
         6  in line 1    item Glasses
      Total: 0 kg
      This leaves out 3 things above, weighed with a container on another list.

    Room: Bedroom
      line    counted  what
         7  in line 1  item Wardrobe  [take from crate LV1 on line 1]
      Total: 0 kg
      This leaves out 1 thing above, weighed with a container on another list.

    No room
      line    counted  what
         1     400 kg  crate LV1  [gross weight; holds things for other lists]
      Total: 400 kg
      This includes 6 things on other lists, weighed with a container on this one.

    Whole load: 5 items, 1 carton, 1 crate
    Total: 400 kg
    """
}

test "a thing with no figure is in the rest of the nearest split container" {
  text = """
    crate A | room = Hall | gross = 100 kg
      carton Books | room = Study | gross = 24 kg
        item Novels
        item Cookery books | room = Kitchen | weight = 6 kg
        item Recipes | room = Kitchen
      carton Odds | room = Kitchen
        item Kettle | weight = 7.5 kg
        item Mugs
    """
  expect report_on(text, :split) == """
    Room: Hall
      line    counted  what
         1    68.5 kg  crate A  [rest of gross weight 100 kg; holds things for other lists]
      Total: 68.5 kg
      This includes 2 things on other lists, weighed with a container on this one.
      To carry: 1 piece
      Heaviest known: crate A on line 1, 100 kg as packed

    Room: Study
      line    counted  what
         2      18 kg  carton Books  [rest of gross weight 24 kg; holds things for other lists; take from crate A on line 1]
         3  in line 2    item Novels
      Total: 18 kg
      This includes 1 thing on other lists, weighed with a container on this one.
      To carry: 1 piece
      Heaviest known: carton Books on line 2, 24 kg as packed

    Room: Kitchen
      line    counted  what
         4       6 kg  item Cookery books  [take from crate A > carton Books on line 2]
         5  in line 2  item Recipes  [take from crate A > carton Books on line 2]
         6  in line 1  carton Odds  [with contents at least 7.5 kg (incomplete: 2 weights missing); take from crate A on line 1]
         7     7.5 kg    item Kettle
         8  in line 1    item Mugs
      Total: 13.5 kg
      This leaves out 3 things above, weighed with a container on another list.
      To carry: 3 pieces, 2 not fully weighed
      Heaviest known: carton Odds on line 6, at least 7.5 kg as packed

    Whole load: 5 items, 2 cartons, 1 crate
    Total: 100 kg
    """
}

test "a container with a warning stays whole, and so does all that's in it" {
  text = """
    crate LV2 | empty = 110 kg | gross = 39.5 kg
      item Bed | room = Bedroom | weight = 62 kg
      carton Toys | room = Bedroom | gross = 9 kg
        item Ball | room = Garden | weight = 1 kg
    """
  expect report_on(text, :split) == """
    Room: Bedroom
      line    counted  what
         2  in line 1  item Bed  [weighs 62 kg; take from crate LV2 on line 1]
         3  in line 1  carton Toys  [gross weight 9 kg; holds things for other lists; take from crate LV2 on line 1]
      Total: 0 kg
      This leaves out 2 things above, weighed with a container on another list.
      To carry: 2 pieces
      Heaviest known: item Bed on line 2, 62 kg as packed

    Room: Garden
      line    counted  what
         4  in line 1  item Ball  [weighs 1 kg; take from crate LV2 > carton Toys on line 3]
      Total: 0 kg
      This leaves out 1 thing above, weighed with a container on another list.
      To carry: 1 piece
      Heaviest known: item Ball on line 4, 1 kg as packed

    No room
      line    counted  what
         1    39.5 kg  crate LV2  [gross weight; holds things for other lists]
      Total: 39.5 kg
      This includes 3 things on other lists, weighed with a container on this one.
      To carry: 1 piece
      Heaviest known: crate LV2 on line 1, 39.5 kg as packed

    Whole load: 2 items, 1 carton, 1 crate
    Total: 39.5 kg

    Check line 1: crate LV2 has a gross weight of 39.5 kg, but its recorded parts come to 181 kg.
    """
}

test "a container with a warning may be in a split one" {
  text = """
    crate A | room = Hall | empty = 10 kg | gross = 20 kg
      carton Tools | room = Shed | gross = 1 kg
        item Anvil | room = Garage | weight = 50 kg
      item Vice | room = Garage | weight = 9 kg
    """
  expect report_on(text, :split) == """
    Room: Hall
      line    counted  what
         1      10 kg  crate A  [rest of gross weight 20 kg; holds things for other lists]
      Total: 10 kg
      To carry: 1 piece
      Heaviest known: crate A on line 1, 20 kg as packed

    Room: Shed
      line    counted  what
         2       1 kg  carton Tools  [gross weight; holds things for other lists; take from crate A on line 1]
      Total: 1 kg
      This includes 1 thing on other lists, weighed with a container on this one.
      To carry: 1 piece
      Heaviest known: carton Tools on line 2, 1 kg as packed

    Room: Garage
      line    counted  what
         3  in line 2  item Anvil  [weighs 50 kg; take from crate A > carton Tools on line 2]
         4       9 kg  item Vice  [take from crate A on line 1]
      Total: 9 kg
      This leaves out 1 thing above, weighed with a container on another list.
      To carry: 2 pieces
      Heaviest known: item Anvil on line 3, 50 kg as packed

    Whole load: 2 items, 1 carton, 1 crate
    Total: 20 kg

    Check line 2: carton Tools has a gross weight of 1 kg, but its recorded parts come to 50 kg.
    """
}

test "a rest may be 0 kg, and a thing that returns to an outer container's room is a piece" {
  text = """
    carton Exact | room = Hall | gross = 6.002 kg
      item Left speaker | room = Den | weight = 3.001 kg
      item Right speaker | room = DEN | weight = 3.001 kg
    crate Open | room = Hall | empty = 5 kg
      carton Coats | room = Loft | empty = 0.5 kg
        item Hat | room = Hall | weight = 0.2 kg
    """
  expect report_on(text, :split) == """
    Room: Hall
      line   counted  what
         1      0 kg  carton Exact  [rest of gross weight 6.002 kg; holds things for other lists]
         4      5 kg  crate Open  [empty weight; with contents 5.7 kg; holds things for other lists]
         6    0.2 kg    item Hat  [take from crate Open > carton Coats on line 5]
      Total: 5.2 kg
      To carry: 3 pieces
      Heaviest known: carton Exact on line 1, 6.002 kg as packed

    Room: Den
      line   counted  what
         2  3.001 kg  item Left speaker  [take from carton Exact on line 1]
         3  3.001 kg  item Right speaker  [take from carton Exact on line 1]
      Total: 6.002 kg
      To carry: 2 pieces
      Heaviest known: item Left speaker on line 2, 3.001 kg as packed

    Room: Loft
      line   counted  what
         5    0.5 kg  carton Coats  [empty weight; with contents 0.7 kg; holds things for other lists; take from crate Open on line 4]
      Total: 0.5 kg
      To carry: 1 piece
      Heaviest known: carton Coats on line 5, 0.7 kg as packed

    Whole load: 3 items, 2 cartons, 1 crate
    Total: 11.702 kg
    """
}

fn piece_lines_on(text: Str) -> List<Text> {
  report_on(text, :split)
    .lines()
    .filter(line => line.contains("To carry") or line.contains("Heaviest"))
    .map(line => "{line}")
}

test "a tie for the heaviest piece goes to the first, whether or not it's fully weighed" {
  chair = "item Chair | weight = 5 kg\n"
  box = "carton Box\n item Vase | weight = 5 kg\n"
  to_carry = "  To carry: 2 pieces, 1 not fully weighed"
  expect piece_lines_on(chair + box)
    == [to_carry, "  Heaviest known: item Chair on line 1, 5 kg as packed"]
  expect piece_lines_on(box + chair)
    == [to_carry, "  Heaviest known: carton Box on line 1, at least 5 kg as packed"]
}

test "counts of pieces have commas, and a piece that weighs 0 kg is never the heaviest" {
  text = "item Balloon | weight = 0 kg\n".repeat(100) + "item Chair\n".repeat(1100)
  expect piece_lines_on(text) == ["  To carry: 1,200 pieces, 1,100 not fully weighed"]
}
