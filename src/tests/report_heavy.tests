// What the report says with --heavy. heavy.tests checks the figures before they're put in words,
// and main.tests checks how the option is given.
import ./helpers { report_on }

test "a heavy piece's room is spelled as in its heading, and exactly the limit isn't heavy" {
  text = """
    item Desk | room = Tom's room | weight = 22.5 kg
    item Washer | room = Kitchen | weight = 71 kg
    item Chest | room = TOM’S ROOM | weight = 22.501 kg
    """
  expect report_on(text, :whole, 22_500) == """
    Room: Tom's room
      line    counted  what
         1    22.5 kg  item Desk
         3  22.501 kg  item Chest
      Total: 45.001 kg

    Room: Kitchen
      line    counted  what
         2      71 kg  item Washer
      Total: 71 kg

    Whole load: 3 items, 0 cartons, 0 crates
    Total: 116.001 kg

    Heavy pieces, over 22.5 kg:
      line 2: item Washer, 71 kg, to Kitchen
      line 3: item Chest, 22.501 kg, to Tom's room
      In all: 2 pieces, 93.501 kg
    """
}

test "a heavy container is one piece, with its weight as packed" {
  text = """
    crate Tools | room = Garage | gross = 95 kg
      item Anvil | weight = 50 kg
      carton Bits
        item Drill
    carton Records | room = Lounge | empty = 1 kg
      item Jazz | weight = 13 kg
      item Opera | weight = 12 kg
    """
  expect report_on(text, :whole, 25_000) == """
    Room: Garage
      line    counted  what
         1      95 kg  crate Tools  [gross weight]
         2  in line 1    item Anvil  [weighs 50 kg]
         3  in line 1    carton Bits  [with contents at least 0 kg (incomplete: 2 weights missing)]
         4  in line 1      item Drill
      Total: 95 kg

    Room: Lounge
      line    counted  what
         5       1 kg  carton Records  [empty weight; with contents 26 kg]
         6      13 kg    item Jazz
         7      12 kg    item Opera
      Total: 26 kg

    Whole load: 4 items, 2 cartons, 1 crate
    Total: 121 kg

    Heavy pieces, over 25 kg:
      line 1: crate Tools, 95 kg, to Garage
      line 5: carton Records, 26 kg, to Lounge
      In all: 2 pieces, 121 kg
    """
}

test "a split container is as heavy as it's packed" {
  text = """
    crate C1 | room = Kitchen | gross = 42.5 kg
      item Skillet | weight = 2.1 kg
      item Lamp | room = Study | weight = 2 kg
    item Bicycle | weight = 11 kg
    """
  expect report_on(text, :split, 25_000) == """
    Room: Kitchen
      line  counted  what
         1  38.4 kg  crate C1  [rest of gross weight 42.5 kg; holds things for other lists]
         2   2.1 kg    item Skillet
      Total: 40.5 kg
      To carry: 1 piece
      Heaviest known: crate C1 on line 1, 42.5 kg as packed

    Room: Study
      line  counted  what
         3     2 kg  item Lamp  [take from crate C1 on line 1]
      Total: 2 kg
      To carry: 1 piece
      Heaviest known: item Lamp on line 3, 2 kg as packed

    No room
      line  counted  what
         4    11 kg  item Bicycle
      Total: 11 kg
      To carry: 1 piece
      Heaviest known: item Bicycle on line 4, 11 kg as packed

    Whole load: 3 items, 0 cartons, 1 crate
    Total: 53.5 kg

    Heavy pieces, over 25 kg:
      line 1: crate C1, 42.5 kg, to Kitchen
      In all: 1 piece, 42.5 kg
    """
}

test "with no heavy pieces, those that aren't fully weighed are still counted" {
  text = """
    carton Odds | room = Hall
      item Clock | weight = 25 kg
    item Ladder
    item Rug | room = Hall | weight = 5 kg
    """
  expect report_on(text, :whole, 25_000) == """
    Room: Hall
      line  counted  what
         1  missing  carton Odds  [empty weight; with contents at least 25 kg (incomplete: 1 weight missing)]
         2    25 kg    item Clock
         4     5 kg  item Rug
      Total: at least 30 kg (incomplete: 1 weight missing)

    No room
      line  counted  what
         3  missing  item Ladder
      Total: at least 0 kg (incomplete: 1 weight missing)

    Whole load: 3 items, 1 carton, 0 crates
    Total: at least 30 kg (incomplete: 2 weights missing)

    Heavy pieces, over 25 kg:
      In all: 0 pieces, 0 kg
      Not fully weighed, so perhaps heavy too: 2 pieces
    """
}

test "an inventory with nothing in it still has the block" {
  expect report_on("# Nothing is packed yet\n\n", :split, 25_000) == """
    Whole load: 0 items, 0 cartons, 0 crates
    Total: 0 kg

    Heavy pieces, over 25 kg:
      In all: 0 pieces, 0 kg
    """
}

test "pieces of the largest weight are printed exactly, and so are their totals" {
  text = """
    item A | weight = 9223372036854775.807 kg
    item B | weight = 9223372036854775.807 kg
    """
  expect report_on(text, :split, 25_000) == """
    No room
      line                  counted  what
         1  9223372036854775.807 kg  item A
         2  9223372036854775.807 kg  item B
      Total: 18446744073709551.614 kg
      To carry: 2 pieces
      Heaviest known: item A on line 1, 9223372036854775.807 kg as packed

    Whole load: 2 items, 0 cartons, 0 crates
    Total: 18446744073709551.614 kg

    Heavy pieces, over 25 kg:
      line 1: item A, 9223372036854775.807 kg, no room
      line 2: item B, 9223372036854775.807 kg, no room
      In all: 2 pieces, 18446744073709551.614 kg
    """
}

test "the heavy pieces come before the warnings" {
  text = """
    carton Short | room = Study | empty = 0.5 kg | gross = 3 kg
      item Atlas | weight = 3 kg
    item Balloon | room = Study | weight = 0 kg
    """
  expect report_on(text, :whole, 0) == """
    Room: Study
      line    counted  what
         1       3 kg  carton Short  [gross weight]
         2  in line 1    item Atlas  [weighs 3 kg]
         3       0 kg  item Balloon
      Total: 3 kg

    Whole load: 2 items, 1 carton, 0 crates
    Total: 3 kg

    Heavy pieces, over 0 kg:
      line 1: carton Short, 3 kg, to Study
      In all: 1 piece, 3 kg

    Check line 1: carton Short has a gross weight of 3 kg, but its recorded parts come to 3.5 kg.
    """
}

test "a mistyped gross weight gives no all-clear" {
  text = """
    crate LV2 | room = Lounge | gross = 21 kg
      item Piano | weight = 190 kg
    """
  expect report_on(text, :whole, 25_000) == """
    Room: Lounge
      line    counted  what
         1      21 kg  crate LV2  [gross weight]
         2  in line 1    item Piano  [weighs 190 kg]
      Total: 21 kg

    Whole load: 1 item, 0 cartons, 1 crate
    Total: 21 kg

    Heavy pieces, over 25 kg:
      In all: 0 pieces, 0 kg
      Gross weight in doubt, so perhaps heavy too: 1 piece

    Check line 1: crate LV2 has a gross weight of 21 kg, but its recorded parts come to 190 kg.
    """
}

test "a raised gross weight counts in the parts around it, and exactly the limit isn't in doubt" {
  text = """
    crate A | room = Study | empty = 10 kg
      carton Books | gross = 1.6 kg
        item Atlases | weight = 16 kg
      item Globe
    carton B | room = Hall | gross = 2.5 kg
      item Tiles | weight = 25 kg
    crate C | room = Hall | gross = 20 kg
      carton Tools | gross = 3 kg
        item Anvil | weight = 30 kg
    item Mirror | room = Hall
    """
  expect report_on(text, :whole, 25_000) == """
    Room: Study
      line    counted  what
         1      10 kg  crate A  [empty weight; with contents at least 11.6 kg (incomplete: 1 weight missing)]
         2     1.6 kg    carton Books  [gross weight]
         3  in line 2      item Atlases  [weighs 16 kg]
         4    missing    item Globe
      Total: at least 11.6 kg (incomplete: 1 weight missing)

    Room: Hall
      line    counted  what
         5     2.5 kg  carton B  [gross weight]
         6  in line 5    item Tiles  [weighs 25 kg]
         7      20 kg  crate C  [gross weight]
         8  in line 7    carton Tools  [gross weight 3 kg]
         9  in line 7      item Anvil  [weighs 30 kg]
        10    missing  item Mirror
      Total: at least 22.5 kg (incomplete: 1 weight missing)

    Whole load: 5 items, 3 cartons, 2 crates
    Total: at least 34.1 kg (incomplete: 2 weights missing)

    Heavy pieces, over 25 kg:
      In all: 0 pieces, 0 kg
      Gross weight in doubt, so perhaps heavy too: 2 pieces
      Not fully weighed, so perhaps heavy too: 1 piece

    Check line 2: carton Books has a gross weight of 1.6 kg, but its recorded parts come to 16 kg.
    Check line 5: carton B has a gross weight of 2.5 kg, but its recorded parts come to 25 kg.
    Check line 8: carton Tools has a gross weight of 3 kg, but its recorded parts come to 30 kg.
    """
}

test "a crate in doubt may hold a heavy piece, and one that's not fully weighed" {
  text = """
    crate A | room = Kitchen | gross = 10 kg
      item Safe | room = Study | weight = 60 kg
      item Lamp | room = Study
    """
  expect report_on(text, :whole, 25_000) == """
    Room: Kitchen
      line    counted  what
         1      10 kg  crate A  [gross weight; holds things for other lists]
      Total: 10 kg
      This includes 2 things on other lists, weighed with a container on this one.

    Room: Study
      line    counted  what
         2  in line 1  item Safe  [weighs 60 kg; take from crate A on line 1]
         3  in line 1  item Lamp  [take from crate A on line 1]
      Total: 0 kg
      This leaves out 2 things above, weighed with a container on another list.

    Whole load: 2 items, 0 cartons, 1 crate
    Total: 10 kg

    Heavy pieces, over 25 kg:
      line 2: item Safe, 60 kg, to Study
      In all: 1 piece, 60 kg
      Gross weight in doubt, so perhaps heavy too: 1 piece
      Not fully weighed, so perhaps heavy too: 1 piece

    Check line 1: crate A has a gross weight of 10 kg, but its recorded parts come to 60 kg.
    """
}

test "a heavy piece in another says which line includes its weight" {
  text = """
    crate A | room = Kitchen | gross = 100 kg
      carton B | room = Hall | empty = 2 kg
        item Safe | room = Study | weight = 60 kg
        item Coat
    item Desk | weight = 40 kg
    """
  expect report_on(text, :split, 25_000) == """
    Room: Kitchen
      line    counted  what
         1      38 kg  crate A  [rest of gross weight 100 kg; holds things for other lists]
      Total: 38 kg
      This includes 1 thing on other lists, weighed with a container on this one.
      To carry: 1 piece
      Heaviest known: crate A on line 1, 100 kg as packed

    Room: Hall
      line    counted  what
         2       2 kg  carton B  [empty weight; with contents at least 62 kg (incomplete: 1 weight missing); holds things for other lists; take from crate A on line 1]
         4  in line 1    item Coat
      Total: 2 kg
      This leaves out 1 thing above, weighed with a container on another list.
      To carry: 1 piece, 1 not fully weighed
      Heaviest known: carton B on line 2, at least 62 kg as packed

    Room: Study
      line    counted  what
         3      60 kg  item Safe  [take from crate A > carton B on line 2]
      Total: 60 kg
      To carry: 1 piece
      Heaviest known: item Safe on line 3, 60 kg as packed

    No room
      line    counted  what
         5      40 kg  item Desk
      Total: 40 kg
      To carry: 1 piece
      Heaviest known: item Desk on line 5, 40 kg as packed

    Whole load: 3 items, 1 carton, 1 crate
    Total: 140 kg

    Heavy pieces, over 25 kg:
      line 1: crate A, 100 kg, to Kitchen
      line 2: carton B, at least 62 kg, to Hall  [included in line 1]
      line 3: item Safe, 60 kg, to Study  [included in line 1]
      line 5: item Desk, 40 kg, no room
      In all: 4 pieces, 140 kg
    """
}

test "a piece in doubt may be between two heavy pieces" {
  text = """
    crate A | room = Hall | gross = 30 kg
      carton B | room = Den | gross = 6 kg
        item Safe | room = Study | weight = 60 kg
    """
  expect report_on(text, :whole, 25_000) == """
    Room: Hall
      line    counted  what
         1      30 kg  crate A  [gross weight; holds things for other lists]
      Total: 30 kg
      This includes 2 things on other lists, weighed with a container on this one.

    Room: Den
      line    counted  what
         2  in line 1  carton B  [gross weight 6 kg; holds things for other lists; take from crate A on line 1]
      Total: 0 kg
      This leaves out 1 thing above, weighed with a container on another list.

    Room: Study
      line    counted  what
         3  in line 1  item Safe  [weighs 60 kg; take from crate A > carton B on line 2]
      Total: 0 kg
      This leaves out 1 thing above, weighed with a container on another list.

    Whole load: 1 item, 1 carton, 1 crate
    Total: 30 kg

    Heavy pieces, over 25 kg:
      line 1: crate A, 30 kg, to Hall
      line 3: item Safe, 60 kg, to Study  [included in line 1]
      In all: 2 pieces, 30 kg
      Gross weight in doubt, so perhaps heavy too: 1 piece

    Check line 2: carton B has a gross weight of 6 kg, but its recorded parts come to 60 kg.
    """
}

test "an unweighed piece in a crate that's under the limit isn't perhaps heavy" {
  text = """
    crate A | room = Kitchen | gross = 20 kg
      item Lamp | room = Study
    """
  expect report_on(text, :split, 25_000) == """
    Room: Kitchen
      line    counted  what
         1      20 kg  crate A  [rest of gross weight 20 kg; holds things for other lists]
      Total: 20 kg
      This includes 1 thing on other lists, weighed with a container on this one.
      To carry: 1 piece
      Heaviest known: crate A on line 1, 20 kg as packed

    Room: Study
      line    counted  what
         2  in line 1  item Lamp  [take from crate A on line 1]
      Total: 0 kg
      This leaves out 1 thing above, weighed with a container on another list.
      To carry: 1 piece, 1 not fully weighed

    Whole load: 1 item, 0 cartons, 1 crate
    Total: 20 kg

    Heavy pieces, over 25 kg:
      In all: 0 pieces, 0 kg
    """
}

test "a piece weighs at most its known weight plus what's left of the nearest gross weight" {
  text = """
    crate A | room = Kitchen | gross = 100 kg | empty = 15 kg
      item Cooker | weight = 60 kg
      carton Books | room = Study
        item Atlas | weight = 5 kg
    crate B | room = Kitchen | gross = 100.001 kg | empty = 15 kg
      item Fridge | weight = 60 kg
      carton Files | room = Study
        item Ledger | weight = 5 kg
    crate C | room = Kitchen | gross = 200 kg
      carton Odds | gross = 8 kg
        item Clock | room = Study
    """
  expect report_on(text, :whole, 25_000) == """
    Room: Kitchen
      line     counted  what
         1      100 kg  crate A  [gross weight; holds things for other lists]
         2   in line 1    item Cooker  [weighs 60 kg]
         5  100.001 kg  crate B  [gross weight; holds things for other lists]
         6   in line 5    item Fridge  [weighs 60 kg]
         9      200 kg  crate C  [gross weight; holds things for other lists]
        10   in line 9    carton Odds  [gross weight 8 kg; holds things for other lists]
      Total: 400.001 kg
      This includes 5 things on other lists, weighed with a container on this one.

    Room: Study
      line     counted  what
         3   in line 1  carton Books  [with contents at least 5 kg (incomplete: 1 weight missing); take from crate A on line 1]
         4   in line 1    item Atlas  [weighs 5 kg]
         7   in line 5  carton Files  [with contents at least 5 kg (incomplete: 1 weight missing); take from crate B on line 5]
         8   in line 5    item Ledger  [weighs 5 kg]
        11   in line 9  item Clock  [take from crate C > carton Odds on line 10]
      Total: 0 kg
      This leaves out 5 things above, weighed with a container on another list.

    Whole load: 5 items, 3 cartons, 3 crates
    Total: 400.001 kg

    Heavy pieces, over 25 kg:
      line 1: crate A, 100 kg, to Kitchen
      line 5: crate B, 100.001 kg, to Kitchen
      line 9: crate C, 200 kg, to Kitchen
      In all: 3 pieces, 400.001 kg
      Not fully weighed, so perhaps heavy too: 1 piece
    """
}
