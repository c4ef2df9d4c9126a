// What the report's lists and totals say, with no options.
import ./helpers { report_on }

test "a thing takes the room of the nearest container that has one" {
  text = """
    item Bicycle | weight = 11 kg
    crate C1 | room = Kitchen | empty = 5 kg
      carton Books | room = Study | empty = 0.5 kg
        carton Atlases | empty = 0.25 kg
          item Europe | weight = 2 kg
        item Recipes | room = Kitchen | weight = 1 kg
      item Kettle
    """
  expect report_on(text) == """
    Room: Kitchen
      line  counted  what
         2     5 kg  crate C1  [empty weight; with contents at least 8.75 kg (incomplete: 1 weight missing); holds things for other lists]
         6     1 kg    item Recipes  [take from crate C1 > carton Books on line 3]
         7  missing    item Kettle
      Total: at least 6 kg (incomplete: 1 weight missing)

    Room: Study
      line  counted  what
         3   0.5 kg  carton Books  [empty weight; with contents 3.75 kg; holds things for other lists; take from crate C1 on line 2]
         4  0.25 kg    carton Atlases  [empty weight; with contents 2.25 kg]
         5     2 kg      item Europe
      Total: 2.75 kg

    No room
      line  counted  what
         1    11 kg  item Bicycle
      Total: 11 kg

    Whole load: 4 items, 2 cartons, 1 crate
    Total: at least 19.75 kg (incomplete: 1 weight missing)
    """
}

test "what a gross weight includes is shown, and isn't counted or missed" {
  text = """
    crate C1 | room = Kitchen | gross = 40 kg
      carton Pans | gross = 9 kg
        item Wok
      carton Mugs | empty = 1 kg
        item Mug | weight = 0.3 kg
    """
  expect report_on(text) == """
    Room: Kitchen
      line    counted  what
         1      40 kg  crate C1  [gross weight]
         2  in line 1    carton Pans  [gross weight 9 kg]
         3  in line 1      item Wok
         4  in line 1    carton Mugs  [with contents 1.3 kg]
         5  in line 1      item Mug  [weighs 0.3 kg]
      Total: 40 kg

    Whole load: 2 items, 2 cartons, 1 crate
    Total: 40 kg
    """
}

test "both lists say when a weighed crate holds things for another room" {
  text = """
    crate C1 | room = Kitchen | gross = 40 kg
      carton Odds | gross = 9 kg
        item Lamp | room = Study | weight = 2 kg
        item Pen | room = Study
      item Kettle
    item Desk | room = Study | weight = 30 kg
    """
  expect report_on(text) == """
    Room: Kitchen
      line    counted  what
         1      40 kg  crate C1  [gross weight; holds things for other lists]
         2  in line 1    carton Odds  [gross weight 9 kg; holds things for other lists]
         5  in line 1    item Kettle
      Total: 40 kg
      This includes 2 things on other lists, weighed with a container on this one.

    Room: Study
      line    counted  what
         3  in line 1  item Lamp  [weighs 2 kg; take from crate C1 > carton Odds on line 2]
         4  in line 1  item Pen  [take from crate C1 > carton Odds on line 2]
         6      30 kg  item Desk
      Total: 30 kg
      This leaves out 2 things above, weighed with a container on another list.

    Whole load: 4 items, 1 carton, 1 crate
    Total: 70 kg
    """
}

test "the slips under Limits in README.md make a valid inventory" {
  text = """
    carton Linen | room = Bedroom | empty = 1.250 kg
    crate A | room = Kitchen | gross = 30 kg
      item Lamp room: Study
    # carton Tools | room = Shed
      item Saw | weight = 2 kg
    """
  expect report_on(text) == """
    Room: Bedroom
      line    counted  what
         1    1.25 kg  carton Linen  [empty weight; with contents 1.25 kg]
      Total: 1.25 kg

    Room: Kitchen
      line    counted  what
         2      30 kg  crate A  [gross weight]
         3  in line 2    item Lamp room: Study
         5  in line 2    item Saw  [weighs 2 kg]
      Total: 30 kg

    Whole load: 2 items, 1 carton, 1 crate
    Total: 31.25 kg
    """
}
