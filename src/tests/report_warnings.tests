// What the report says of a gross weight that's less than its recorded parts.
import ./helpers { report_on }

test "a gross weight gets a warning if it's a gram too light, and none if it's equal" {
  text = """
    carton Exact | room = Study | empty = 0.5 kg | gross = 3.5 kg
      item Atlas | weight = 3 kg
    carton Short | room = Study | empty = 0.5 kg | gross = 3.499 kg
      item Globe | weight = 3 kg
    carton Bare | room = Study | empty = 1 kg | gross = 0 kg
    """
  expect report_on(text) == """
    Room: Study
      line    counted  what
         1     3.5 kg  carton Exact  [gross weight]
         2  in line 1    item Atlas  [weighs 3 kg]
         3   3.499 kg  carton Short  [gross weight]
         4  in line 3    item Globe  [weighs 3 kg]
         5       0 kg  carton Bare  [gross weight]
      Total: 6.999 kg

    Whole load: 2 items, 3 cartons, 0 crates
    Total: 6.999 kg

    Check line 3: carton Short has a gross weight of 3.499 kg, but its recorded parts come to 3.5 kg.
    Check line 5: carton Bare has a gross weight of 0 kg, but its recorded parts come to 1 kg.
    """
}

test "an inner gross weight is checked, and stands for its contents in the outer one's parts" {
  text = """
    crate A | room = Hall | empty = 10 kg | gross = 20 kg
      carton Tools | gross = 1 kg
        item Anvil | weight = 50 kg
    crate B | room = Hall | gross = 5 kg
      carton Books | gross = 6 kg
        item Bible | weight = 7 kg
    """
  expect report_on(text) == """
    Room: Hall
      line    counted  what
         1      20 kg  crate A  [gross weight]
         2  in line 1    carton Tools  [gross weight 1 kg]
         3  in line 1      item Anvil  [weighs 50 kg]
         4       5 kg  crate B  [gross weight]
         5  in line 4    carton Books  [gross weight 6 kg]
         6  in line 4      item Bible  [weighs 7 kg]
      Total: 25 kg

    Whole load: 2 items, 2 cartons, 2 crates
    Total: 25 kg

    Check line 2: carton Tools has a gross weight of 1 kg, but its recorded parts come to 50 kg.
    Check line 4: crate B has a gross weight of 5 kg, but its recorded parts come to 6 kg.
    Check line 5: carton Books has a gross weight of 6 kg, but its recorded parts come to 7 kg.
    """
}

test "a missing figure adds nothing to the recorded parts, and rooms make no difference" {
  text = """
    crate C1 | room = Kitchen | gross = 4 kg
      carton Pans | empty = 0.4 kg
        item Skillet | weight = 2.1 kg
        item Lid
      carton Odds
        item Lamp | room = Study | weight = 2 kg
    carton Linen | room = Study | gross = 8 kg
      item Sheets
    item Ladder
    """
  expect report_on(text) == """
    Room: Kitchen
      line    counted  what
         1       4 kg  crate C1  [gross weight; holds things for other lists]
         2  in line 1    carton Pans  [with contents at least 2.5 kg (incomplete: 1 weight missing)]
         3  in line 1      item Skillet  [weighs 2.1 kg]
         4  in line 1      item Lid
         5  in line 1    carton Odds  [with contents at least 2 kg (incomplete: 1 weight missing); holds things for other lists]
      Total: 4 kg
      This includes 1 thing on other lists, weighed with a container on this one.

    Room: Study
      line    counted  what
         6  in line 1  item Lamp  [weighs 2 kg; take from crate C1 > carton Odds on line 5]
         7       8 kg  carton Linen  [gross weight]
         8  in line 7    item Sheets
      Total: 8 kg
      This leaves out 1 thing above, weighed with a container on another list.

    No room
      line    counted  what
         9    missing  item Ladder
      Total: at least 0 kg (incomplete: 1 weight missing)

    Whole load: 5 items, 3 cartons, 1 crate
    Total: at least 12 kg (incomplete: 1 weight missing)

    Check line 1: crate C1 has a gross weight of 4 kg, but its recorded parts come to 4.5 kg.
    """
}

test "recorded parts may come to more than the largest figure" {
  most = "9223372036854775.807 kg"
  text = "crate A | empty = {most} | gross = {most}\n item b | weight = {most}"
  expect report_on(text).lines().last()
    == "Check line 1: crate A has a gross weight of {most}, "
      + "but its recorded parts come to 18446744073709551.614 kg."
}
