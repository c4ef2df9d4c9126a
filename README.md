# unload

Turns a nested moving inventory into an unloading list for each room, with weights.
[FORMAT.md](FORMAT.md) defines the inventory's format.

    stet build
    tmp/main examples/move.txt

With no file, or with `-`, it reads standard input. That example is:

    # A small move
    crate C1 | room = Kitchen | gross = 42.5 kg
      carton Pans | empty = 0.4 kg
        item Skillet | weight = 2.1 kg
      item Lamp | room = Study | weight = 2 kg
    carton Books | room = Study | empty = 0.5 kg
      item Atlas | weight = 3 kg
      item Diary
    item Bicycle | weight = 11 kg

and it prints:

    Room: Kitchen
      line    counted  what
         2    42.5 kg  crate C1  [gross weight; holds things for other lists]
         3  in line 2    carton Pans  [with contents 2.5 kg]
         4  in line 2      item Skillet  [weighs 2.1 kg]
      Total: 42.5 kg
      This includes 1 thing on other lists, weighed with a container on this one.

    Room: Study
      line    counted  what
         5  in line 2  item Lamp  [weighs 2 kg; take from crate C1 on line 2]
         6     0.5 kg  carton Books  [empty weight; with contents at least 3.5 kg (incomplete: 1 weight missing)]
         7       3 kg    item Atlas
         8    missing    item Diary
      Total: at least 3.5 kg (incomplete: 1 weight missing)
      This leaves out 1 thing above, weighed with a container on another list.

    No room
      line    counted  what
         9      11 kg  item Bicycle
      Total: 11 kg

    Whole load: 5 items, 2 cartons, 1 crate
    Total: at least 57 kg (incomplete: 1 weight missing)

## Reading the lists
The `counted` column adds up to the list's total. It has a weight, or `missing` if a needed figure
isn't recorded, or `in line N` if the gross weight on line N already includes the thing. Weights in
brackets say how heavy something is to lift, and are never added.

**A weighed container whose contents go to different rooms** counts whole on its own list. Its
contents appear on their own rooms' lists and add nothing there, and both lists say so under their
totals.

## Exit codes
| Code | Meaning |
|-|-|
| 0 | The lists were printed, even if a total is incomplete. |
| 1 | The inventory breaks the format. Bad lines are named on standard error, and no list is printed. |
| 2 | The command line is wrong, or the file can't be read. |
| 101 | The output couldn't be written. |

## What's proved, and what's tested
These are proved of the lists as they're worked out, for any inventory that has been read:
- Every item, carton and crate is on exactly one list: that of its own room, or else of the nearest
  enclosing container that has one, or else the list for no room.
- A container weighs its gross weight, or without one, its empty weight plus its contents.
- Whatever is inside a container with a gross weight adds nothing to any list's total. Anything else
  adds its own figure to its own list, or counts there as one missing figure.
- The lists' totals add up to exactly what the whole load weighs, and so do their counts of missing
  figures.

Reading the file is only tested, including nesting, matching room names and reporting violations. So
is printing, including the word "incomplete", the N of `in line N` and the notes. The printed lists
are compared with a separate model on generated inventories, and the built program is run on a
million lines. Indexes, and sums against overflow, are checked at run time.
