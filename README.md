# unload

`unload` is a terminal command for movers who arrive with an inventory in which items sit inside
cartons, and cartons inside crates. It prints an unloading list for each room, with weights, so that
the crew knows what goes where. A thing with no room of its own takes its container's, and no weight
is counted twice.

The rules for reading, weighing and wording are proved for every inventory. The command line, the
input and output, and some handling of text are only tested. [The details](#whats-proved-and-whats-tested)
are near the end, before [a map of the code](#a-map-of-the-code).

## Running it
With `stet` installed, run these from the project's folder, to build the program and try it:

    stet build
    tmp/main examples/move.txt

That file is a small inventory, in the format that [FORMAT.md](FORMAT.md) defines:

    # A small move
    crate C1 | room = Kitchen | gross = 42.5 kg
      carton Pans | empty = 0.4 kg
        item Skillet | weight = 2.1 kg
      item Lamp | room = Study | weight = 2 kg
    carton Books | room = Study | empty = 0.5 kg
      item Atlas | weight = 3 kg
      item Diary
    item Bicycle | weight = 11 kg

The program prints:

    Room: Kitchen
      line    counted  what
         2    42.5 kg  crate C1  [gross weight; holds things for other lists]
         3  in line 2    carton Pans  [with contents 2.5 kg]
         4  in line 2      item Skillet  [weighs 2.1 kg]
      Total: 42.5 kg
      This includes 1 thing on other lists, weighed with a container on this one.

    Room: Study
      line    counted  what
         5  in line 2  item Lamp  [weighs 2 kg; take from crate C1 on line 2]
         6     0.5 kg  carton Books  [empty weight; with contents at least 3.5 kg (incomplete: 1 weight missing)]
         7       3 kg    item Atlas
         8    missing    item Diary
      Total: at least 3.5 kg (incomplete: 1 weight missing)
      This leaves out 1 thing above, weighed with a container on another list.

    No room
      line    counted  what
         9      11 kg  item Bicycle
      Total: 11 kg

    Whole load: 5 items, 2 cartons, 1 crate
    Total: at least 57 kg (incomplete: 1 weight missing)

With no file, or with `-`, it reads standard input. Add [`--split`](#what-really-goes-into-each-room)
for each room's own weight and pieces, or [`--heavy`](#pieces-that-need-more-than-one-person) for the
pieces that are over a weight.

## Reading the lists
Rooms are listed in the order of their first mention, and are spelled as they were there.

The `counted` column adds up to the list's total. It has a weight, or `missing` if a needed figure
isn't recorded, or `in line N` if the gross weight on line N already includes the thing. Weights in
brackets say how heavy something is to lift, and are never added.

**A total is marked incomplete** if one of its things has no recorded weight and isn't inside a weighed
container. That container may be on another list. So even with `--split`, a room's total can leave out
an unweighed thing, and be a plain `0 kg` that says only "This leaves out".

**A weighed container whose contents go to different rooms** counts whole on its own list, unless
`--split` splits it. Its contents appear on their own rooms' lists and add nothing there, and both
lists say so under their totals.

**A gross weight that's less than its recorded parts** gets a warning, since it's probably a typo
that understates the load. The recorded parts are the container's empty weight plus what each thing
directly inside it weighs, and a missing figure adds nothing. The gross weight still counts as
recorded. The warnings come last, after a blank line, in the file's order:

    Check line 1: crate LV2 has a gross weight of 39.5 kg, but its recorded parts come to 290 kg.

**Spell each room the same way throughout.** [FORMAT.md](FORMAT.md#names) lists the few differences
that are ignored, and any other difference in spelling makes another room. `Study # fragile` isn't
`Study`. Case goes by Unicode's default rules, so Turkish `Yatak odası` isn't `YATAK ODASI`.

## What really goes into each room
`--split`, before or after the file, counts a weighed container's contents in their own rooms, and
says what there is to carry. With it, the example's report begins:

    Room: Kitchen
      line  counted  what
         2    38 kg  crate C1  [rest of gross weight 42.5 kg; holds things for other lists]
         3   0.4 kg    carton Pans  [empty weight; with contents 2.5 kg]
         4   2.1 kg      item Skillet
      Total: 40.5 kg
      To carry: 1 piece
      Heaviest known: crate C1 on line 2, 42.5 kg as packed

    Room: Study
      line  counted  what
         5     2 kg  item Lamp  [take from crate C1 on line 2]
         6   0.5 kg  carton Books  [empty weight; with contents at least 3.5 kg (incomplete: 1 weight missing)]
         7     3 kg    item Atlas
         8  missing    item Diary
      Total: at least 5.5 kg (incomplete: 1 weight missing)
      To carry: 2 pieces, 1 not fully weighed
      Heaviest known: carton Books on line 6, at least 3.5 kg as packed

**A container is split** if it has a gross weight, holds things for other lists at any depth, gets no
warning, and is in no weighed container that stays whole. Any other weighed container stays whole,
and everything inside says `in line N`, where N is the outermost one that does.

**A split container counts its rest** on its own list. That's its gross weight less what each thing
directly inside it weighs, so it includes the empty weight. What's inside counts its own figure on its
own list. A thing with no figure says `in line N`, where N is the nearest split container around it,
whose rest includes it. That makes no total incomplete, so look for "This leaves out" under a total.

**A piece to carry** is a thing that's in no container, or is on another list than the container
directly around it. Its weight as packed has everything still inside it, even things for other rooms,
and is never added to a total. It's "not fully weighed" if that weight is incomplete. The heaviest
has the most known weight, and a tie goes to the first in the file. That line is left out if no piece
has a known weight above 0 kg.

Which list each thing is on, the whole load's lines and the warnings are the same either way.

## Pieces that need more than one person
`--heavy WEIGHT`, before or after the file, names every piece whose known weight as packed is more
than that. Write the weight as in an inventory: `25kg` or `"22.5 kg"`. With `--heavy 10kg`, the
example's report has this block after the whole load's total, and before any warnings:

    Heavy pieces, over 10 kg:
      line 2: crate C1, 42.5 kg, to Kitchen
      line 9: item Bicycle, 11 kg, no room
      In all: 2 pieces, 53.5 kg
      Not fully weighed, so perhaps heavy too: 1 piece

Pieces and their weights as packed are as above, and the block is the same with or without `--split`.
Exactly the limit isn't heavy. A piece's line says `at least` if its weight is incomplete. Two
counts of pieces that are "perhaps heavy too" follow `In all`. Each is left out if there are none.

**`In all` counts no weight twice.** A heavy piece that's packed in another heavy piece gets its own
line, and counts as a piece, but its weight is already in the outer one's. Its line has a note that
names the outermost heavy piece around it, and the lines with no note add up to `In all`:

      line 1: crate A, 100 kg, to Kitchen
      line 2: item Safe, 60 kg, to Study  [included in line 1]
      In all: 2 pieces, 100 kg

**`Gross weight in doubt`** comes first. It counts each piece that isn't heavy, but would be if every
gross weight in it, its own too, were raised to that container's recorded parts where those come to
more. A raised weight counts in the parts around it, and nowhere else in the report. With
`--heavy 25kg`, a crate with `gross = 21 kg` that holds a 190 kg piano gives:

      In all: 0 pieces, 0 kg
      Gross weight in doubt, so perhaps heavy too: 1 piece

**`Not fully weighed`** comes last. It counts the other pieces whose weight as packed is incomplete,
unless a gross weight shows that they can't be heavy. If the nearest weighed container around a piece
gets no warning, the piece weighs at most its known weight plus what's left of that gross weight after
the recorded parts. If that's no more than the limit, it isn't counted. So an unweighed lamp in a crate
with `gross = 20 kg` isn't perhaps over 25 kg, though `To carry` still says "not fully weighed".

## Limits
These slips make a valid inventory, so they aren't reported as mistakes:
- A field without its `|` and `=` is read as part of a name. `item Lamp room: Study` names no room.
- Commenting out a container leaves its contents to be nested by their indentation. They may land in
  the container above, and take its room and count in its gross weight.
- A container with only an empty weight, and nothing listed in it, is taken to be empty. To have it
  marked incomplete, list an item with no weight in it.
- `1.250 kg` is 1.25 kg. Write `1250 kg` with nothing between the thousands.

## Exit codes
| Code | Meaning |
|-|-|
| 0 | The lists were printed, even if a total is incomplete or there's a warning. |
| 1 | The inventory breaks the format. Bad lines are named on standard error, and no list is printed. |
| 2 | The command line is wrong, or the file can't be read. |
| 101 | The output couldn't be written. |

## What's proved, and what's tested
It's proved that every thing is on exactly one list, the right one, that no weight is counted twice or
lost, and that the report's lines say just what the rules above give. Reading the command line and the
file, printing, and some handling of text, such as which names are one room, are only tested.

The proofs hold for any input, but say nothing of a run that panics or runs out of memory. Indexes, and
sums against overflow, are checked at run time. `stet prove` checks the proofs, and
`stet test --scripts` runs the tests.

### Proved
**The inventory is read as written.**
- A line's kind, name and fields are accepted exactly when FORMAT.md allows them. They're then read
  as written, and weights are exact to the gram. No name is only whitespace and invisible characters.
- Each good line becomes exactly one thing, inside the container that its indentation shows, and no
  thing comes from anywhere else.
- The bad lines, and no others, are collected by their numbers, in order. NOTES.md says how a bad line
  affects the checks on those below it. An inventory gives exit code 1, and no lists, exactly when it
  has one.

**Each thing is on the right list.**
- Every item, carton and crate is on exactly one list: that of its own room, or else of the nearest
  enclosing container that has one, or else the list for no room.
- Names of the same room share one list. Rooms keep the order and spelling of their first mention.

**No weight is counted twice or lost.**
- A container weighs its gross weight, or without one, its empty weight plus its contents.
- Each thing is counted, and each container split, exactly as described above. No counted weight is
  below zero, and a split container and everything inside it come to exactly its gross weight.
- The lists' totals add up to exactly what the whole load weighs, and so do their counts of missing
  figures, with or without `--split`.

**Missing figures, and gross weights that are too light, are pointed out.**
- A total is marked incomplete, and a container gets a warning, exactly when
  [Reading the lists](#reading-the-lists) says so.
- With no warnings, the whole load's total is at least all the recorded item weights and empty weights
  put together. With `--split`, the same goes for each list and the things on it.

**`--heavy` names or counts the right pieces.**
- The block names each piece that's known to be over the limit once, and nothing else. For that, a
  gross weight is believed even if it gets a warning. Its notes and its two counts are exactly as
  [described above](#pieces-that-need-more-than-one-person), and no piece appears in it twice.
- Whatever the gross weights say, a piece that is or holds an item recorded as over the limit is named
  or counted as in doubt. With no warnings, no piece is in doubt.
- If everything is listed and every recorded figure is right, then whatever the missing ones turn out
  to be, each piece that's really over the limit is named or counted.
- The known weight in `In all` is exactly the sum of the lines with no note. With no warnings, that's
  never more than the whole load's total, nor less than any one heavy piece.

**The report says just that.**
- Its lines are those that the rules give, in order and with none left out. That covers every heading,
  row, note, total and warning, and the pieces to carry.
- `--heavy` adds its block and changes no other line's words, and `--split` doesn't change that block.
  Without `--split`, a warning changes no list or total.
- `in line N` always leads to a container whose gross weight or rest is counted.
- A printed weight is exact. One that's small enough for the format reads back as the same grams.

### Only tested
- Reading the command line, including the weight after `--heavy`, and refusing a wrong one.
- Opening the right file, and passing every one of its lines on to be read.
- Printing the report and the violations, and exit codes 2 and 101. The proof of the report covers
  the lines that go through `say` in src/report.stet, as they all do.
- Refusing a line that isn't UTF-8, holds a forbidden character, or is indented with anything but
  spaces.
- Which lines are skipped as blank or as comments. It's only proved that a line which begins with a
  letter from a to z, after any spaces, is never skipped.
- Making each run of whitespace one space, and which names count as the same room. The proofs trust
  the program's own code for both.
- The reason that's given for a bad line, including any character and column that it names.
- The widths of the report's columns.
- That each piece on the `Not fully weighed` line really could be heavy.

### How it's tested
Besides cases that are written out by hand, there are these:

| What | How |
|-|-|
| The whole report | It's compared with a separate model, with and without each option, on generated inventories in many layouts, and on thousands of small nests whose weights often tie. |
| Which lines are bad | Another model judges short inventories, and every one-byte change to a sample. |
| Which names are one room | Every character is tried, and so are names that mix the differences that FORMAT.md lists with some that it doesn't. |
| `Not fully weighed` | The missing figures are filled in, in small nests that get no warning. |
| Large inventories | The built program is run on a million lines, with and without mistakes, warnings and each option. |

## A map of the code
The code that runs is directly in src/. An inventory passes through it in this order:

| Step | Modules |
|-|-|
| Take the command line, and choose the exit code | main |
| Read the lines into an inventory | reader, syntax, names, weight, inventory |
| Find each thing's room and weight | surveying, weighing |
| Decide what each thing counts, and make the lists | shares, unloading |
| Find what the report adds to the lists | crossings, pieces, heavy, warnings |
| Put it all in words | report |

The rest checks that code. The rules, the wording and the tests' models each say things in their own
way on purpose, so don't merge them with it or with each other.

| Where | What |
|-|-|
| src/spec/ | What the claims hold the code to. grammar and nesting state the format, rules has a part in rules/ for each subject, and wording states the report's lines. |
| src/proofs/ | Proofs of what follows from those rules. unpacking has the argument that the proofs about totals share. |
| src/*.tests | The tests of the module that has the same name. main.tests has the options, the streams and the exit codes. |
| src/tests/ | What the report says, by subject, in report_*.tests. The two models are model.tests and violations.tests. |
| test/run.sh | The runs of the built program. |

[NOTES.md](NOTES.md) lists the rules that every change has to keep.
