# Reviews
The owner has decided the ten cases below. 1, 2, 9 and 10 have been changed, as README.md and FORMAT.md
describe, and the others stay as built.

## 2027-01-06, at fae6918
**No bug was found.**

### What was tried
All of it was run through the built program.
- The 23 given cases, and 4,000 random nests against a new model, with `--heavy`, with and without
  `--split`. It compared the headings, counted cells, totals, counts of pieces, heavy block and warned
  lines. The nests had ties, zeros, missing figures, and names that look like kinds or report lines.
- Odd text: a byte-order mark, CR LF, bare CR, UTF-16, invisible characters, odd indentation, 14 pairs
  of room spellings, a room called `No room`, and the largest weight and one gram more.
- The example cut short at every byte, and with 5,000 random changes. Each exited with 0 or 1.
- Missing, bad and repeated options, and odd file names.
- A link, a loop of links, a folder, a slow pipe, a file replaced while it was read, closed input or
  output, a full disk, the same inventory twice, one inside a crate, and the report piped back in.
- A million rooms, warnings, bad lines or things in one crate, 5,000 levels of nesting, and a line of
  300 MB. None took 2 seconds.

### For the owner to decide
Each of these is as README.md, FORMAT.md or NOTES.md says, but could hurt a user. The worst is first.

1. **A mistyped gross weight can hide a heavy piece.** With `--heavy 25kg`, this gives
   `In all: 0 pieces, 0 kg`, and no "perhaps heavy too". Only the usual warning, below the block, shows
   that something is wrong. Should the block mention a piece whose recorded parts are over the limit?

       crate LV2 | room = Lounge | gross = 21 kg
         item Piano | weight = 190 kg

   Such a weight skews `In all` too. A 60 kg safe for another room gives `2 pieces, 30 kg` in a crate
   with `gross = 30 kg`. With `gross = 10 kg` it gives `1 piece, 60 kg`, in a whole load of 10 kg.
2. **`In all` counts a heavy piece inside another, but doesn't add its weight.** A 100 kg crate that
   holds a 60 kg safe for another room gives lines of 100 kg and 60 kg, and then
   `In all: 2 pieces, 100 kg`. The block doesn't say why they don't add up, and an office that quotes
   on each lift would want 160 kg. This is the open question in NOTES.md.
3. **With `--split`, a room's total can be a plain `0 kg` when its weight is unknown.** A kitchen crate
   with `gross = 300 kg | empty = 20 kg` that holds only an unweighed piano for the lounge gives the
   kitchen 300 kg and the lounge 0 kg. Each has a note below it, but neither says "incomplete".
4. **One gram too many stops a crate from being split.** A kitchen crate with `gross = 100 kg` holds a
   40.001 kg pot, and a 60 kg safe for the study. With `--split` the study gets 0 kg, with a note, and
   the warning doesn't say that the crate stayed whole. Rounding on a scale could be enough.
5. **A field that has lost both its `|` and its `=` passes as part of a name.** In a kitchen crate,
   `item Lamp room: Study` goes to the kitchen with no complaint. Likewise `room = Lounge, 210 kg`, or
   a file that's cut short at `room = Kit`, makes a room of that name.

## 2027-01-06, a second review, at 1ebd6e5
**No bug was found.**

### What was tried
This looked where the review above didn't. All of it was run through the built program.
- Every Unicode character in eight places, such as in a name, in a comment, in a weight, before the
  kind and alone on a line, and 26,112 byte sequences of good and bad UTF-8. Just the lines that
  FORMAT.md and NOTES.md rule out were reported.
- 1.48 million spellings of rooms, judged by Python's and Perl's Unicode tables, since the tests use
  the same Unicode library as the program. They had changes of case, composed and decomposed accents,
  Hangul, long runs of accents, and invisible characters among them. Each went on the right list.
- CR LF and characters of several bytes, shifted a byte at a time through a large file and a pipe. A
  byte-order mark that arrives a byte at a time, non-blocking pipes, and readers of the report or the
  violations that stall for 7 seconds. Nothing was lost or changed.
- Which file is opened: `link/../f`, `missing/../f`, `f/`, `./-`, an empty name, a name that isn't
  UTF-8, two files, a named pipe, `/dev/stdin`, and a report that's appended to its own inventory.
- Options that are joined, shortened or negated, such as `--heavy=25kg`, `--spl` and `--split=false`,
  and `--heavy 25 kg` without quotes.
- With both options: a million things for another room inside 20 weighed crates, a million rooms in
  Greek and Korean, 5,000 levels whose rooms alternate, a room with a million accents, and lines of
  millions of zeros, bars or invisible characters. The slowest took 3 seconds.

### For the owner to decide
These go on from the five above. Each follows FORMAT.md or NOTES.md, but could hurt a user. The worst
is first.

6. **Commenting out a container puts its contents in the container above.** Here the desk goes to the
   kitchen, and its 40 kg is taken to be in crate A's gross weight. The load is 80 kg, with no warning
   and no list for the study. The same happens if line 3 is mistyped as `#2 crate | room = Study`.

       crate A | room = Kitchen | gross = 80 kg
         item Pans
       # crate B | room = Study
         item Desk | weight = 40 kg

7. **A carton whose contents aren't listed is taken to be empty.** By itself,
   `carton Books | room = Study | empty = 0.5 kg` gives a plain `Total: 0.5 kg`, and counts as fully
   weighed, so `--heavy` doesn't say "perhaps heavy too". To have it marked incomplete, a user has to
   think of adding an unweighed item.
8. **A point between thousands is read as a decimal point.** `item Safe | weight = 1.250 kg`, as much of
   Europe writes 1250 kg, weighs 1.25 kg, and `--heavy 25kg` doesn't name it.
9. **One direction mark refuses the whole inventory, even in a comment.** Text that's pasted from Hebrew
   or Arabic often has U+200F. The message is `the line holds a control character or a direction mark`,
   and doesn't say which character or where, though the user can't see it.
10. **"Perhaps heavy too" counts a piece that can't be.** With `--heavy 25kg`, a kitchen crate with
    `gross = 20 kg` that holds an unweighed lamp for the study gives `perhaps heavy too: 1 piece`, in a
    whole load of 20 kg. That's as the ticket says, but could raise a quote.
