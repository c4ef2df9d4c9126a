# Reviews

## 2027-01-06, at fae6918
**No bug was found.**

### What was tried
All of it was run through the built program.
- The 23 given cases, and 4,000 random nests against a new model, with `--heavy`, with and without
  `--split`. It compared the headings, counted cells, totals, counts of pieces, heavy block and warned
  lines. The nests had ties, zeros, missing figures, and names that look like kinds or report lines.
- Odd text: a byte-order mark, CR LF, bare CR, UTF-16, invisible characters, odd indentation, 14 pairs
  of room spellings, a room called `No room`, and the largest weight and one gram more.
- The example cut short at every byte, and with 5,000 random changes. Each exited with 0 or 1.
- Missing, bad and repeated options, and odd file names.
- A link, a loop of links, a folder, a slow pipe, a file replaced while it was read, closed input or
  output, a full disk, the same inventory twice, one inside a crate, and the report piped back in.
- A million rooms, warnings, bad lines or things in one crate, 5,000 levels of nesting, and a line of
  300 MB. None took 2 seconds.

### For the owner to decide
Each of these is as README.md, FORMAT.md or NOTES.md says, but could hurt a user. The worst is first.

1. **A mistyped gross weight can hide a heavy piece.** With `--heavy 25kg`, this gives
   `In all: 0 pieces, 0 kg`, and no "perhaps heavy too". Only the usual warning, below the block, shows
   that something is wrong. Should the block mention a piece whose recorded parts are over the limit?

       crate LV2 | room = Lounge | gross = 21 kg
         item Piano | weight = 190 kg

   Such a weight skews `In all` too. A 60 kg safe for another room gives `2 pieces, 30 kg` in a crate
   with `gross = 30 kg`. With `gross = 10 kg` it gives `1 piece, 60 kg`, in a whole load of 10 kg.
2. **`In all` counts a heavy piece inside another, but doesn't add its weight.** A 100 kg crate that
   holds a 60 kg safe for another room gives lines of 100 kg and 60 kg, and then
   `In all: 2 pieces, 100 kg`. The block doesn't say why they don't add up, and an office that quotes
   on each lift would want 160 kg. This is the open question in NOTES.md.
3. **With `--split`, a room's total can be a plain `0 kg` when its weight is unknown.** A kitchen crate
   with `gross = 300 kg | empty = 20 kg` that holds only an unweighed piano for the lounge gives the
   kitchen 300 kg and the lounge 0 kg. Each has a note below it, but neither says "incomplete".
4. **One gram too many stops a crate from being split.** A kitchen crate with `gross = 100 kg` holds a
   40.001 kg pot, and a 60 kg safe for the study. With `--split` the study gets 0 kg, with a note, and
   the warning doesn't say that the crate stayed whole. Rounding on a scale could be enough.
5. **A field that has lost both its `|` and its `=` passes as part of a name.** In a kitchen crate,
   `item Lamp room: Study` goes to the kitchen with no complaint. Likewise `room = Lounge, 210 kg`, or
   a file that's cut short at `room = Kit`, makes a room of that name.
