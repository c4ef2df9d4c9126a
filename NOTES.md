# Notes

## Open questions
None.

## Rules that must always hold
1. An inventory that breaks the format gives no lists, and each bad line is reported by its number.
2. Two names are one room exactly when they differ only in the ways that FORMAT.md lists.
3. Every item, carton and crate is on exactly one list: that of its own room, or else of the nearest
   enclosing container that has one, or else the list of things with no room.
4. A container weighs its gross weight, or without one, its empty weight plus its contents.
5. No weight is counted twice or lost. Nothing is added to a gross weight or a weight as packed that
   already includes it, and a piece's weight as packed is never added to a list's total or the whole
   load's. The lists' totals add up to what the whole load weighs.
6. No counted weight is below zero, and none is guessed.
7. A total is marked incomplete exactly when a figure that it needs is missing.
8. A container gets a warning exactly when its gross weight is less than its recorded parts. Those
   are its empty weight plus what each thing directly inside it weighs, and a missing figure adds
   nothing. Without `--split`, a warning never changes a list or a total.

With `--split`:

9. A container is split exactly when `--split` is given, it has a gross weight, it holds things for
   other lists, it gets no warning, and every weighed container around it is split too.
10. What a split container and everything inside it count comes to exactly its gross weight.
11. With no warnings, each list's total is at least the recorded item weights and empty weights of the
    things on it.

With `--heavy`:

12. The block of heavy pieces names every piece that's known to be over the limit, and nothing else.
    No piece appears twice among its lines and its two "perhaps heavy too" counts.
13. A heavy piece's line has an `included in` note exactly when it's inside another heavy piece, at any
    depth, and the note names the outermost one. The known weight in `In all` is exactly the sum of
    the lines that have no such note.
14. A piece is counted as in doubt exactly when it isn't heavy, but would be if every gross weight in
    it, its own too, were raised to its recorded parts where those come to more, from the inside out.
    So a piece that is or holds an item recorded as over the limit is either named or in doubt.
15. A piece that's not fully weighed, and is neither heavy nor in doubt, is "perhaps heavy too" unless
    the nearest weighed container around it gets no warning, and the piece's known weight plus what's
    left of that gross weight after the recorded parts is no more than the limit.
16. Only the block depends on `--heavy`, and the block doesn't depend on `--split`.

## Other rules
Reading:
- An inventory with nothing in it is valid, and weighs 0 kg.
- Cartons may be in cartons, and crates in crates, to any depth.
- A weight of more than 2^63 - 1 grams is a violation. Totals may be larger.
- The invisible characters are Unicode's default ignorable ones. A name is printed with them, since
  they can shape its letters and emoji. One in a kind, a field's name or a weight is a violation, and
  the message spells it out, as in `<U+200B>`.
- A name or a line that has only whitespace and invisible characters is blank. They may also come
  before a comment's `#`.
- The private-use characters U+10FE80 to U+10FEFF are refused as control characters.

Bad lines:
- Bad indentation, or text that isn't UTF-8, is reported ahead of a forbidden character on its line.
- Whether a thing may be inside a bad line is checked only once that line is mended.
- A bad line that's indented with spaces, or not at all, closes containers as a good one would. So a
  line below it may be reported as out of line until it's mended.
- A line that's indented with anything but spaces has no known depth, and none is guessed. Until it's
  mended, the lines below it aren't checked against it or against the lines above it, but only
  against each other.
- A blank line or a comment that breaks a rule is reported, and has no effect on the nesting.

The report:
- The list of things with no room comes last, and is left out if it's empty. Each list keeps the
  file's order.
- A container is listed like an item. Its empty weight, gross weight or rest counts on its own list,
  which is the one for no room if it has none, even if all of its contents have rooms.
- Every container with a gross weight is checked against its recorded parts, even one inside another.
  Rooms make no difference, and a warning's wording is the same when figures are missing.
- A gross weight that gets a warning counts as recorded in `In all` too. So that may be less
  than a heavy piece inside that container, or if the container isn't heavy, more than the whole load.
- If `--heavy` is given twice, the last one counts.
