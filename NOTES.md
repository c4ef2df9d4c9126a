# Notes

## Open questions
None.

## Rules that must always hold
1. Every item, carton and crate is on exactly one list.
2. A thing goes to its own room, or else to that of the nearest enclosing container that has one, or
   else on the list of things with no room.
3. Nothing is added on top of a gross weight that already includes it.
4. A container with no gross weight weighs its empty weight plus its contents.
5. No weight is counted twice or lost: the lists' totals add up to what the whole load weighs.
6. A total is marked incomplete exactly when a figure that it needs is missing.
7. An inventory that breaks the format gives no lists, and each bad line is reported by its number.
8. A container gets a warning exactly when its gross weight is less than its recorded parts. Those
   are its empty weight plus what each thing directly inside it weighs. A missing figure adds nothing.
9. Without `--split`, a warning never changes a list or a total.
10. Two names are one room exactly when they differ only in the ways that FORMAT.md lists.
11. A container is split exactly when `--split` is given, it has a gross weight, it holds things for
    other lists, it gets no warning, and every weighed container around it is split too.
12. What a split container and everything inside it count comes to exactly its gross weight.
13. No counted weight is below zero, and none is guessed.
14. With `--split` and no warnings, each list's total is at least the recorded item weights and empty
    weights of the things on it.
15. A piece's weight as packed is never added to a list's total or the whole load's, nor to a weight
    that already includes it.
16. With `--heavy`, every piece that's known to be over the limit has exactly one line of its own in the
    block of heavy pieces, and nothing else has one.
17. The rest of the report is the same with or without `--heavy`.
18. The block of heavy pieces is the same with or without `--split`.
19. A piece is counted as in doubt exactly when it isn't heavy, but would be if every gross weight in
    it, its own too, were raised to its recorded parts where those come to more, from the inside out.
20. A piece that is or holds an item recorded as over the limit is either named in the block or
    counted as in doubt.
21. No piece appears twice among the named pieces and the two "perhaps heavy too" counts.
22. A heavy piece's line has an `included in` note exactly when it's inside another heavy piece, at any
    depth. The note names the outermost one.
23. The known weight in `In all` is exactly the sum of the heavy pieces' lines that have no such note.
24. A piece that's not fully weighed, and is neither heavy nor in doubt, is "perhaps heavy too" unless
    the nearest weighed container around it gets no warning, and the piece's known weight plus what's
    left of that gross weight after the recorded parts is no more than the limit.

## Other rules
- Rooms are listed in order of first mention, and spelled as they were there. The list of things with
  no room comes last, and is left out if it's empty. Each list keeps the file's order.
- Cartons may be in cartons, and crates in crates, to any depth.
- A container is listed like an item. Its empty weight, gross weight or rest counts on its own list,
  which is the one for no room if it has none, even if all of its contents have rooms.
- A gross weight inside a weighed container that stays whole is only shown, and doesn't count.
- A figure that's missing inside a gross weight doesn't make any list's total incomplete.
- A room's total isn't marked incomplete just because its things are weighed with a container on
  another list. It may be a plain `0 kg`, with a note below.
- Every container with a gross weight is checked against its recorded parts, even one inside another.
  Rooms make no difference, and a warning's wording is the same when figures are missing.
- A gross weight that gets a warning counts as recorded in `In all` too. So that may be less
  than a heavy piece inside that container, or if the container isn't heavy, more than the whole load.
- If `--heavy` is given twice, the last one counts.
- An inventory with nothing in it is valid, and weighs 0 kg.
- Whether a thing may be inside a bad line is checked only once that line is mended.
- A bad line that's indented with spaces, or not at all, closes containers as a good one would. So a
  line below it may be reported as out of line until it's mended.
- A line that's indented with anything but spaces has no known depth, and none is guessed. Until it's
  mended, the lines below it aren't checked against it or against the lines above it, but only
  against each other.
- A blank line or a comment that breaks a rule is reported, and has no effect on the nesting.
- The invisible characters are Unicode's default ignorable ones. A name is printed with them, since
  they can shape its letters and emoji.
- A name or a line that has only whitespace and invisible characters is blank. They may also come
  before a comment's `#`.
- An invisible character in a kind, a field's name or a weight is a violation, and the message
  spells it out, as in `<U+200B>`.
- If a line is reported as not UTF-8, or for its indentation, a forbidden character on it is named
  only once that's mended.
- The private-use characters U+10FE80 to U+10FEFF are refused as control characters.
- A weight of more than 2^63 - 1 grams is a violation. Totals may be larger.
