# Notes

## Open questions
- **May containers nest more deeply than crate, carton, item?** The brief names only that order, but
  speaks of "the nearest enclosing container". We allow a carton in a carton and a crate in a crate,
  to any depth, and refuse a crate in a carton.
- **What if a gross weight is less than the weights recorded inside it?** The brief says that a gross
  weight includes everything, so we use it as it stands, and give no warning. A crate with a gross
  weight of 1 kg that holds a 50 kg item counts as 1 kg. We could warn, or refuse it.
- **Is a room's total complete if its things are weighed with another room's crate?** We say so: they
  add nothing there, so it may be a plain `0 kg`, with a note below. We could mark it incomplete.
- **Should spellings of a room that are nearly alike share a list?** `Tom's` and `Tom’s` don't, and nor
  do `Study` and `Study # fragile`. Case goes by Unicode's default rules, so Turkish `Yatak odası` and
  `YATAK ODASI` don't either. We could join more, at the risk of joining two real rooms.
- **How deep is a line that's indented with a tab?** We don't guess. It's reported, and a mistake below
  it that depends on its depth is reported only once it's mended, so that no good line is blamed.

## Rules that must always hold
1. Every item, carton and crate is on exactly one list.
2. A thing goes to its own room, or else to that of the nearest enclosing container that has one, or
   else on the list of things with no room.
3. Nothing is added on top of a gross weight that already includes it.
4. A container with no gross weight weighs its empty weight plus its contents.
5. No weight is counted twice or lost: the lists' totals add up to what the whole load weighs.
6. A total is marked incomplete exactly when a figure that it needs is missing.
7. An inventory that breaks the format gives no lists, and each bad line is reported by its number.

## Other rules
- Rooms are listed in order of first mention, and spelled as they were there. The list of things with
  no room comes last, and is left out if it's empty. Each list keeps the file's order.
- A container is listed like an item. Its empty or gross weight counts on its own list, which is the
  one for no room if it has none, even if all of its contents have rooms.
- Where gross weights nest, only the outermost counts. An inner one is only shown.
- A figure that's missing inside a gross weight doesn't make any list's total incomplete.
- An inventory with nothing in it is valid, and weighs 0 kg.
- Whether a thing may be inside a bad line is checked only once that line is mended.
- A bad line that's indented with spaces, or not at all, closes containers as a good one would. So a
  line below it may be reported as out of line until it's mended.
- A line that's indented with anything but spaces has no known depth. Until it's mended, the lines
  below it aren't checked against it or against the lines above it, but only against each other.
- A blank line or a comment that breaks a rule is reported, and has no effect on the nesting.
- The invisible characters are Unicode's default ignorable ones. A name is printed with them, since
  they can shape its letters and emoji.
- A name or a line that has only whitespace and invisible characters is blank. They may also come
  before a comment's `#`.
- An invisible character in a kind, a field's name or a weight is a violation, and the message
  spells it out, as in `<U+200B>`.
- The private-use characters U+10FE80 to U+10FEFF are refused as control characters.
- A weight of more than 2^63 - 1 grams is a violation. Totals may be larger.
