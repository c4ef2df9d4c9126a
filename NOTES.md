# Notes

## Open questions
- **May containers nest more deeply than crate, carton, item?** The brief names only that order, but
  speaks of "the nearest enclosing container". We allow a carton in a carton and a crate in a crate,
  to any depth, and refuse a crate in a carton.
- **What if a gross weight is less than the weights recorded inside it?** The brief says that a gross
  weight includes everything, so we use it as it stands, and give no warning.

## Rules that must always hold
1. Every item, carton and crate is on exactly one list.
2. A thing goes to its own room, or else to that of the nearest enclosing container that has one, or
   else on the list of things with no room.
3. Nothing is added on top of a gross weight that already includes it.
4. A container with no gross weight weighs its empty weight plus its contents.
5. No weight is counted twice or lost: the lists' totals add up to what the whole load weighs.
6. A total is marked incomplete exactly when a figure that it needs is missing.
7. An inventory that breaks the format gives no lists, and each bad line is reported by its number.
