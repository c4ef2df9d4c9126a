// The rules of SPEC.md, in the terms that claims use. None of this runs, and it calls none of the
// code that it judges.
import ./inventory { Inventory }

// The position of an entry's list: that of its own room, or else its container's list, or else the
// one that follows all the rooms.
pub spec fn destination(load: Inventory, at: Int) -> Int {
  decreases max(at, 0)

  entry = load.entries.get(at) else return load.rooms.size
  if entry.room is some(room) { return room }
  if entry.container is some(outer) { destination(load, outer) } else { load.rooms.size }
}
