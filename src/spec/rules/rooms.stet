// Which list each thing is on.
part of rules

// The position of an entry's list: that of its own room, or else its container's list, or else the
// one that follows all the rooms.
pub spec fn destination(load: Inventory, at: Int) -> Int {
  decreases max(at, 0)

  entry = load.entries.get(at) else return load.rooms.size
  if entry.room is some(room) { return room }
  if entry.container is some(outer) { destination(load, outer) } else { load.rooms.size }
}

pub spec fn are_destinations(load: Inventory, found: [Size]) -> Bool {
  found.size == load.entries.size
    and every at, list in found { list == destination(load, at) and list <= load.rooms.size }
}

// The entries on a list, in the file's order.
pub spec fn members(load: Inventory, list: Int) -> [Int] {
  range_list(0, load.entries.size).filter(at => destination(load, at) == list)
}

// Whether anything in a container, at any depth, is on another list than the container.
pub spec fn is_mixed(load: Inventory, outer: Int) -> Bool {
  any at in 0..load.entries.size {
    is_inside(load, at, outer) and destination(load, at) != destination(load, outer)
  }
}
