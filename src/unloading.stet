// Decides which list each entry goes on.
import ./inventory { Inventory }

pub data Row {
  // A position in the inventory's entries.
  entry: Size,
}

pub data UnloadingList { rows: List<Row> = [] }

pub data Plan {
  // One for each of the inventory's rooms, in the same order, and then one for things with no room.
  lists: List<UnloadingList>,
  // For each entry, the position of its list.
  destinations: List<Size>,
}

pub fn plan(load: Inventory) -> Plan {
  destinations = find_destinations(load)
  var lists = List.filled(load.rooms.size + 1, UnloadingList {})
  for at, destination in destinations { lists[destination].rows.push(Row { entry: at }) }

  Plan { lists, destinations }
}

fn find_destinations(load: Inventory) -> List<Size> {
  var destinations = List<Size>()
  for entry in load.entries {
    inherited = if entry.container is some(outer) { destinations[outer] } else { load.rooms.size }
    destinations.push(entry.room else inherited)
  }

  destinations
}
