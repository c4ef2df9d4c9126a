// An inventory is a flat list of things in the file's order, each of which points back to its
// container. That lets every calculation be a loop, however deep the nesting is.
import ./names
import ./spec/rules
import ./syntax { Kind, Thing }
import ./weight { Grams }

pub data Entry {
  line_number: Int,
  kind: Kind,
  name: Text,
  // The position in `rooms` of the room that this line names.
  room: Size?,
  // An item's weight, or a container's empty weight.
  own: Grams?,
  gross: Grams?,
  // The position in `entries` of the container that it's directly in.
  container: Size?,
}

pub type Inventory {
  pub readonly entries: List<Entry> = [],
  // In order of first mention, and spelled as they were there.
  pub readonly rooms: List<Text> = [],
  room_by_key: Map<Text, Size> = Map(),
}
  claim every at, entry in @entries {
    if entry.container is some(container) { container < at }
  }
  claim every entry in @entries {
    if entry.room is some(room) { room < @rooms.size }
  }
  // Each room can be found by its name, so no room has two lists.
  claim every at, room in @rooms { @room_by_key.get(names.key(room)) == at }
  claim every key, at in @room_by_key { at < @rooms.size and key == names.key(@rooms[at]) }

// Whether two names differ only in the ways that FORMAT.md lists.
pub spec fn is_same_room(a: Str, b: Str) -> Bool { names.key(a) == names.key(b) }

// Whether an entry has just what was written of a thing.
pub spec fn is_entry_for(entry: Entry, thing: Thing, rooms: [Text]) -> Bool {
  entry.kind == thing.kind
    and entry.name == thing.name
    and entry.own == thing.own
    and entry.gross == thing.gross
    and match (entry.room, thing.room) {
      (none, none) => true
      (some(at), some(written)) => at < rooms.size and is_same_room(written, rooms[at])
      else => false
    }
}

pub fn Inventory.new() -> Inventory { Inventory {} }

// Adds a thing, and returns its position in `entries`.
pub fn Inventory.add(edit self, line_number: Int, take thing: Thing, container: Size?) -> Size {
  require if container is some(at) { at < @entries.size }
  claim result == (old @entries).size and @entries == old @entries + [@entries[result]]
  claim @entries[result].line_number == line_number and @entries[result].container == container
  claim is_entry_for(@entries[result], old thing, @rooms)

  // Rooms are in order of first mention, and spelled as they were there.
  claim @rooms
    == if (old thing).room is some(written)
        and not (old @rooms).any(room => is_same_room(written, room)) {
          old @rooms + [written]
        } else {
          old @rooms
        }

  Thing { kind, name, room: room_name, own, gross } = take thing
  var room: Size? = none
  if room_name is some(written) { room = @find_or_add_room(written) }

  @entries.push(Entry { line_number, kind, name, room, own, gross, container })
  @entries.size - 1
}

fn Inventory.find_or_add_room(edit self, name: Str) -> Size {
  room = @room_by_key.get_or_insert(names.key(name), @rooms.size)
  if room == @rooms.size { @rooms.push(name) }
  room
}

// Returns the positions of all the containers that an entry is in, outermost first.
pub fn Inventory.containers_of(self, at: Size) -> List<Size> {
  require at < @entries.size
  claim result == rules.containers(self, at)

  var containers = List<Size>(), inner = at
  while @entries[inner].container is some(outer) {
    invariant rules.containers(self, inner) + containers.reversed() == rules.containers(self, at)

    containers.push(outer)
    inner = outer
  }

  containers.reverse()
  containers
}
