// Writes the unloading lists for people to read.
import ./inventory { Entry, Inventory }
import ./unloading { Plan, Row }

// Passes the report to `print`, a line at a time.
pub fn write<E>(load: Inventory, print: fn(Str) fails E) {
  plan = unloading.plan(load)
  line_width = max("line".size, "{load.entries.last()?.line_number else 0}".size)
  for at, list in plan.lists {
    if list.rows.is_empty() { continue }

    print(if load.rooms.get(at) is some(room) { "Room: {room}" } else { "No room" })
    print("  {"line".pad_start(line_width)}  what")
    for row in list.rows {
      line_number = "{load.entries[row.entry].line_number}"
      print("  {line_number.pad_start(line_width)}  {describe(load, plan, row)}")
    }

    print("")
  }

  print("Whole load: {census(load)}")
}

// Names a row's thing, indented under those of its containers that are on the same list.
fn describe(load: Inventory, plan: Plan, row: Row) -> Text {
  entry = load.entries[row.entry]
  destination = plan.destinations[row.entry]
  containers = load.containers_of(row.entry)
  depth = containers.count(outer => plan.destinations[outer] == destination)

  var text = "  ".repeat(depth) + label(entry)
  if entry.container is some(outer) and plan.destinations[outer] != destination {
    path = containers.map(at => label(load.entries[at])).join(" > ")
    text.add("; take from {path} (line {load.entries[outer].line_number})")
  }

  text
}

fn label(entry: Entry) -> Text { "{entry.kind.name} {entry.name}" }

fn census(load: Inventory) -> Text {
  items = load.entries.count(entry => entry.kind == :item).with_noun("item", "items")
  cartons = load.entries.count(entry => entry.kind == :carton).with_noun("carton", "cartons")
  crates = load.entries.count(entry => entry.kind == :crate).with_noun("crate", "crates")
  "{items}, {cartons}, {crates}"
}
