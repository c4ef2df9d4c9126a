// What the report says of an inventory, line by line, in the terms of rules.stet. None of this
// runs.
import ./inventory { Inventory }
import ./rules { destination, is_in_gross }
import ./weight { counted_noun, spelled, spelled_total }

// The `counted` cell of an entry's row.
pub spec fn counted(load: Inventory, at: Int) -> [u8] {
  entry = load.entries.get(at) else return []
  if is_in_gross(load, at) {
    return "in line " + line_of(load, rules.counted_as(load, at))
  }

  if (entry.gross else entry.own) is some(grams) { spelled(grams) } else { "missing" }
}

pub spec fn line_of(load: Inventory, at: Int) -> [u8] {
  signed_decimal(load.entries.get(at)?.line_number else 0)
}

pub spec fn label(load: Inventory, at: Int) -> [u8] {
  entry = load.entries.get(at) else return []
  entry.kind.name + " " + entry.name
}

pub spec fn weight_note(load: Inventory, at: Int) -> [u8]? {
  entry = try load.entries.get(at)
  full = spelled_total(
    rules.full_weight(load, at, :known_grams),
    rules.full_weight(load, at, :missing_figures),
  )

  if entry.kind == :item {
    if is_in_gross(load, at) and entry.own is not none { "weighs " + full } else { none }
  } else if entry.gross is not none {
    if is_in_gross(load, at) { "gross weight " + full } else { "gross weight" }
  } else if is_in_gross(load, at) {
    "with contents " + full
  } else {
    "empty weight; with contents " + full
  }
}

// The `what` cell of an entry's row.
pub spec fn what(load: Inventory, at: Int) -> [u8] {
  around = rules.containers(load, at)
  depth = around.count(outer => destination(load, outer) == destination(load, at))

  var notes: [[u8]] = []
  if weight_note(load, at) is some(note) { notes = notes + [note] }
  if rules.is_mixed(load, at) { notes = notes + ["holds things for other lists"] }
  if around.last() is some(outer) and destination(load, outer) != destination(load, at) {
    path = around.map(each => label(load, each)).join(" > ")
    notes = notes + ["take from " + path + " on line " + line_of(load, outer)]
  }

  name = "  ".repeat(depth) + label(load, at)
  if notes.size == 0 { name } else { name + "  [" + notes.join("; ") + "]" }
}
