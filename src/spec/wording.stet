// What the report says of an inventory, line by line, in the terms of rules.stet. None of this
// runs.
import ../inventory { Inventory }
import ../shares { Mode }
import ../weight { Grams, counted_noun, spelled, spelled_total }
import ./rules { destination, is_included }

// The `counted` cell of an entry's row.
pub spec fn counted(load: Inventory, mode: Mode, at: Int) -> [u8] {
  entry = load.entries.get(at) else return []
  if is_included(load, mode, at) {
    return "in line " + line_of(load, rules.counted_as(load, mode, at))
  }

  if rules.is_split(load, mode, at) { return spelled(rules.rest(load, at)) }
  if (entry.gross else entry.own) is some(grams) { spelled(grams) } else { "missing" }
}

pub spec fn line_of(load: Inventory, at: Int) -> [u8] {
  signed_decimal(load.entries.get(at)?.line_number else 0)
}

pub spec fn label(load: Inventory, at: Int) -> [u8] {
  entry = load.entries.get(at) else return []
  entry.kind.name + " " + entry.name
}

pub spec fn weight_note(load: Inventory, mode: Mode, at: Int) -> [u8]? {
  entry = try load.entries.get(at)
  full = spelled_total(
    rules.full_weight(load, at, :known_grams),
    rules.full_weight(load, at, :missing_figures),
  )

  if entry.kind == :item {
    if is_included(load, mode, at) and entry.own is not none { "weighs " + full } else { none }
  } else if rules.is_split(load, mode, at) {
    "rest of gross weight " + full
  } else if entry.gross is not none {
    if is_included(load, mode, at) { "gross weight " + full } else { "gross weight" }
  } else if is_included(load, mode, at) {
    "with contents " + full
  } else {
    "empty weight; with contents " + full
  }
}

// The `what` cell of an entry's row.
pub spec fn what(load: Inventory, mode: Mode, at: Int) -> [u8] {
  around = rules.containers(load, at)
  depth = around.count(outer => destination(load, outer) == destination(load, at))

  var notes: [[u8]] = []
  if weight_note(load, mode, at) is some(note) { notes = notes + [note] }
  if rules.is_mixed(load, at) { notes = notes + ["holds things for other lists"] }
  if around.last() is some(outer) and destination(load, outer) != destination(load, at) {
    path = around.map(each => label(load, each)).join(" > ")
    notes = notes + ["take from " + path + " on line " + line_of(load, outer)]
  }

  name = "  ".repeat(depth) + label(load, at)
  if notes.size == 0 { name } else { name + "  [" + notes.join("; ") + "]" }
}

// How wide the first two columns are. This only moves spaces, so the claims leave it open.
pub data Widths { line: Int, counted: Int }

pub spec fn columns(widths: Widths, line: [u8], counted_cell: [u8], what_cell: [u8]) -> [u8] {
  "  "
    + line.pad_start(widths.line, ' ')
    + "  "
    + counted_cell.pad_start(widths.counted, ' ')
    + "  "
    + what_cell
}

pub spec fn row(load: Inventory, mode: Mode, widths: Widths, at: Int) -> [u8] {
  opaque

  columns(widths, line_of(load, at), counted(load, mode, at), what(load, mode, at))
}

pub spec fn list_total(load: Inventory, mode: Mode, list: Int) -> [u8] {
  "  Total: " + spelled_total(
    rules.list_total(load, mode, list, load.entries.size, :known_grams),
    rules.list_total(load, mode, list, load.entries.size, :missing_figures),
  )
}

// The notes under a list's total.
pub spec fn caveats(load: Inventory, mode: Mode, list: Int) -> [[u8]] {
  var notes: [[u8]] = []
  if rules.counted_for_others(load, mode, list) > 0 {
    things = counted_noun(rules.counted_for_others(load, mode, list), "thing")
    notes = notes
      + ["  This includes " + things + " on other lists, weighed with a container on this one."]
  }

  if rules.counted_elsewhere(load, mode, list) > 0 {
    things = counted_noun(rules.counted_elsewhere(load, mode, list), "thing")
    notes =
      notes + ["  This leaves out " + things + " above, weighed with a container on another list."]
  }

  notes
}

pub spec fn packed_weight(load: Inventory, at: Int) -> [u8] {
  at_least: [u8] = if rules.is_fully_weighed(load, at) { "" } else { "at least " }
  at_least + spelled(rules.full_weight(load, at, :known_grams))
}

pub spec fn heaviest_line(load: Inventory, at: Int) -> [u8] {
  opaque

  "  Heaviest known: "
    + label(load, at)
    + " on line "
    + line_of(load, at)
    + ", "
    + packed_weight(load, at)
    + " as packed"
}

// The lines that end a list with --split.
pub spec fn piece_lines(load: Inventory, mode: Mode, list: Int) -> [[u8]] {
  if mode == :whole { return [] }

  pieces = rules.pieces(load, list)
  incomplete = pieces.count(at => not rules.is_fully_weighed(load, at))
  var to_carry = "  To carry: " + counted_noun(pieces.size, "piece")
  if incomplete > 0 {
    to_carry = to_carry + ", " + decimal_with_commas(incomplete) + " not fully weighed"
  }

  if rules.heaviest(load, pieces) is some(at) {
    [to_carry, heaviest_line(load, at)]
  } else {
    [to_carry]
  }
}

// A list that has nothing on it has no lines.
pub spec fn list_lines(load: Inventory, mode: Mode, widths: Widths, list: Int) -> [[u8]] {
  members = rules.members(load, list)
  if members.size == 0 { return [] }

  heading: [u8] = if load.rooms.get(list) is some(room) { "Room: " + room } else { "No room" }
  [heading, columns(widths, "line", "counted", "what")]
    + members.map(at => row(load, mode, widths, at))
    + [list_total(load, mode, list)]
    + caveats(load, mode, list)
    + piece_lines(load, mode, list)
    + [""]
}

// The lines of the first `count` lists.
pub spec fn lists(load: Inventory, mode: Mode, widths: Widths, count: Int) -> [[u8]] {
  if count <= 0 {
    []
  } else {
    lists(load, mode, widths, count - 1) + list_lines(load, mode, widths, count - 1)
  }
}

pub proof fn lists_grow(load: Inventory, mode: Mode, widths: Widths, fewer: Int, count: Int) {
  require 0 <= fewer <= count
  claim lists(load, mode, widths, fewer).is_prefix_of(lists(load, mode, widths, count))
}

pub spec fn census(load: Inventory) -> [u8] {
  counted_noun(load.entries.count(entry => entry.kind == :item), "item")
    + ", "
    + counted_noun(load.entries.count(entry => entry.kind == :carton), "carton")
    + ", "
    + counted_noun(load.entries.count(entry => entry.kind == :crate), "crate")
}

pub spec fn load_total(load: Inventory) -> [u8] {
  "Total: " + spelled_total(
    rules.contents_weight(load, rules.truck, 0, :known_grams),
    rules.contents_weight(load, rules.truck, 0, :missing_figures),
  )
}

// What ends a heavy piece's line, if it's in another.
pub spec fn included_note(load: Inventory, limit: Int, at: Int) -> [u8] {
  outer = rules.outermost_heavy(load, limit, at) else return []
  "  [included in line " + line_of(load, outer) + "]"
}

pub spec fn heavy_line(load: Inventory, limit: Int, at: Int) -> [u8] {
  room: [u8] = if load.rooms.get(destination(load, at)) is some(name) {
    "to " + name
  } else {
    "no room"
  }

  "  line "
    + line_of(load, at)
    + ": "
    + label(load, at)
    + ", "
    + packed_weight(load, at)
    + ", "
    + room
    + included_note(load, limit, at)
}

// The block that --heavy adds. It doesn't depend on the mode.
pub spec fn heavy_lines(load: Inventory, heavy_limit: Grams?) -> [[u8]] {
  limit = heavy_limit else return []
  heavy = rules.heavy_pieces(load, limit)
  together = spelled_total(
    rules.heavy_total(load, limit, load.entries.size, :known_grams),
    rules.heavy_total(load, limit, load.entries.size, :missing_figures),
  )

  ["", "Heavy pieces, over " + spelled(limit) + ":"]
    + heavy.map(at => heavy_line(load, limit, at))
    + ["  In all: " + counted_noun(heavy.size, "piece") + ", " + together]
    + perhaps_lines("Gross weight in doubt", rules.pieces_in_doubt(load, limit, load.entries.size))
    + perhaps_lines("Not fully weighed", rules.pieces_to_weigh(load, limit, load.entries.size))
}

// A count of no pieces has no line.
pub spec fn perhaps_lines(reason: [u8], count: Int) -> [[u8]] {
  if count == 0 { return [] }
  ["  " + reason + ", so perhaps heavy too: " + counted_noun(count, "piece")]
}

pub spec fn warning(load: Inventory, at: Int) -> [u8] {
  gross = load.entries.get(at)?.gross else return []
  "Check line "
    + line_of(load, at)
    + ": "
    + label(load, at)
    + " has a gross weight of "
    + spelled(gross)
    + ", but its recorded parts come to "
    + spelled(rules.recorded_parts(load, at))
    + "."
}

// With no warnings, there's no blank line either.
pub spec fn warning_lines(load: Inventory) -> [[u8]] {
  claim (result.size == 0) == rules.has_no_warnings(load)

  warned = rules.warned(load)
  if warned.size == 0 { [] } else { [""] + warned.map(at => warning(load, at)) }
}

// Each room's list in turn, then the one for no room, the whole load, any block of heavy pieces,
// and any warnings. Nothing but that block depends on the limit.
pub spec fn report(load: Inventory, mode: Mode, heavy_limit: Grams?, widths: Widths) -> [[u8]] {
  lists(load, mode, widths, load.rooms.size + 1)
    + ["Whole load: " + census(load), load_total(load)]
    + heavy_lines(load, heavy_limit)
    + warning_lines(load)
}
