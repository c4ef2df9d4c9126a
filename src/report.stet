// Writes the unloading lists for people to read.
import ./inventory { Entry, Inventory }
import ./rules { Measure }
import ./splits { Splits }
import ./unloading { Plan, Row }
import ./weighing { Share }
import ./weight { Total }
import ./wording

type Report {
  load: read Inventory,
  plan: Plan,
  splits: Splits,
  full_weights: List<Total>,
  line_width: Int,
  counted_width: Int,
}
  claim rules.are_destinations(@load, @plan.destinations)
  claim splits.is_splits_of(@load, @splits)
  claim @full_weights.size == @load.entries.size
  claim every at, total in @full_weights {
    every measure: Measure {
      rules.of_total(total, measure) == rules.full_weight(@load, at, measure)
    }
  }

// Passes the report to `print`, a line at a time.
pub fn write<E>(load: Inventory, print: fn(Str) fails E) {
  report = Report.new(load)
  for at, list in report.plan.lists {
    if list.rows.is_empty() { continue }

    print(if load.rooms.get(at) is some(room) { "Room: {room}" } else { "No room" })
    print(report.columns("line", "counted", "what"))
    for row in list.rows {
      line_number = load.entries[row.entry].line_number
      print(report.columns("{line_number}", counted_cell(load, row.share), report.describe(row)))
    }

    print("  Total: {list.total.describe()}")
    for caveat in report.caveats(at) { print("  {caveat}") }
    print("")
  }

  print("Whole load: {census(load)}")
  print("Total: {report.plan.total.describe()}")
}

fn Report.new(load: Inventory) -> Report {
  plan = unloading.plan(load)
  var line_width = "line".size, counted_width = "counted".size
  for list in plan.lists {
    for row in list.rows {
      line_width = max(line_width, "{load.entries[row.entry].line_number}".size)
      counted_width = max(counted_width, counted_cell(load, row.share).size)
    }
  }

  full_weights = weighing.full_weights(load)
  Report {
    load,
    splits: splits.find(load, plan.destinations),
    plan,
    full_weights,
    line_width,
    counted_width,
  }
}

// Says where a list's total isn't the weight of just the things on it.
fn Report.caveats(self, list: Size) -> List<Text> {
  var caveats = List<Text>()
  if @splits.counted_for_others[list] > 0 {
    things = @splits.counted_for_others[list].with_noun("thing", "things")
    caveats.push("This includes {things} on other lists, weighed with a container on this one.")
  }

  if @splits.counted_elsewhere[list] > 0 {
    things = @splits.counted_elsewhere[list].with_noun("thing", "things")
    caveats.push("This leaves out {things} above, weighed with a container on another list.")
  }

  caveats
}

fn Report.columns(self, line: Str, counted: Str, what: Str) -> Text {
  "  {line.pad_start(@line_width)}  {counted.pad_start(@counted_width)}  {what}"
}

// The weights in this column add up to the list's total. Any other weight goes in a note.
fn counted_cell(load: Inventory, share: Share) -> Text {
  claim every at: Int {
    if weighing.is_share_of(load, at, share) { result == wording.counted(load, at) }
  }

  match share {
    :counted(grams) => weight.text(grams)
    :missing => "missing"
    :included_in(weighed) => "in line {load.entries[weighed].line_number}"
  }
}

// Names a row's thing, indented under those of its containers that are on the same list.
fn Report.describe(self, row: Row) -> Text {
  proved require weighing.is_share_of(@load, row.entry, row.share)
  claim result == wording.what(@load, row.entry)

  entry = @load.entries[row.entry]
  destination = @plan.destinations[row.entry]
  containers = @load.containers_of(row.entry)
  depth = containers.count(outer => @plan.destinations[outer] == destination)

  var notes = List<Text>()
  if @weight_note(row) is some(note) { notes.push(note) }
  if @splits.is_mixed[row.entry] { notes.push("holds things for other lists") }
  if entry.container is some(outer) and @plan.destinations[outer] != destination {
    path = containers.map(at => label(@load.entries[at])).join(" > ")
    notes.push("take from {path} on line {@load.entries[outer].line_number}")
  }

  name = "  ".repeat(depth) + label(entry)
  if notes.is_empty() { name } else { "{name}  [{notes.join("; ")}]" }
}

// Says what the thing weighs, where the counted column doesn't.
fn Report.weight_note(self, row: Row) -> Text? {
  proved require weighing.is_share_of(@load, row.entry, row.share)
  claim result == wording.weight_note(@load, row.entry)

  entry = @load.entries[row.entry]
  full = @full_weights[row.entry].describe()
  is_included = row.share is :included_in(_)
  if entry.kind == :item {
    if is_included and entry.own is not none { "weighs {full}" } else { none }
  } else if entry.gross is not none {
    if is_included { "gross weight {full}" } else { "gross weight" }
  } else {
    if is_included { "with contents {full}" } else { "empty weight; with contents {full}" }
  }
}

fn label(entry: Entry) -> Text { "{entry.kind.name} {entry.name}" }

fn census(load: Inventory) -> Text {
  items = load.entries.count(entry => entry.kind == :item).with_noun("item", "items")
  cartons = load.entries.count(entry => entry.kind == :carton).with_noun("carton", "cartons")
  crates = load.entries.count(entry => entry.kind == :crate).with_noun("crate", "crates")
  "{items}, {cartons}, {crates}"
}
