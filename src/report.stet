// Writes the report for people to read. The whole report comes first here, and then each of its
// parts in the order that they're printed, with its own helpers.
import ./crossings { Crossings }
import ./heavy { HeavyPiece }
import ./inventory { Entry, Inventory }
import ./pieces
import ./shares { Mode, Share }
import ./spec/rules { Measure }
import ./spec/wording { Widths }
import ./surveying { Survey }
import ./unloading { Plan, Row }
import ./warnings { Warning }
import ./weight { Grams, Total }

// What's worked out before any line is written, since it takes a look at the whole load and then
// serves every list. What serves only one list or block is found as that is written: a list's
// pieces, the heavy pieces and the warnings.
type Report {
  load: read Inventory,
  mode: Mode,
  heavy_limit: Grams?,
  survey: Survey,
  plan: Plan,
  crossings: Crossings,
  widths: Widths,
}
  claim identical(@survey.load, @load)
  claim @plan.lists.size == @load.rooms.size + 1
  claim every room, list in @plan.lists { unloading.is_list_for(@load, @mode, room, list) }
  claim every measure: Measure {
    rules.of_total(@plan.total, measure) == rules.contents_weight(@load, rules.truck, 0, measure)
  }
  claim crossings.are_crossings_of(@load, @mode, @crossings)

// Passes the report to `print`, a line at a time.
pub fn write<E>(load: Inventory, mode: Mode, heavy_limit: Grams?, print: fn(Str) fails E) {
  claim before Report.write(report, _) {
    identical(report.load, load) and report.mode == mode and report.heavy_limit == heavy_limit
  }

  claim if succeeds { Report.write.calls.size == 1 and Report.write returned _ }

  Report.new(load, mode, heavy_limit).write(print)
}

fn Report.new(load: Inventory, mode: Mode, heavy_limit: Grams?) -> Report {
  survey = Survey.new(load)
  entry_shares = shares.find(survey, mode)
  plan = unloading.plan(survey, mode, entry_shares)
  Report {
    load,
    mode,
    heavy_limit,
    crossings: crossings.find(survey, mode, entry_shares),
    widths: column_widths(load, plan),
    plan,
    survey,
  }
}

// All the lists have the same widths, so that their columns line up.
fn column_widths(load: Inventory, plan: Plan) -> Widths {
  var line_width = "line".size, counted_width = "counted".size
  for list in plan.lists {
    for row in list.rows {
      line_width = max(line_width, "{load.entries[row.entry].line_number}".size)
      counted_width = max(counted_width, counted_cell(load, row.share).size)
    }
  }

  Widths { line: line_width, counted: counted_width }
}

fn Report.write<E>(self, print: fn(Str) fails E) {
  // Each line is the next one that's due, and none is left out.
  claim before say(line, _) {
    wording.report(@load, @mode, @heavy_limit, @widths).get(say.calls.size) == line.bytes
  }

  claim if succeeds {
    say.calls.size == wording.report(@load, @mode, @heavy_limit, @widths).size
  }

  for at in 0..@plan.lists.size {
    invariant say.calls.size == wording.lists(@load, @mode, @widths, at).size

    proof wording.lists_grow(@load, @mode, @widths, at + 1, @plan.lists.size)

    @write_list(at, print)
  }

  say("Whole load: {census(@load)}", print)
  say("Total: {@plan.total.describe()}", print)
  @write_heavy(print)
  @write_warnings(print)
}

// A claim can't name a callback's calls, so every line has to go through this.
fn say<E>(line: Str, print: fn(Str) fails E) { print(line) }

fn census(load: Inventory) -> Text {
  claim result == wording.census(load)

  items = load.entries.count(entry => entry.kind == :item).with_noun("item", "items")
  cartons = load.entries.count(entry => entry.kind == :carton).with_noun("carton", "cartons")
  crates = load.entries.count(entry => entry.kind == :crate).with_noun("crate", "crates")
  "{items}, {cartons}, {crates}"
}

// --- Each room's list ---

fn Report.write_list<E>(self, at: Size, print: fn(Str) fails E) {
  require at < @plan.lists.size
  claim before say(line, _) {
    wording.list_lines(@load, @mode, @widths, at).get(say.calls.size) == line.bytes
  }

  claim if succeeds {
    say.calls.size == wording.list_lines(@load, @mode, @widths, at).size
  }

  list = @plan.lists[at]
  if list.rows.is_empty() { return }

  say(if @load.rooms.get(at) is some(room) { "Room: {room}" } else { "No room" }, print)
  say(@columns("line", "counted", "what"), print)
  for index, row in list.rows {
    invariant say.calls.size == 2 + index

    say(@row_line(row), print)
  }

  say("  Total: {list.total.describe()}", print)
  for caveat in @caveats(at) { say(caveat, print) }
  for line in @piece_lines(at) { say(line, print) }
  say("", print)
}

fn Report.columns(self, line: Str, counted: Str, what: Str) -> Text {
  "  {line.pad_start(@widths.line)}  {counted.pad_start(@widths.counted)}  {what}"
}

fn Report.row_line(self, row: Row) -> Text {
  proved require shares.is_share_of(@load, @mode, row.entry, row.share)
  claim result == wording.row(@load, @mode, @widths, row.entry)

  line_number = @load.entries[row.entry].line_number
  @columns("{line_number}", counted_cell(@load, row.share), @describe(row))
}

// The weights in this column add up to the list's total. Any other weight goes in a note.
fn counted_cell(load: Inventory, share: Share) -> Text {
  claim every at: Int {
    every mode: Mode {
      if shares.is_share_of(load, mode, at, share) { result == wording.counted(load, mode, at) }
    }
  }

  match share {
    :counted(grams) | :rest(grams) => weight.text(grams)
    :missing => "missing"
    :weighed_with(weighed) => "in line {load.entries[weighed].line_number}"
  }
}

// Names a row's thing, indented under those of its containers that are on the same list.
fn Report.describe(self, row: Row) -> Text {
  proved require shares.is_share_of(@load, @mode, row.entry, row.share)
  claim result == wording.what(@load, @mode, row.entry)

  entry = @load.entries[row.entry]
  destination = @survey.destinations[row.entry]
  containers = @load.containers_of(row.entry)
  depth = containers.count(outer => @survey.destinations[outer] == destination)

  var notes = List<Text>()
  if @weight_note(row) is some(note) { notes.push(note) }
  if @survey.is_mixed[row.entry] { notes.push("holds things for other lists") }
  if entry.container is some(outer) and @survey.destinations[outer] != destination {
    path = containers.map(at => label(@load.entries[at])).join(" > ")
    notes.push("take from {path} on line {@load.entries[outer].line_number}")
  }

  name = "  ".repeat(depth) + label(entry)
  if notes.is_empty() { name } else { "{name}  [{notes.join("; ")}]" }
}

// Says what the thing weighs, where the counted column doesn't.
fn Report.weight_note(self, row: Row) -> Text? {
  proved require shares.is_share_of(@load, @mode, row.entry, row.share)
  claim result == wording.weight_note(@load, @mode, row.entry)

  entry = @load.entries[row.entry]
  is_included = row.share is :weighed_with(_)
  if entry.kind == :item and (not is_included or entry.own is none) { return none }

  full = @survey.full_weights[row.entry].describe()
  if entry.kind == :item {
    "weighs {full}"
  } else if row.share is :rest(_) {
    "rest of gross weight {full}"
  } else if entry.gross is not none {
    if is_included { "gross weight {full}" } else { "gross weight" }
  } else {
    if is_included { "with contents {full}" } else { "empty weight; with contents {full}" }
  }
}

// Says where a list's total isn't the weight of just the things on it.
fn Report.caveats(self, list: Size) -> List<Text> {
  claim result.map(line => line.bytes) == wording.caveats(@load, @mode, list)

  var caveats = List<Text>()
  if @crossings.counted_for_others[list] > 0 {
    things = @crossings.counted_for_others[list].with_noun("thing", "things")
    caveats.push("  This includes {things} on other lists, weighed with a container on this one.")
  }

  if @crossings.counted_elsewhere[list] > 0 {
    things = @crossings.counted_elsewhere[list].with_noun("thing", "things")
    caveats.push("  This leaves out {things} above, weighed with a container on another list.")
  }

  caveats
}

// Says what there is to carry to a list's room, which only --split shows.
fn Report.piece_lines(self, list: Size) -> List<Text> {
  claim result.map(line => line.bytes) == wording.piece_lines(@load, @mode, list)

  if @mode == :whole { return [] }

  found = pieces.find(@survey, @plan.lists[list].rows)
  var to_carry = "  To carry: {found.count.with_noun("piece", "pieces")}"
  if found.not_fully_weighed > 0 {
    to_carry += ", {found.not_fully_weighed.with_commas()} not fully weighed"
  }

  heaviest = found.heaviest else return [to_carry]
  [to_carry, @heaviest_line(heaviest)]
}

fn Report.heaviest_line(self, at: Size) -> Text {
  claim result == wording.heaviest_line(@load, at)

  entry = @load.entries[at]
  "  Heaviest known: {label(entry)} on line {entry.line_number}, {@packed_weight(at)} as packed"
}

// --- The block of heavy pieces ---

fn Report.write_heavy<E>(self, print: fn(Str) fails E) {
  claim before say(line, _) {
    wording.heavy_lines(@load, @heavy_limit).get(say.calls.size) == line.bytes
  }

  claim if succeeds {
    say.calls.size == wording.heavy_lines(@load, @heavy_limit).size
  }

  limit = @heavy_limit else return
  found = heavy.find(@survey, limit)
  say("", print)
  say("Heavy pieces, over {weight.text(limit)}:", print)
  for piece in found.pieces { say(@heavy_line(piece), print) }

  count = found.pieces.size.with_noun("piece", "pieces")
  say("  In all: {count}, {found.together.describe()}", print)
  if found.in_doubt > 0 {
    say(perhaps_line("Gross weight in doubt", found.in_doubt), print)
  }

  if found.to_weigh > 0 {
    say(perhaps_line("Not fully weighed", found.to_weigh), print)
  }
}

fn Report.heavy_line(self, piece: HeavyPiece) -> Text {
  proved require @heavy_limit is some(limit)
    and piece.outermost_heavy == rules.outermost_heavy(@load, limit, piece.entry)
  claim if @heavy_limit is some(limit) { result == wording.heavy_line(@load, limit, piece.entry) }

  entry = @load.entries[piece.entry]
  room = if @load.rooms.get(@survey.destinations[piece.entry]) is some(name) {
    "to {name}"
  } else {
    "no room"
  }

  note = if piece.outermost_heavy is some(outer) {
    "  [included in line {@load.entries[outer].line_number}]"
  } else {
    ""
  }

  "  line {entry.line_number}: {label(entry)}, {@packed_weight(piece.entry)}, {room}{note}"
}

fn perhaps_line(reason: Str, count: Int) -> Text {
  "  {reason}, so perhaps heavy too: {count.with_noun("piece", "pieces")}"
}

// --- The warnings ---

fn Report.write_warnings<E>(self, print: fn(Str) fails E) {
  claim before say(line, _) {
    wording.warning_lines(@load).get(say.calls.size) == line.bytes
  }

  claim if succeeds { say.calls.size == wording.warning_lines(@load).size }

  found = warnings.find(@survey)
  if found.is_empty() { return }

  say("", print)
  for warning in found { say(warning_line(@load, warning), print) }
}

fn warning_line(load: Inventory, warning: Warning) -> Text {
  proved require warnings.is_accurate(load, warning)
  claim result == wording.warning(load, warning.entry)

  entry = load.entries[warning.entry]
  "Check line {entry.line_number}: {label(entry)} has a gross weight of "
    + "{weight.text(warning.gross)}, but its recorded parts come to {weight.text(warning.parts)}."
}

// --- What several parts share ---

fn label(entry: Entry) -> Text { "{entry.kind.name} {entry.name}" }

fn Report.packed_weight(self, at: Size) -> Text {
  claim result == wording.packed_weight(@load, at)

  packed = @survey.full_weights[at]
  at_least = if packed.missing != 0 { "at least " } else { "" }
  "{at_least}{weight.text(packed.grams)}"
}
