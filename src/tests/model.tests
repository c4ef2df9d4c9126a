// Compares the whole printed report with a model that's written from SPEC.md, NOTES.md and
// README.md. The model works on a tree, by recursion, and calls none of the program's code.
import ../report
import ./helpers { read_inventory }
import ./samples { Details, Figure, Kind, Packed, Sample, Spelling, Step, kilograms }

// --- What things weigh ---

// The known grams, and how many figures are missing.
data Weight { grams: Int = 0, missing: Int = 0 }

fn weigh(things: [Packed]) -> Weight {
  var total = Weight {}
  for thing in things {
    figure = thing.details.gross else thing.details.own
    inside = if is_weighed(thing) { Weight {} } else { weigh(thing.contents) }
    total.grams += (figure else 0) + inside.grams
    total.missing += (if figure is none { 1 } else { 0 }) + inside.missing
  }

  total
}

fn is_weighed(thing: Packed) -> Bool { thing.details.gross is not none }

fn recorded_parts(thing: Packed) -> Int { (thing.details.own else 0) + weigh(thing.contents).grams }

fn gets_warning(thing: Packed) -> Bool {
  thing.details.gross is some(gross) and gross < recorded_parts(thing)
}

// What a thing would weigh if no gross weight in it were less than its parts.
fn raised(thing: Packed) -> Int {
  parts = (thing.details.own else 0) + thing.contents.sum(inner => raised(inner))
  if thing.details.gross is some(gross) and gross > parts { gross } else { parts }
}

// --- Where each thing goes, and where it's counted ---

// A thing, with the two decisions that also matter to what's inside it.
data Placed { thing: read Packed, room: Int?, is_split: Bool }

// Here and below, `around` has the containers that the thing is in, outermost first.
fn place(thing: Packed, around: [Placed], splits: Bool) -> Placed {
  room = thing.details.room?.room else around.last()?.room
  Placed { thing, room, is_split: splits and can_split(thing, room, around) }
}

fn can_split(thing: Packed, room: Int?, around: [Placed]) -> Bool {
  is_weighed(thing)
    and holds_another_room(thing, room)
    and not gets_warning(thing)
    and not around.any(outer => stays_whole(outer))
}

fn stays_whole(placed: Placed) -> Bool { is_weighed(placed.thing) and not placed.is_split }

fn holds_another_room(thing: Packed, room: Int?) -> Bool {
  thing.contents.any(
    inner => (inner.details.room is some(own) and room != own.room)
      or holds_another_room(inner, room)
  )
}

// What the `counted` column says: a weight, `missing`, or `in line N` of a container.
type Counted = figure(Int) | missing | in_container(Placed)

fn how_counted(placed: Placed, around: [Placed]) -> Counted {
  if around.first_where(outer => stays_whole(outer)) is some(whole) { return :in_container(whole) }

  if (placed.thing.details.gross else placed.thing.details.own) is some(grams) {
    return :figure(if placed.is_split { grams - weigh(placed.thing.contents).grams } else { grams })
  }

  split = around.last_where(outer => outer.is_split) else return :missing
  :in_container(split)
}

data Piece {
  label: Text,
  line_number: Int,
  packed: Weight,
  raised_grams: Int,
  // The most that it could weigh, if a gross weight limits that.
  most_grams: Int?,
}

fn as_piece(placed: Placed, around: [Placed]) -> Piece? {
  if around.last() is some(holder) and holder.room == placed.room { return none }

  packed = weigh([placed.thing])
  Piece {
    label: label_of(placed.thing),
    line_number: placed.thing.line_number,
    packed,
    raised_grams: raised(placed.thing),
    most_grams: left_over(around).map(grams => packed.grams + grams),
  }
}

// What's left of the nearest gross weight after its recorded parts, unless it gets a warning.
fn left_over(around: [Placed]) -> Int? {
  nearest = (try around.last_where(outer => is_weighed(outer.thing))).thing
  if gets_warning(nearest) { return none }
  (try nearest.details.gross) - recorded_parts(nearest)
}

// --- Each thing's row ---

// What the report should say of one thing.
data Expected {
  line_number: Int,
  kind: Kind,
  spelling: Spelling?,
  room: Int?,
  // The room on whose list its weight is counted.
  counted_in: Int?,
  counted: Text,
  grams: Int,
  what: Text,
  piece: Piece?,
}

// Returns a row for each of these things and all that's in them, in the file's order.
fn walk(things: [Packed], around: [Placed], splits: Bool) -> List<Expected> {
  things.flat_map(thing => {
    placed = place(thing, around, splits)
    [row_for(placed, around)] + walk(thing.contents, around + [placed], splits)
  })
}

fn row_for(placed: Placed, around: [Placed]) -> Expected {
  counted = how_counted(placed, around)
  Expected {
    line_number: placed.thing.line_number,
    kind: placed.thing.kind,
    spelling: placed.thing.details.room,
    room: placed.room,
    counted_in: if counted is :in_container(outer) { outer.room } else { placed.room },
    counted: match counted {
      :figure(grams) => kilograms(grams)
      :missing => "missing"
      :in_container(outer) => "in line {outer.thing.line_number}"
    },
    grams: if counted is :figure(grams) { grams } else { 0 },
    what: what_cell(placed, around, counted is :in_container(_)),
    piece: as_piece(placed, around),
  }
}

fn what_cell(placed: Placed, around: [Placed], is_included: Bool) -> Text {
  var notes = List<Text>()
  if weight_note(placed, is_included) is some(note) { notes.push(note) }
  if holds_another_room(placed.thing, placed.room) { notes.push("holds things for other lists") }
  if around.last() is some(holder) and holder.room != placed.room {
    path = around.map(outer => label_of(outer.thing)).join(" > ")
    notes.push("take from {path} on line {holder.thing.line_number}")
  }

  "  ".repeat(around.count(outer => outer.room == placed.room))
    + label_of(placed.thing)
    + (if notes.is_empty() { "" } else { "  [{notes.join("; ")}]" })
}

fn weight_note(placed: Placed, is_included: Bool) -> Text? {
  packed = weigh([placed.thing])
  full = total_text(packed)
  match (placed.thing.kind, placed.thing.details.gross, is_included) {
    (:item, _, true) if packed.missing == 0 => "weighs {full}"
    (:item, _, _) => none
    (_, some(_), true) => "gross weight {full}"
    (_, some(_), false) if placed.is_split => "rest of gross weight {full}"
    (_, some(_), false) => "gross weight"
    (_, none, true) => "with contents {full}"
    (_, none, false) => "empty weight; with contents {full}"
  }
}

// --- Each room's list ---

fn add_list(heading: Str, room: Int?, all: [Expected], splits: Bool, edit lines: List<Text>) {
  rows = all.filter(row => row.room == room)
  if rows.is_empty() { return }

  left = max(all.map(row => "{row.line_number}".size).max() else 0, 4)
  middle = max(all.map(row => row.counted.size).max() else 0, 7)
  lines.push(heading)
  lines.push("  {"line".pad_start(left)}  {"counted".pad_start(middle)}  what")
  for row in rows {
    number = "{row.line_number}".pad_start(left)
    lines.push("  {number}  {row.counted.pad_start(middle)}  {row.what}")
  }

  total = Weight {
    grams: rows.sum(row => row.grams),
    missing: rows.count(row => row.counted == "missing"),
  }

  lines.push("  Total: {total_text(total)}")

  carried = all.count(row => row.room != room and row.counted_in == room)
  if carried > 0 {
    things = counted_noun(carried, "thing")
    lines.push("  This includes {things} on other lists, weighed with a container on this one.")
  }

  left_out = rows.count(row => row.counted_in != room)
  if left_out > 0 {
    things = counted_noun(left_out, "thing")
    lines.push("  This leaves out {things} above, weighed with a container on another list.")
  }

  if splits { add_pieces(rows.filter_map(row => row.piece), edit lines) }
  lines.push("")
}

fn add_pieces(pieces: [Piece], edit lines: List<Text>) {
  incomplete = pieces.count(piece => piece.packed.missing > 0)
  ending = if incomplete == 0 { "" } else { ", {incomplete} not fully weighed" }
  lines.push("  To carry: {counted_noun(pieces.size, "piece")}{ending}")

  heaviest = pieces.first_where(
    piece => piece.packed.grams > 0
      and pieces.all(other => other.packed.grams <= piece.packed.grams)
  ) else return

  name = "{heaviest.label} on line {heaviest.line_number}"
  lines.push("  Heaviest known: {name}, {packed_figure(heaviest)} as packed")
}

// --- The block of heavy pieces, and the warnings ---

fn add_heavy(things: [Packed], rows: [Expected], limit: Int, edit lines: List<Text>) {
  lines.append(["", "Heavy pieces, over {kilograms(limit)}:"])
  var named = List<Int>(), in_doubt = 0, not_fully_weighed = 0
  for row in rows {
    piece = row.piece else continue
    if piece.packed.grams > limit {
      room = heavy_room(row.room, rows)
      note = included_note(row.line_number, lifted(things, named))
      lines.push("  line {row.line_number}: {piece.label}, {packed_figure(piece)}, {room}{note}")
      named.push(row.line_number)
    } else if piece.raised_grams > limit {
      in_doubt += 1
    } else if piece.packed.missing > 0 and (piece.most_grams is not some(most) or most > limit) {
      not_fully_weighed += 1
    }
  }

  together = weigh(lifted(things, named))
  lines.push("  In all: {counted_noun(named.size, "piece")}, {total_text(together)}")
  add_perhaps("Gross weight in doubt", in_doubt, edit lines)
  add_perhaps("Not fully weighed", not_fully_weighed, edit lines)
}

// A room is spelled as it was first mentioned.
fn heavy_room(room: Int?, rows: [Expected]) -> Text {
  first = rows.filter_map(row => row.spelling).first_where(each => room == each.room)?.shown
  if first is some(shown) { "to {shown}" } else { "no room" }
}

// What would go on the scales if the things on these lines were put there, just as they're packed.
fn lifted(things: [Packed], line_numbers: [Int]) -> List<Packed> {
  things.flat_map(thing => if line_numbers.has(thing.line_number) {
    [thing]
  } else {
    lifted(thing.contents, line_numbers)
  })
}

fn included_note(line_number: Int, on_scales: [Packed]) -> Text {
  outer = on_scales.first_where(thing => holds_line(thing, line_number)) else return ""
  "  [included in line {outer.line_number}]"
}

fn holds_line(thing: Packed, line_number: Int) -> Bool {
  thing.contents.any(inner => inner.line_number == line_number or holds_line(inner, line_number))
}

fn add_perhaps(reason: Str, count: Int, edit lines: List<Text>) {
  if count > 0 {
    lines.push("  {reason}, so perhaps heavy too: {counted_noun(count, "piece")}")
  }
}

fn warnings_on(things: [Packed]) -> List<Text> {
  var lines = List<Text>()
  for thing in things {
    if gets_warning(thing) and thing.details.gross is some(gross) {
      lines.push(
        "Check line {thing.line_number}: {label_of(thing)} has a gross weight of {kilograms(gross)}, "
          + "but its recorded parts come to {kilograms(recorded_parts(thing))}."
      )
    }

    lines.append(warnings_on(thing.contents))
  }

  lines
}

// --- Words that several parts share ---

fn label_of(thing: Packed) -> Text { "{thing.kind.name} {thing.details.name.shown}" }

fn counted_noun(count: Int, noun: Str) -> Text {
  if count == 1 { "1 {noun}" } else { "{count} {noun}s" }
}

fn total_text(total: Weight) -> Text {
  if total.missing == 0 { return kilograms(total.grams) }
  "at least {kilograms(total.grams)} (incomplete: {counted_noun(total.missing, "weight")} missing)"
}

fn packed_figure(piece: Piece) -> Text {
  (if piece.packed.missing > 0 { "at least " } else { "" }) + kilograms(piece.packed.grams)
}

// --- The whole report, and the tests ---

fn expect_agreement(steps: [Step], splits: Bool, limit: Figure? = none) {
  sample = Sample.new(steps)
  rows = walk(sample.things, [], splits)

  var expected = List<Text>(), mentioned = List<Int>()
  for row in rows {
    spelling = row.spelling else continue
    if mentioned.has(spelling.room) { continue }
    mentioned.push(spelling.room)
    add_list("Room: {spelling.shown}", spelling.room, rows, splits, edit expected)
  }

  add_list("No room", none, rows, splits, edit expected)
  census = Kind.all.map(kind => counted_noun(rows.count(row => row.kind == kind), kind.name))
  expected.push("Whole load: {census.join(", ")}")
  total = weigh(sample.things)
  expected.push("Total: {total_text(total)}")
  if limit is some(most) { add_heavy(sample.things, rows, most, edit expected) }
  warnings = warnings_on(sample.things)
  if not warnings.is_empty() { expected.push("") }
  expected.append(warnings)

  var printed = List<Text>()
  report.write(
    read_inventory(sample.lines.join("\n")),
    if splits { :split } else { :whole },
    limit,
    line => printed.push(line),
  )
  expect printed == expected
  expect rows.sum(row => row.grams) == total.grams
}

test "the report agrees with the model" (steps: List<Step>) { expect_agreement(steps, false) }

test "the report agrees with the model, with --split" (steps: List<Step>) {
  expect_agreement(steps, true)
}

test "the report agrees with the model, with --heavy" (
  steps: List<Step>,
  splits: Bool,
  limit: Figure,
) {
  expect_agreement(steps, splits, limit)
}

// Each way to fill in a line from these figures, with one of two rooms or none.
fn choices(owns: [Figure?], grosses: [Figure?]) -> List<Details> {
  rooms: List<Spelling?> = [none, :attic, :hall]
  rooms.flat_map(
    room => owns.flat_map(own => grosses.map(gross => Details.plain(room, own, gross)))
  )
}

// Generated weights seldom tie, or fit inside each other at several depths. These do both.
test "every small nest of three containers and an item agrees with the model, with --split" {
  outer = Details.plain(:attic, each(none, some(1)), each(none, some(2), some(4)))
  for middle in choices([none, 1], [none, 2, 3]) {
    for inner in choices([none, 1], [none, 1]) {
      for item in choices([none, 0, 1], [none]) {
        expect_agreement(
          [:open_crate(outer), :open_crate(middle), :open_carton(inner), :add_item(item)],
          true,
        )
      }
    }
  }
}

// Here pieces are often just at the limit, or in a heavy piece with a light one between.
test "every small nest of two containers and an item agrees with the model, with --heavy" {
  outer = Details.plain(:attic, each(none, some(1)), each(none, some(1), some(4)))
  splits = each(false, true)
  for inner in choices([none, 1], [none, 1, 3]) {
    for item in choices([none, 1, 2], [none]) {
      for limit in 0..=2 {
        expect_agreement([:open_crate(outer), :open_carton(inner), :add_item(item)], splits, limit)
      }
    }
  }
}
