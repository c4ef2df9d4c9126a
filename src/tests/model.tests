// Compares the whole printed report with a model that's written from SPEC.md, NOTES.md and
// README.md. The model works on a tree, by recursion, and calls none of the program's code.
import ../report
import ./helpers { read_inventory }
import ./samples { Details, Figure, Kind, Packed, Sample, Spelling, Step, kilograms }

// Returns the known grams, and how many figures are missing.
fn weigh(things: [Packed]) -> (Int, Int) {
  var grams = 0, missing = 0
  for thing in things {
    figure = thing.details.gross else thing.details.own
    inside = if thing.details.gross is none { weigh(thing.contents) } else { (0, 0) }
    grams += (figure else 0) + inside.0
    missing += (if figure is none { 1 } else { 0 }) + inside.1
  }

  (grams, missing)
}

fn counted_noun(count: Int, noun: Str) -> Text {
  if count == 1 { "1 {noun}" } else { "{count} {noun}s" }
}

fn total_text(grams: Int, missing: Int) -> Text {
  if missing == 0 { return kilograms(grams) }
  "at least {kilograms(grams)} (incomplete: {counted_noun(missing, "weight")} missing)"
}

// A container around the thing that's being listed.
data Outer {
  line_number: Int,
  label: Text,
  room: Int?,
  is_weighed: Bool,
  is_split: Bool,
  // Its gross weight, if it has one, less its recorded parts.
  left_over: Int?,
}

// What the report should say of one thing.
data Expected {
  line_number: Int,
  kind: Kind,
  spelling: Spelling?,
  room: Int?,
  // The room on whose list its weight is counted.
  counted_in: Int?,
  counted: Text,
  grams: Int,
  what: Text,
  piece: Piece?,
}

data Piece {
  label: Text,
  line_number: Int,
  grams: Int,
  raised_grams: Int,
  most_grams: Int?,
  is_incomplete: Bool,
}

fn holds_another_room(thing: Packed, room: Int?) -> Bool {
  thing.contents.any(
    inner => (inner.details.room is some(own) and room != own.room)
      or holds_another_room(inner, room)
  )
}

fn recorded_parts(thing: Packed) -> Int { (thing.details.own else 0) + weigh(thing.contents).0 }

// What a thing would weigh if no gross weight in it were less than its parts.
fn raised(thing: Packed) -> Int {
  parts = (thing.details.own else 0) + thing.contents.sum(inner => raised(inner))
  if thing.details.gross is some(gross) and gross > parts { gross } else { parts }
}

fn weight_note(thing: Packed, is_included: Bool, is_split: Bool) -> Text? {
  (grams, missing) = weigh([thing])
  full = total_text(grams, missing)
  match (thing.kind, thing.details.gross, is_included) {
    (:item, _, true) if missing == 0 => "weighs {full}"
    (:item, _, _) => none
    (_, some(_), true) => "gross weight {full}"
    (_, some(_), false) if is_split => "rest of gross weight {full}"
    (_, some(_), false) => "gross weight"
    (_, none, true) => "with contents {full}"
    (_, none, false) => "empty weight; with contents {full}"
  }
}

fn as_packed(thing: Packed, label: Str, around: [Outer]) -> Piece {
  (grams, missing) = weigh([thing])
  left_over = around.last_where(outer => outer.is_weighed)?.left_over
  Piece {
    label,
    line_number: thing.line_number,
    grams,
    raised_grams: raised(thing),
    most_grams: if left_over is some(left) and left >= 0 { grams + left } else { none },
    is_incomplete: missing > 0,
  }
}

// `around` has the containers that these things are in, outermost first.
fn walk(things: [Packed], splits: Bool, edit around: List<Outer>, edit rows: List<Expected>) {
  for thing in things {
    label = "{thing.kind.name} {thing.details.name.shown}"
    room = thing.details.room?.room else around.last()?.room
    is_split = splits
      and thing.details.gross is some(gross)
      and gross >= recorded_parts(thing)
      and holds_another_room(thing, room)
      and around.all(outer => outer.is_split or not outer.is_weighed)

    taken_off = if is_split { weigh(thing.contents).0 } else { 0 }
    figure = (thing.details.gross else thing.details.own).map(grams => grams - taken_off)
    whole = around.first_where(outer => outer.is_weighed and not outer.is_split)
    nearest_split = around.last_where(outer => outer.is_split)
    weighed = if figure is none { whole else nearest_split } else { whole }

    var notes = List<Text>()
    if weight_note(thing, weighed is not none, is_split) is some(note) { notes.push(note) }
    if holds_another_room(thing, room) { notes.push("holds things for other lists") }
    if around.last() is some(holder) and holder.room != room {
      path = around.map(outer => outer.label).join(" > ")
      notes.push("take from {path} on line {holder.line_number}")
    }

    is_piece = around.last() is not some(holder) or holder.room != room
    rows.push(Expected {
      line_number: thing.line_number,
      kind: thing.kind,
      spelling: thing.details.room,
      room,
      counted_in: if weighed is some(outer) { outer.room } else { room },
      counted: match (weighed?.line_number, figure) {
        (some(line_number), _) => "in line {line_number}"
        (none, some(grams)) => kilograms(grams)
        (none, none) => "missing"
      },
      grams: if weighed is none { figure else 0 } else { 0 },
      what: "  ".repeat(around.count(outer => outer.room == room))
        + label
        + (if notes.is_empty() { "" } else { "  [{notes.join("; ")}]" }),
      piece: if is_piece { as_packed(thing, label, around) } else { none },
    })

    is_weighed = thing.details.gross is not none
    left_over = thing.details.gross.map(grams => grams - recorded_parts(thing))
    around.push(Outer {
      line_number: thing.line_number,
      label,
      room,
      is_weighed,
      is_split,
      left_over,
    })

    walk(thing.contents, splits, edit around, edit rows)
    _ = around.pop()
  }
}

fn add_pieces(pieces: [Piece], edit lines: List<Text>) {
  incomplete = pieces.count(piece => piece.is_incomplete)
  ending = if incomplete == 0 { "" } else { ", {incomplete} not fully weighed" }
  lines.push("  To carry: {counted_noun(pieces.size, "piece")}{ending}")

  heaviest = pieces.first_where(
    piece => piece.grams > 0 and pieces.all(other => other.grams <= piece.grams)
  ) else return

  name = "{heaviest.label} on line {heaviest.line_number}"
  lines.push("  Heaviest known: {name}, {packed_figure(heaviest)} as packed")
}

fn packed_figure(piece: Piece) -> Text {
  (if piece.is_incomplete { "at least " } else { "" }) + kilograms(piece.grams)
}

// What would go on the scales if the things on these lines were put there, just as they're packed.
fn lifted(things: [Packed], line_numbers: [Int]) -> List<Packed> {
  things.flat_map(thing => if line_numbers.has(thing.line_number) {
    [thing]
  } else {
    lifted(thing.contents, line_numbers)
  })
}

fn holds_line(thing: Packed, line_number: Int) -> Bool {
  thing.contents.any(inner => inner.line_number == line_number or holds_line(inner, line_number))
}

fn add_heavy(things: [Packed], rows: [Expected], limit: Int, edit lines: List<Text>) {
  lines.append(["", "Heavy pieces, over {kilograms(limit)}:"])
  var named = List<Int>(), in_doubt = 0, others = 0
  for row in rows {
    piece = row.piece else continue
    if piece.grams > limit {
      heading =
        rows.filter_map(each => each.spelling).first_where(each => row.room == each.room)?.shown
      room = if heading is some(shown) { "to {shown}" } else { "no room" }
      outer =
        lifted(things, named).first_where(thing => holds_line(thing, row.line_number))?.line_number
      note = if outer is some(line_number) { "  [included in line {line_number}]" } else { "" }
      lines.push("  line {row.line_number}: {piece.label}, {packed_figure(piece)}, {room}{note}")
      named.push(row.line_number)
    } else if piece.raised_grams > limit {
      in_doubt += 1
    } else if piece.is_incomplete and (piece.most_grams is not some(most) or most > limit) {
      others += 1
    }
  }

  (grams, missing) = weigh(lifted(things, named))
  lines.push("  In all: {counted_noun(named.size, "piece")}, {total_text(grams, missing)}")
  if in_doubt > 0 {
    lines.push("  Gross weight in doubt, so perhaps heavy too: {counted_noun(in_doubt, "piece")}")
  }

  if others > 0 {
    lines.push("  Not fully weighed, so perhaps heavy too: {counted_noun(others, "piece")}")
  }
}

fn add_list(heading: Str, room: Int?, all: [Expected], splits: Bool, edit lines: List<Text>) {
  rows = all.filter(row => row.room == room)
  if rows.is_empty() { return }

  left = max(all.map(row => "{row.line_number}".size).max() else 0, 4)
  middle = max(all.map(row => row.counted.size).max() else 0, 7)
  lines.push(heading)
  lines.push("  {"line".pad_start(left)}  {"counted".pad_start(middle)}  what")
  for row in rows {
    number = "{row.line_number}".pad_start(left)
    lines.push("  {number}  {row.counted.pad_start(middle)}  {row.what}")
  }

  missing = rows.count(row => row.counted == "missing")
  lines.push("  Total: {total_text(rows.sum(row => row.grams), missing)}")

  carried = all.count(row => row.room != room and row.counted_in == room)
  if carried > 0 {
    things = counted_noun(carried, "thing")
    lines.push("  This includes {things} on other lists, weighed with a container on this one.")
  }

  left_out = rows.count(row => row.counted_in != room)
  if left_out > 0 {
    things = counted_noun(left_out, "thing")
    lines.push("  This leaves out {things} above, weighed with a container on another list.")
  }

  if splits { add_pieces(rows.filter_map(row => row.piece), edit lines) }
  lines.push("")
}

fn warnings_on(things: [Packed]) -> List<Text> {
  var lines = List<Text>()
  for thing in things {
    parts = recorded_parts(thing)
    if thing.details.gross is some(gross) and gross < parts {
      lines.push(
        "Check line {thing.line_number}: {thing.kind.name} {thing.details.name.shown} has a gross "
          + "weight of {kilograms(gross)}, but its recorded parts come to {kilograms(parts)}."
      )
    }

    lines.append(warnings_on(thing.contents))
  }

  lines
}

fn expect_agreement(steps: [Step], splits: Bool, limit: Figure? = none) {
  sample = Sample.new(steps)
  var rows = List<Expected>(), around = List<Outer>()
  walk(sample.things, splits, edit around, edit rows)

  var expected = List<Text>(), mentioned = List<Int>()
  for row in rows {
    spelling = row.spelling else continue
    if mentioned.has(spelling.room) { continue }
    mentioned.push(spelling.room)
    add_list("Room: {spelling.shown}", spelling.room, rows, splits, edit expected)
  }

  add_list("No room", none, rows, splits, edit expected)
  census = Kind.all.map(kind => counted_noun(rows.count(row => row.kind == kind), kind.name))
  expected.push("Whole load: {census.join(", ")}")
  (grams, missing) = weigh(sample.things)
  expected.push("Total: {total_text(grams, missing)}")
  if limit is some(most) { add_heavy(sample.things, rows, most, edit expected) }
  warnings = warnings_on(sample.things)
  if not warnings.is_empty() { expected.push("") }
  expected.append(warnings)

  var printed = List<Text>()
  report.write(
    read_inventory(sample.lines.join("\n")),
    if splits { :split } else { :whole },
    limit,
    line => printed.push(line),
  )
  expect printed == expected
  expect rows.sum(row => row.grams) == grams
}

test "the report agrees with the model" (steps: List<Step>) { expect_agreement(steps, false) }

test "the report agrees with the model, with --split" (steps: List<Step>) {
  expect_agreement(steps, true)
}

test "the report agrees with the model, with --heavy" (
  steps: List<Step>,
  splits: Bool,
  limit: Figure,
) {
  expect_agreement(steps, splits, limit)
}

// Each way to fill in a line from these figures, with one of two rooms or none.
fn choices(owns: [Figure?], grosses: [Figure?]) -> List<Details> {
  rooms: List<Spelling?> = [none, :attic, :hall]
  rooms.flat_map(
    room => owns.flat_map(own => grosses.map(gross => Details.plain(room, own, gross)))
  )
}

// Generated weights seldom tie, or fit inside each other at several depths. These do both.
test "every small nest of three containers and an item agrees with the model, with --split" {
  outer = Details.plain(:attic, each(none, some(1)), each(none, some(2), some(4)))
  for middle in choices([none, 1], [none, 2, 3]) {
    for inner in choices([none, 1], [none, 1]) {
      for item in choices([none, 0, 1], [none]) {
        expect_agreement(
          [:open_crate(outer), :open_crate(middle), :open_carton(inner), :add_item(item)],
          true,
        )
      }
    }
  }
}

// Here pieces are often just at the limit, or in a heavy piece with a light one between.
test "every small nest of two containers and an item agrees with the model, with --heavy" {
  outer = Details.plain(:attic, each(none, some(1)), each(none, some(1), some(4)))
  splits = each(false, true)
  for inner in choices([none, 1], [none, 1, 3]) {
    for item in choices([none, 1, 2], [none]) {
      for limit in 0..=2 {
        expect_agreement([:open_crate(outer), :open_carton(inner), :add_item(item)], splits, limit)
      }
    }
  }
}
