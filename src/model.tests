// Compares the printed report with a model that's written from SPEC.md. The model works on a tree,
// by recursion, and calls none of the program's code.
import ./helpers { read_inventory }
import ./report

type Room = attic | hall | study
type Figure = Int where 0 <= it <= 99_999

// In the model, any container is a carton.
type Packed = item(Room?, Figure?) | carton(Room?, Weights, List<Packed>)
data Weights { empty: Figure?, gross: Figure? }

// Generated lists of steps nest more deeply than generated trees do.
type Step = add_item(Room?, Figure?) | open(Room?, Weights) | close

fn pack(steps: [Step], edit next: Int) -> List<Packed> {
  var things = List<Packed>()
  while steps.get(next) is some(step) {
    next += 1
    match step {
      :add_item(room, figure) => things.push(:item(room, figure))
      :open(room, weights) => things.push(:carton(room, weights, pack(steps, edit next)))
      :close => break
    }
  }

  things
}

// Returns the known grams, and how many figures are missing.
fn weigh(things: [Packed]) -> (Int, Int) {
  var grams = 0, missing = 0
  for thing in things {
    (figure, inside) = match thing {
      :item(_, figure) => (figure, (0, 0))
      :carton(_, weights, _) if weights.gross is not none => (weights.gross, (0, 0))
      :carton(_, weights, contents) => (weights.empty, weigh(contents))
    }

    grams += (figure else 0) + inside.0
    missing += (if figure is none { 1 } else { 0 }) + inside.1
  }

  (grams, missing)
}

fn kilograms(grams: Int) -> Text { "{F64(grams) / 1000.0} kg" }

fn total_text(grams: Int, missing: Int) -> Text {
  if missing == 0 { return kilograms(grams) }
  noun = if missing == 1 { "weight" } else { "weights" }
  "at least {kilograms(grams)} (incomplete: {missing} {noun} missing)"
}

fn field(name: Str, figure: Figure?) -> Text {
  if figure is some(grams) { " | {name} = {kilograms(grams)}" } else { "" }
}

// A line of the inventory, and what the report should say of it.
data Expected { source: Text, heading: Text, counted: Text, grams: Int, note: Text }

fn walk(
  things: [Packed],
  depth: Int,
  inherited: Room?,
  weighed_on: Int?,
  edit lines: List<Expected>,
) {
  for thing in things {
    line_number = lines.size + 1
    (head, own_room, figure) = match thing {
      :item(room, figure) => ("item x{field("weight", figure)}", room, figure)
      :carton(room, weights, _) => (
        "carton x{field("empty", weights.empty)}{field("gross", weights.gross)}",
        room,
        weights.gross else weights.empty,
      )
    }

    room = own_room else inherited
    (full_grams, full_missing) = weigh([thing])
    is_added_up = thing is :carton(_, weights, _) and weights.gross is none
    lines.push(Expected {
      source: " ".repeat(depth)
        + head
        + (if own_room is some(own) { " | room = {own.name}" } else { "" }),
      heading: if room is some(found) { "Room: {found.name}" } else { "No room" },
      counted: match (weighed_on, figure) {
        (some(outer), _) => "in line {outer}"
        (none, some(grams)) => kilograms(grams)
        (none, none) => "missing"
      },
      grams: if weighed_on is none { figure else 0 } else { 0 },
      note: if is_added_up { "with contents {total_text(full_grams, full_missing)}" } else { "" },
    })

    if thing is :carton(_, weights, contents) {
      weighed_here: Int? = if weights.gross is none { none } else { line_number }
      walk(contents, depth + 1, room, weighed_on else weighed_here, edit lines)
    }
  }
}

test "the report agrees with the model" (steps: List<Step>) {
  var things = List<Packed>(), next = 0, lines = List<Expected>()
  while next < steps.size { things.append(pack(steps, edit next)) }
  walk(things, 0, none, none, edit lines)

  var printed = List<Text>()
  report.write(
    read_inventory(lines.map(line => line.source).join("\n")),
    line => printed.push(line),
  )

  var heading = "", listed = List<Int>(), listed_grams = 0
  for text in printed {
    if not text.starts_with(" ") { heading = text }

    (first_word, rest) = text.trim().cut(' ')
    if first_word.to_int() is some(line_number) {
      line = lines[line_number - 1]
      expect heading == line.heading
      expect (rest else "").trim().starts_with("{line.counted}  ") and text.contains(line.note)
      listed.push(line_number)
    } else if text.strip_prefix("  Total: ") is some(total) {
      rows = lines.filter(line => line.heading == heading)
      grams = rows.sum(line => line.grams)
      expect total == total_text(grams, rows.count(line => line.counted == "missing"))
      listed_grams += grams
    }
  }

  (grams, missing) = weigh(things)
  expect listed.sorted() == List.filled_by(lines.size, at => at + 1)
  expect listed_grams == grams
  expect printed.last() == "Total: {total_text(grams, missing)}"
}
