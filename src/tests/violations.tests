// Checks that exactly the bad lines are reported. The model is written from FORMAT.md and NOTES.md,
// for ASCII text and stray bytes, and calls none of the program's code.
import ./helpers { read_inventory }
import ./samples { Kind, Sample, Step }

// Each good line's number and that of its container, or else the numbers of the bad lines.
type Outcome = accepted(List<(Int, Int?)>) | refused(List<Int>)

fn outcome(text: [u8]) -> Outcome {
  load = read_inventory(text) catch invalid {
    return :refused(invalid.violations.map(violation => violation.line_number))
  }

  :accepted(
    load.entries.map(
      entry => (entry.line_number, entry.container.map(at => load.entries[at].line_number))
    )
  )
}

fn is_number(text: [u8]) -> Bool { text.size > 0 and text.all(byte => byte is '0'..='9') }

fn is_weight(text: [u8]) -> Bool {
  number = text.strip_suffix("kg") else return false
  match number.trim().split('.').list() {
    [whole] => is_number(whole)
    [whole, places] => is_number(whole) and is_number(places) and places.size <= 3
    else => false
  }
}

// Returns the kind of thing that a line names, or none if the line is badly written.
fn kind_of(line: [u8]) -> Kind? {
  parts = line.split('|').list()
  head = parts[0].words().list()
  if head.size < 2 or parts[0].has('=') { return none }
  kind = try Kind.from_name(try head[0].utf8())

  var unused: List<Text> = if kind == :item {
    ["room", "weight"]
  } else {
    ["room", "empty", "gross"]
  }

  for part in parts[1..] {
    [field, value] = part.split('=').map(side => side.trim().utf8_lossy()) else return none
    unused.remove(try unused.find(field))
    if value.is_empty() or (field != "room" and not is_weight(value)) { return none }
  }

  kind
}

// A line that isn't blank or a comment. Only a good one has a kind.
data Line { number: Int, indent: Int, has_tab: Bool, kind: Kind?, around: List<Int> }

fn model(text: [u8]) -> Outcome {
  var lines = List<Line>(), bad = List<Int>()
  for index, written in text.split('\n').list() {
    number = index + 1
    is_clean = written.all(byte => byte is '\t' | ' '..='~')
    indent = written.find_where(byte => byte is not ' ' | '\t'..='\r') else written.size
    if indent == written.size or written[indent] == '#' {
      if not is_clean { bad.push(number) }
    } else if written[..indent].any(byte => byte != ' ') {
      bad.push(number)
      lines.push(Line { number, indent: 0, has_tab: true, kind: none, around: [] })
    } else {
      // The line before this one and its containers, outermost first.
      var chain = List<Int>()
      if lines.last() is some(before) { chain = before.around + [lines.size - 1] }
      around = chain.filter(at => lines[at].indent < indent)
      is_placed = indent == 0
        or chain.any(at => lines[at].indent == indent)
        or (around.last() is some(at) and (at == lines.size - 1 or lines[at].has_tab))

      var kind = if is_clean and is_placed { kind_of(written) } else { none }
      outer = if around.last() is some(at) { lines[at].kind } else { none }
      if indent > 0 and around.is_empty() { kind = none }
      if outer == :item or (outer == :carton and kind == :crate) { kind = none }
      if kind is none { bad.push(number) }
      lines.push(Line { number, indent, has_tab: false, kind, around })
    }
  }

  if not bad.is_empty() { return :refused(bad) }
  :accepted(lines.map(line => (line.number, line.around.last().map(at => lines[at].number))))
}

const indents: List<Text> = ["", " ", "  ", "   ", "\t"]
const bodies: List<Text> = ["item a", "carton B", "crate C", "box D", "#", "#\u{1}"]

test "every inventory of three lines is judged as the model judges it" {
  lines = indents.flat_map(indent => bodies.map(body => indent + body))
  for first in lines {
    for second in lines {
      for third in lines {
        text = "{first}\n{second}\n{third}"
        expect (text, outcome(text)) == (text, model(text))
      }
    }
  }
}

type Indent = Int where 0 <= it < 5
type Body = Int where 0 <= it < 6

test "a longer inventory is judged as the model judges it" (lines: List<(Indent, Body)>) {
  text = lines.map(((indent, body)) => indents[indent] + bodies[body]).join("\n")
  expect outcome(text) == model(text)
}

test "an inventory with any one byte changed or lost is judged as the model judges it" {
  input = "crate A | gross = 9.5 kg\n  carton B | room = Hall\n    item c\n  # x\n  item d".bytes
  for at in 0..input.size {
    for change in 0..=256 {
      var damaged = copy input
      if u8.of(change) is some(byte) { damaged[at] = byte } else { _ = damaged.remove(at) }
      expect (at, change, outcome(damaged)) == (at, change, model(damaged))
    }
  }
}

type Mistake = tab | stray_byte | control_character | bad_field

// This needs no model, so it would catch a mistake that the model and the reader share.
test "mistakes in a valid inventory are reported on just their own lines" (
  steps: List<Step>,
  mistakes: List<(u8, Mistake)>,
) {
  sample = Sample.new(steps)
  if sample.lines.is_empty() { return }

  var lines = sample.lines.map(line => copy line.bytes), spoiled = Set<Int>()
  for (position, mistake) in mistakes {
    at = Int(position) % lines.size
    is_thing = sample.lines[at].trim().get(0) is some('i' | 'c')
    match mistake {
      :tab if is_thing => lines[at].insert(0, '\t')
      :bad_field if is_thing => lines[at].extend("| to = Hall")
      :stray_byte => lines[at].extend([u8('#'), 0xe9])
      else => lines[at].push(0x0c)
    }

    _ = spoiled.add(at + 1)
  }

  if spoiled.is_empty() { return }
  expect outcome(lines.join("\n")) == :refused(spoiled.keys().sorted())
}
