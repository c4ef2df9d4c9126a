// Builds an inventory from its lines, by their indentation, and collects the violations.
import ./inventory { Inventory }
import ./spec/nesting
import ./syntax { Kind, Line }

pub type Problem =
  | bad_syntax(syntax.Problem)
  | not_spaces
  | no_container
  | misaligned
  | cannot_hold(Kind, Kind, Int)  // The outer kind, the inner kind and the outer line's number.

pub data Violation { line_number: Int, problem: Problem }
pub data Invalid { violations: List<Violation> }

pub fn Violation.message(self) -> Text {
  claim result.starts_with("line {@line_number}: ")

  reason: Text = match @problem {
    :bad_syntax(problem) => problem.message()
    :not_spaces => "indent with plain spaces only"
    :no_container => "the line is indented, but isn't inside a container"
    :misaligned => "the indentation doesn't line up with any enclosing level"
    :cannot_hold(outer, inner, line_number) =>
      "{inner.with_article} can't be inside the {outer.name} on line {line_number}"
  }

  "line {@line_number}: {reason}"
}

table can_hold(outer: Kind, inner: Kind) -> Bool {
  :crate  | _                => true
  :carton | :carton or :item => true
  _       | _                => false
}

// A line that later lines may be inside. A bad line opens a level too, with no entry, so that its
// contents aren't blamed for its mistake.
type Level {
  indent: Size,
  // If the line isn't indented with plain spaces, there's no telling how deep it is. It then counts
  // as not indented, and any indented line may be inside it or line up with something above it.
  is_measured: Bool = true,
  entry: Size? = none,
}

pub type Reader {
  inventory: Inventory = Inventory.new(),
  violations: List<Violation> = [],
  // Outermost first.
  levels: List<Level> = [],
  line_number: Int = 0,
  // Every line that has been read.
  pub readonly lines: ProofOnly<List<Line>> = proof_only([]),
}
  claim @line_number == @lines.size
  claim @violations.map(violation => violation.line_number) == nesting.bad_lines(@lines)
  claim nesting.is_read_from(@inventory, @lines)
  claim are_open(@levels, @inventory, @lines)

// The innermost level that's indented less than this.
spec fn level_above(levels: [Level], indent: Int) -> Level? {
  last = try levels.last()
  if last.indent < indent { last } else { level_above(levels[..levels.size - 1], indent) }
}

// For any indentation, the levels give the same line as looking back through the file would.
spec fn are_open(levels: [Level], load: Inventory, lines: [Line]) -> Bool {
  every indent: Int { is_open_at(levels, load, lines, indent) }
}

spec fn is_open_at(levels: [Level], load: Inventory, lines: [Line], indent: Int) -> Bool {
  match (level_above(levels, indent), nesting.above(lines, indent)) {
    (none, none) => true
    (some(level), some(at)) => nesting.depth(lines[at]) == level.indent
      and level.is_measured == (lines[at] is not :not_spaces)
      and nesting.is_entry_at(load, level.entry, lines, at)
    else => false
  }
}

spec fn fits(levels: [Level], indent: Int) -> Bool {
  if indent == 0 { return true }
  if level_above(levels, indent) is none { return false }

  (levels.last() is some(previous) and previous.indent < indent)
    or (level_above(levels, indent + 1) is some(level)
      and (level.indent == indent or not level.is_measured))
}

pub fn Reader.new() -> Reader {
  claim result.lines.size == 0

  Reader {}
}

// Reads the next line, which has no line ending.
pub fn Reader.read(edit self, line: [u8]) {
  claim @lines == old @lines + [syntax.scan(line)]

  scanned = syntax.scan(line)
  before = @lines
  @lines = proof_only(@lines + [scanned])
  @line_number += 1
  add(edit @inventory, edit @levels, @line_number, scanned, before) catch problem {
    @violations.push(Violation { line_number: @line_number, problem })
  }
}

// Returns the inventory, or fails if any line broke the format.
pub fn Reader.finish(take self) -> Inventory {
  claim fails == (nesting.bad_lines((old self).lines).size > 0)
  claim if succeeds { nesting.is_read_from(result, (old self).lines) }
  claim if fails Invalid(invalid) {
    invalid.violations.map(violation => violation.line_number)
      == nesting.bad_lines((old self).lines)
  }

  // Nothing in the file is left behind, and nothing is listed twice.
  claim if succeeds {
    every at, line in (old self).lines {
      result.entries.count(entry => entry.line_number == at + 1)
        == if line is :skipped { 0 } else { 1 }
    }
  }

  proof nesting.nothing_is_lost(@lines)

  if not @violations.is_empty() { fail Invalid { violations: @violations } }
  @inventory
}

fn add(
  edit load: Inventory,
  edit levels: List<Level>,
  line_number: Int,
  take line: Line,
  before: ProofOnly<List<Line>>,
) {
  proved require line_number == before.size + 1
  proved require nesting.is_read_from(load, before) and are_open(levels, load, before)
  claim fails == nesting.is_bad(before, old line)
  claim nesting.is_read_from(load, before + [old line])
  claim are_open(levels, load, before + [old line])

  match take line {
    :skipped => {}
    :bad_comment(problem) => fail Problem.bad_syntax(problem)
    :not_spaces => {
      levels = [Level { indent: 0, is_measured: false }]
      fail Problem.not_spaces
    }
    :miswritten(indent, problem) => {
      open_level(edit levels, indent)
      fail Problem.bad_syntax(problem)
    }
    :written(indent, thing) => {
      open_level(edit levels, indent)
      container = if levels.size > 1 { levels[levels.size - 2].entry } else { none }
      if container is some(at) {
        outer = load.entries[at]
        if not can_hold(outer.kind, thing.kind) {
          fail Problem.cannot_hold(outer.kind, thing.kind, outer.line_number)
        }
      }

      levels[levels.size - 1].entry = load.add(line_number, thing, container)
    }
  }
}

// Closes the levels that a line with this indentation isn't inside, and opens one for it, even if
// it then fails.
fn open_level(edit levels: List<Level>, indent: Size) {
  claim levels.size > 0 and levels[levels.size - 1] == Level { indent }
  claim every less: Int {
    if less <= indent {
      level_above(levels[..levels.size - 1], less) == level_above(old levels, less)
    }
  }

  claim levels[..levels.size - 1].last() == level_above(old levels, indent)
  claim succeeds == fits(old levels, indent)

  is_deeper = levels.last() is some(before) and before.indent < indent
  close_levels(edit levels, indent + 1)
  lines_up = levels.last() is some(level) and (level.indent == indent or not level.is_measured)
  close_levels(edit levels, indent)

  levels.push(Level { indent })
  if indent == 0 { return }
  if levels.size == 1 { fail Problem.no_container }
  if not is_deeper and not lines_up { fail Problem.misaligned }
}

// Closes the levels that are indented this far or further.
fn close_levels(edit levels: List<Level>, indent: Int) {
  claim levels.last() == level_above(old levels, indent)
  claim every less: Int {
    if less <= indent { level_above(levels, less) == level_above(old levels, less) }
  }

  while levels.last() is some(level) and level.indent >= indent { _ = levels.pop() }
}
