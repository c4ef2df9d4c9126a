// FORMAT.md's rules on nesting, in the terms that claims use. Each looks back over the lines that
// came `before`. None of this runs, and it calls none of the code that it judges.
import ../inventory { Entry, Inventory }
import ../syntax { Line }

// How far a line is indented, or none if it plays no part in the nesting.
pub spec fn depth(line: Line) -> Int? {
  match line {
    :skipped | :bad_comment(_) => none
    :not_spaces => 0
    :written(indent, _) | :miswritten(indent, _) => indent
  }
}

// The position of the nearest line that's indented less than this. For a line's own indentation,
// that's its container.
pub spec fn above(before: [Line], indent: Int) -> Int? {
  claim if result is some(at) { 0 <= at < before.size }

  last = try before.last()
  if depth(last) is some(found) and found < indent { return before.size - 1 }
  above(before[..before.size - 1], indent)
}

// More than any line is indented.
const any_depth = Size.largest() + 1

// An indented line has a container. It's inside the line before it, or lines up with that line or
// with one of that line's containers.
pub spec fn is_placed(before: [Line], indent: Int) -> Bool {
  if indent == 0 { return true }
  if above(before, indent) is none { return false }

  (above(before, any_depth) is some(previous) and (depth(before[previous]) else 0) < indent)
    or (above(before, indent + 1) is some(at)
      and (depth(before[at]) == indent or before[at] is :not_spaces))
}

pub spec fn is_bad(before: [Line], line: Line) -> Bool {
  decreases before.size

  :written(indent, inner) = line else return line is not :skipped
  if not is_placed(before, indent) { return true }

  // An item holds nothing, and a carton holds no crate. A bad line may hold anything.
  above(before, indent) is some(at)
    and before[at] is :written(_, outer)
    and (outer.kind == :item or (outer.kind == :carton and inner.kind == :crate))
    and not is_bad(before[..at], before[at])
}

// The numbers of the lines that break the format, in order.
pub spec fn bad_lines(lines: [Line]) -> [Int] {
  last = lines.last() else return []
  before = lines[..lines.size - 1]
  if is_bad(before, last) { bad_lines(before) + [lines.size] } else { bad_lines(before) }
}

// The numbers of the lines that name a thing and break no rule, in order.
pub spec fn good_lines(lines: [Line]) -> [Int] {
  claim every number in result { 1 <= number <= lines.size }

  last = lines.last() else return []
  before = lines[..lines.size - 1]
  if is_good(before, last) { good_lines(before) + [lines.size] } else { good_lines(before) }
}

pub spec fn is_good(before: [Line], line: Line) -> Bool {
  line is :written(_, _) and not is_bad(before, line)
}

// Whether `found` is the position of the entry for the line at `at`, or none if that line is bad.
pub spec fn is_entry_at(load: Inventory, found: Size?, lines: [Line], at: Int) -> Bool {
  if not 0 <= at < lines.size { return false }
  position = found else return not is_good(lines[..at], lines[at])
  load.entries.get(position)?.line_number == at + 1 and is_good(lines[..at], lines[at])
}

// Whether an entry has what's written on its line, and is in the container that's above it.
pub spec fn is_from_its_line(load: Inventory, entry: Entry, lines: [Line]) -> Bool {
  at = entry.line_number - 1
  some(:written(indent, thing)) = lines.get(at) else return false
  inventory.is_entry_for(entry, thing, load.rooms)
    and if above(lines[..at], indent) is some(outer) {
      is_entry_at(load, entry.container, lines, outer)
    } else {
      entry.container is none
    }
}

// Each good line is exactly one entry, in the file's order, and there are no others.
pub spec fn is_read_from(load: Inventory, lines: [Line]) -> Bool {
  load.entries.map(entry => entry.line_number) == good_lines(lines)
    and every entry in load.entries { is_from_its_line(load, entry, lines) }
}

pub proof fn nothing_is_lost(lines: [Line]) {
  claim if bad_lines(lines).size == 0 {
    every at, line in lines {
      good_lines(lines).count(number => number == at + 1) == if line is :skipped { 0 } else { 1 }
    }
  }

  if lines.size > 0 { nothing_is_lost(lines[..lines.size - 1]) }
}
