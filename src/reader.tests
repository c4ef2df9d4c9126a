import unicode
import ./tests/helpers { forbidden, invisible_chars, read_inventory }

// Lists each thing as "name", or as "name<container".
fn nesting(text: Str) -> Text {
  entries = read_inventory(text).entries
  entries
    .map(entry => if entry.container is some(at) {
      "{entry.name}<{entries[at].name}"
    } else {
      entry.name
    })
    .join(" ")
}

fn complaints(text: [u8]) -> List<Text> {
  _ = read_inventory(text) catch invalid {
    return invalid.violations.map(violation => violation.message())
  }

  []
}

test "indentation of any width nests things" {
  text = """
    crate A
        carton B
         carton C
            item d
    # A comment closes nothing.

        crate E
          item f
    item g
    """
  expect nesting(text) == "A B<A C<B d<C E<A f<E g"
}

test "rooms that differ in case, spacing or how an accent was typed are one room" {
  text = "item a | room = Zoé's Room\nitem b | room = Hall\nitem c | room = zoe\u{301}'s   ROOM"
  found = read_inventory(text)
  expect found.rooms == ["Zoé's Room", "Hall"]
  expect found.entries.map(entry => entry.room) == [0, 1, 0]
}

fn rooms(names: [Text]) -> List<Text> {
  read_inventory(names.map(name => "item a | room = {name}").join("\n")).rooms
}

test "no invisible character makes another room, wherever it's put" {
  name = "Zoe\u{301}'s den"
  for char in invisible_chars() {
    var spellings: List<Text> = [name, "{char} {name} {char}", "Zoé's {char} den"]
    for (at, _) in unicode.char_indices(name) { spellings.push("{name[..at]}{char}{name[at..]}") }
    expect rooms(spellings) == [name]
  }
}

test "rooms whose names look different stay apart" {
  names: List<Text> = [
    "Den 2", "Den2", "Den-2", "Den 22", "Den ²", "Dén 2", "Den 2 🛏", "书房", "厨房",
  ]
  expect rooms(names) == names
}

test "bad indentation is reported" {
  expect complaints("  item a") == ["line 1: the line is indented, but isn't inside a container"]
  expect complaints("crate A\n    item b\n  item c")
    == ["line 3: the indentation doesn't line up with any enclosing level"]
  expect complaints("crate A\n{each("\t", "  \t", "\u{a0}")}item b")
    == ["line 2: indent with plain spaces only"]
}

test "a line that isn't indented is never out of line" {
  expect complaints("  item a\nitem b")
    == ["line 1: the line is indented, but isn't inside a container"]
}

test "an item holds nothing, and a carton holds no crate" {
  expect complaints("item a\n item b") == ["line 2: an item can't be inside the item on line 1"]
  expect complaints("item a\n carton B") == ["line 2: a carton can't be inside the item on line 1"]
  expect complaints("carton A\n crate B")
    == ["line 2: a crate can't be inside the carton on line 1"]
}

test "every bad line is reported, counting comments and blank lines" {
  expect complaints("# list\n\nitem\nitem a\n\ncarton")
    == ["line 3: the item has no name", "line 6: the carton has no name"]
}

test "the contents of a bad line aren't blamed for it" {
  expect complaints("item a\nbox B\n  item c\n  item d")
    == ["line 2: expected item, carton or crate, but found 'box'"]
}

test "the lines below one that's indented with a tab aren't blamed for it" {
  expect complaints("\tcrate A\n  item b\n  item c") == ["line 1: indent with plain spaces only"]
  expect complaints("crate A\n  item b\n\tcarton C\n    item d\n  item e")
    == ["line 3: indent with plain spaces only"]
}

test "a mistake that doesn't depend on a tab's width is still reported" {
  expect complaints("crate A\n\titem b\n  item c\n      item d\n    item e") == [
    "line 2: indent with plain spaces only",
    "line 4: an item can't be inside the item on line 3",
    "line 5: the indentation doesn't line up with any enclosing level",
  ]
}

test "a blank line or a comment with a control character is reported" {
  (line, found) = each(
    ("\u{c}", "<U+000C> at column 1"),
    ("# list\u{b}", "<U+000B> at column 7"),
    ("  # list\u{1}", "<U+0001> at column 9"),
    ("# list\ritem Lamp", "<U+000D> at column 7"),
  )
  expect complaints(line) == ["line 1: {forbidden}: {found}"]
}

// These take from one to four bytes, and from no cells of a screen to several.
const allowed = ['a', ' ', '\t', '|', 'é', '\u{301}', '书', '\u{200b}', '\u{feff}', '🛏']

table Forbidden   | char: Char   | code: Str {
  null            | '\u{0}'      | "0000"
  carriage_return | '\r'         | "000D"
  delete          | '\u{7f}'     | "007F"
  next_line       | '\u{85}'     | "0085"
  arabic_mark     | '\u{61c}'    | "061C"
  right_to_left   | '\u{200f}'   | "200F"
  line_separator  | '\u{2028}'   | "2028"
  private_use     | '\u{10fe80}' | "10FE80"
}

test "the first forbidden character is named with its column, whatever else is on the line" (
  before: List<u8>,
  first: Forbidden,
  others: List<Forbidden>,
) {
  start = each("item", "   item a", "box", "#", " \t# ")
  var line: Text = start
  for choice in before { line.push_char(allowed[Int(choice) % allowed.size]) }
  line.push_char(first.char)
  for other in others { line.add("{other.char}z") }

  expect complaints("crate A\n{line}")
    == ["line 2: {forbidden}: <U+{first.code}> at column {start.size + before.size + 1}"]
}

test "a bad comment closes nothing, and holds nothing" {
  comment = concat(["# caf", [u8(0xe9)], "\n"])
  expect complaints(concat(["crate A\n  carton B\n", comment, "    item c\n  item d"]))
    == ["line 3: the line isn't UTF-8 text"]
  expect complaints(concat(["item a\n", comment, "  item b"]))
    == ["line 2: the line isn't UTF-8 text", "line 3: an item can't be inside the item on line 1"]
}

test "a line that looks blank, or like a comment, is skipped" {
  line = each("\u{200b}", "\u{feff}# Pasted from another file")
  expect complaints("crate A\n  carton B\n{line}\n    item c\n  item d") == []
}

test "a zero-width space in an indentation gets no other line blamed" {
  expect complaints("crate A\n  carton B\n\u{200b}    item c\n    item d\n  item e")
    == ["line 3: indent with plain spaces only"]
}
