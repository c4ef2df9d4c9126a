// Checks which names are one room, against FORMAT.md. The claims can't, since they share `key` with
// the code.
import unicode
import ./tests/helpers { invisible_chars, read_inventory }

// Expects two names to share a list exactly when they have the same plain spelling. Each pair has a
// name as it's written, and then that spelling.
fn expect_rooms(spellings: [(Text, Text)]) {
  load = read_inventory(spellings.map(((written, _)) => "item a | room = {written}").join("\n"))
  var room_by_plain = Map<Text, Int>()
  for at, (written, plain) in spellings {
    expected = room_by_plain.get_or_insert(plain, room_by_plain.size)
    found = load.entries[at].room else panic("each line names a room")
    expect "{written} is room {found}" == "{written} is room {expected}"
  }
}

// The pieces that names are made of. Some look like an apostrophe, and aren't one.
table Piece        | written: Str | plain: Str {
  letter           | "e"          | "e"
  capital          | "E"          | "e"
  accented         | "é"          | "é"
  combining        | "E\u{301}"   | "é"
  letter_s         | "s"          | "s"
  sharp_s          | "ß"          | "ss"
  digit            | "1"          | "1"
  full_stop        | "."          | "."
  space            | " "          | " "
  no_break_space   | "\u{a0}"     | " "
  zero_width_space | "\u{200b}"   | ""
  apostrophe       | "'"          | "'"
  right_quote      | "\u{2019}"   | "'"
  left_quote       | "\u{2018}"   | "'"
  reversed_quote   | "\u{201b}"   | "\u{201b}"
  modifier_letter  | "\u{2bc}"    | "\u{2bc}"
  backtick         | "`"          | "`"
}

// Spells each name both ways, and leaves out the blank ones, which are refused.
fn spell(names: [List<Piece>]) -> List<(Text, Text)> {
  names
    .map(
      name => (
        name.map(piece => piece.written).join(""),
        name.map(piece => piece.plain).join("").words().list().join(" "),
      )
    )
    .filter(((_, plain)) => not plain.is_empty())
}

test "short names are one room exactly when they differ only as FORMAT.md allows" {
  var names = List<List<Piece>>()
  for first in Piece.all {
    for second in Piece.all {
      for third in Piece.all { names.push([first, second, third]) }
    }
  }

  expect_rooms(spell(names))
}

type Pieces = List<Piece> where it.size <= 20

test "changing a piece of a name makes another room just when FORMAT.md says" (name: Pieces) {
  var names = List<List<Piece>>()
  for at in 0..name.size {
    for piece in Piece.all {
      var changed: List<Piece> = copy name
      changed[at] = piece
      names.push(changed)
    }
  }

  expect_rooms(spell(names))
}

// Each character that a room's name may hold, but for whitespace and the invisible ones.
fn visible_chars() -> List<Char> {
  invisible = Set.of(invisible_chars())
  var chars = List<Char>()
  for code in 0..=0x10ffff {
    char = Char.of(u32(code)) else continue
    is_refused = char.is_unsafe_to_print() or char is '|' | '='
    if not is_refused and not char.is_space() and not invisible.has(char) { chars.push(char) }
  }

  chars
}

test "a name with one more visible character is another room, wherever that's put" {
  (before, after) = each(("", "Den"), ("Girl", "s"), ("1", "1"), ("Den", ""))
  without = key(before + after)
  expect visible_chars().filter(char => key("{before}{char}{after}") == without) == []
}

// Unicode's canonical caseless match (its rule D145), with the three apostrophes as one.
fn plain_spelling(name: Str) -> Text {
  straight = name.replace("\u{2018}", "'").replace("\u{2019}", "'")
  unicode.nfd(unicode.fold_full(unicode.nfd(straight)))
}

test "no visible character is taken for another, a space or nothing, unless FORMAT.md says so" {
  var names: List<Text> = ["xy", "x y"]
  for char in visible_chars() { names.push("x{char}y") }
  expect_rooms(names.map(name => (name, plain_spelling(name))))
}
