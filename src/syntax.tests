import ./tests/helpers { forbidden, invisible_chars }

test "a line gives a kind, a name and fields in any order" {
  expect parse("item Lamp") == Thing { kind: :item, name: "Lamp" }
  expect parse("  item Lamp|weight=2kg|room=Study")
    == Thing { kind: :item, name: "Lamp", room: "Study", own: 2000 }
  expect parse("crate C1 | gross = 9 kg | empty = 1.5 kg")
    == Thing { kind: :crate, name: "C1", own: 1500, gross: 9000 }
}

test "a name keeps its punctuation, and its whitespace is tidied" {
  expect parse("carton\tBox  #3: Zoë's\u{a0}toys \t| room = Bedroom   #2 ")
    == Thing { kind: :carton, name: "Box #3: Zoë's toys", room: "Bedroom #2" }
}

test "blank lines and comments are skipped" {
  expect is_skipped(each("", " \t ", "# item Lamp", "\t # a | b"))
  expect not is_skipped("item #1")
}

test "no invisible character hides a blank line, a comment or an indentation" {
  for char in invisible_chars() {
    for start in ["{char}", " {char}", "{char} ", " {char}{char}\t"] {
      expect (start, scan(start), scan("{start}# a")) == (start, :skipped, :skipped)
      expect (start, scan("{start} item a")) == (start, :not_spaces)
    }
  }
}

test "no character but # makes a line with a thing on it be skipped" {
  for code in 0..=0x10ffff {
    char = Char.of(u32(code)) else continue
    expect (code, is_skipped("{char}item a # b")) == (code, char == '#')
  }
}

fn complaint(line: [u8]) -> Text {
  _ = parse(line) catch problem { return problem.message() }
  "accepted"
}

test "a bad kind or name is explained" {
  expect complaint("box Toys") == "expected item, carton or crate, but found 'box'"
  expect complaint("| room = Hall") == "expected item, carton or crate, but found ''"
  expect complaint("crate  | room = Hall") == "the crate has no name"
}

test "zero-width characters alone are no name, for a thing or for a room" {
  expect complaint("item \u{200b}") == "the item has no name"
  expect complaint("item Lamp | room = \u{200b}")
    == "'room' has no value; leave it out if it isn't known"
}

test "what's left of a deleted emoji is no name" {
  expect complaint("item Lamp | room = \u{fe0f}")
    == "'room' has no value; leave it out if it isn't known"
  expect complaint("item \u{fe0f}") == "the item has no name"
}

test "a forgotten | doesn't turn a field into a name" {
  expect complaint(each("item Lamp room = Hall", "item Lamp | room = Hall weight = 2 kg"))
    == "each field needs a | before it, and a name can't hold ="
}

test "a bad field is explained" {
  expect complaint("item Lamp |") == "expected 'field = value' after |, but found ''"
  expect complaint("item Lamp | Hall") == "expected 'field = value' after |, but found 'Hall'"
  expect complaint("item Lamp | to = Hall")
    == "expected room, weight, empty or gross, but found 'to'"
  expect complaint("item Lamp | room = ") == "'room' has no value; leave it out if it isn't known"
  expect complaint("item Lamp | room = Hall | room = Hall") == "'room' is given twice"
  expect complaint("item Lamp | gross = 2 kg") == "an item takes 'weight', not 'gross'"
  expect complaint("item Lamp | empty = 2 kg") == "an item takes 'weight', not 'empty'"
  expect complaint("crate C | weight = 2 kg") == "a crate takes 'gross' or 'empty', not 'weight'"
}

test "a bad weight is explained" {
  expect complaint("item Lamp | weight = 2 lb")
    == "expected a weight such as '2.5 kg', with up to three decimals, but found '2 lb'"
  expect complaint("crate C | gross = 99999999999999999 kg")
    == "the weight '99999999999999999 kg' is too large"
}

test "a complaint shows the invisible character that caused it" {
  expect complaint("\u{feff}item Lamp")
    == "expected item, carton or crate, but found '<U+FEFF>item'"
}

test "wherever an invisible character spoils a line, the complaint names it" {
  char = each('\u{ad}', '\u{200b}', '\u{fe0f}', '\u{e0100}')
  line = "crate C | gross = 2.5 kg | room = Hall | "
  for at in 0..=line.size {
    said = complaint("{line[..at]}{char}{line[at..]}")
    is_in_name = at is 6..=8 | 33..=39
    expect (at, said.contains("<U+{Int(char).hex(4).upper_ascii()}>")) == (at, not is_in_name)
    expect not said.contains("{char}")
  }
}

test "text that a terminal can't safely show is refused" {
  expect complaint(concat(["item ", [u8(0xff)]])) == "the line isn't UTF-8 text"

  // In a file whose lines end with CR alone, a first comment would hide all the rest.
  (line, found) = each(
    ("item \u{1b}[2J", "<U+001B> at column 6"),
    ("item a\u{202e}b", "<U+202E> at column 7"),
    ("# list\ritem Lamp", "<U+000D> at column 7"),
  )
  expect complaint(line) == "{forbidden}: {found}"
}

test "a control character or a direction mark is refused, and its neighbors aren't" {
  for code in 0..0x2100 {
    char = Char.of(u32(code)) else panic("these are all characters")
    is_refused = code is 0..=8 | 0x0a..=0x1f | 0x7f..=0x9f | 0x61c
      or code is 0x200e | 0x200f | 0x2028..=0x202e | 0x2066..=0x2069
    expect (code, scan("# a{char}b") is :bad_comment(:control_character(_, _)))
      == (code, is_refused)
    expect (code, scan("item a{char}b") is :miswritten(0, :control_character(_, _)))
      == (code, is_refused)
  }
}

test "a weight by itself is read as it is in a field" {
  start = each("", " ", "\u{a0}", "\u{200b}", "-")
  gap = each("", " ", " \t ", "\u{202f}", "\u{200b}", "\r", "\u{2028}")
  written = "{start}22.50{gap}{each("kg", "kg ", "KG", "")}"
  in_field = if scan("item a | weight = {written}") is :written(_, thing) {
    thing.own
  } else {
    none
  }

  expect read_weight(written) == in_field
}
