// What one line of an inventory says. FORMAT.md defines the syntax.
import unicode
import ./names
import ./spec/grammar
import ./weight { Grams }

pub table Kind | with_article: Str {
  item         | "an item"
  carton       | "a carton"
  crate        | "a crate"
}

pub type Field = room | weight | empty | gross

pub data Thing {
  kind: Kind,
  name: Text,
  room: Text? = none,
  // An item's weight, or a container's empty weight.
  own: Grams? = none,
  gross: Grams? = none,
}

pub type Problem =
  | not_utf8
  | control_character(Char, column: Int)
  | unknown_kind(Text)
  | no_name(Kind)
  | no_separator
  | not_a_field(Text)
  | unknown_field(Text)
  | misplaced_field(Kind, Field)
  | repeated_field(Field)
  | no_value(Field)
  | bad_weight(Text, weight.Problem)

pub fn Problem.message(self) -> Text {
  match self {
    :not_utf8 => "the line isn't UTF-8 text"
    :control_character(char, column) =>
      "the line holds a control character or a direction mark: {code_of(char)} at column {column}"
    :unknown_kind(word) => "expected item, carton or crate, but found {quoted(word)}"
    :no_name(kind) => "the {kind.name} has no name"
    :no_separator => "each field needs a | before it, and a name can't hold ="
    :not_a_field(text) => "expected 'field = value' after |, but found {quoted(text)}"
    :unknown_field(word) => "expected room, weight, empty or gross, but found {quoted(word)}"
    :misplaced_field(:item, field) => "an item takes 'weight', not '{field.name}'"
    :misplaced_field(kind, field) =>
      "{kind.with_article} takes 'gross' or 'empty', not '{field.name}'"
    :repeated_field(field) => "'{field.name}' is given twice"
    :no_value(field) => "'{field.name}' has no value; leave it out if it isn't known"
    :bad_weight(text, :malformed) =>
      "expected a weight such as '2.5 kg', with up to three decimals, but found {quoted(text)}"
    :bad_weight(text, :too_large) => "the weight {quoted(text)} is too large"
  }
}

// Spells out any invisible character, which may be all that's wrong with the text.
fn quoted(text: Str) -> Text {
  var shown = ""
  for char in text.chars {
    if unicode.is_default_ignorable(char) {
      shown.add(code_of(char))
    } else {
      shown.push_char(char)
    }
  }

  "'{shown}'"
}

fn code_of(char: Char) -> Text { "<U+{Int(char).hex(4).upper_ascii()}>" }

table takes(kind: Kind, field: Field) -> Bool {
  _                 | :room            => true
  :item             | :weight          => true
  :carton or :crate | :empty or :gross => true
  _                 | _                => false
}

// All that can be said of a line without looking at the others.
pub type Line =
  | skipped               // A blank line or a comment.
  | bad_comment(Problem)  // Or a bad blank line.
  | not_spaces            // It's indented with something else.
  | written(indent: Size, Thing)
  | miswritten(indent: Size, Problem)

// Reads a line that has no line ending.
pub fn scan(line: [u8]) -> Line {
  claim if result is :written(indent, _) | :miswritten(indent, _) {
    indent <= line.size and line.get(indent) != ' ' and every byte in line[..indent] { byte == ' ' }
  }

  claim if result is :written(_, thing) {
    grammar.is_well_written(tidy(clean_text(line))) and grammar.says(tidy(clean_text(line)), thing)
  }

  claim if result is :miswritten(_, _) and clean_text(line) returns text {
    not grammar.is_well_written(tidy(text))
  }

  // A line that begins with a letter is never passed over.
  claim if line.get(line.skip(0, " ")) is some('a'..='z') {
    result is :written(_, _) | :miswritten(_, _)
  }

  if is_skipped(line) {
    _ = clean_text(line) catch problem { return :bad_comment(problem) }
    return :skipped
  }

  indent = line.skip(0, " ")
  if begins_with_gap(line[indent..]) { return :not_spaces }

  thing = parse(line) catch problem { return :miswritten(indent, problem) }
  :written(indent, thing)
}

// Returns whether a line is blank or a comment, even if it isn't clean text.
fn is_skipped(line: [u8]) -> Bool {
  // Most lines can be told without decoding them.
  if line.get(line.skip(0, " ")) is some('a'..='z') { return false }

  if line.utf8() is some(text) { is_skipped_text(text) } else { is_skipped_text(line.utf8_lossy()) }
}

fn is_skipped_text(raw: Str) -> Bool {
  text = unicode.trim_where(raw, names.is_unseen)
  text.is_empty() or text.starts_with("#")
}

// Returns whether there's whitespace before the first thing that can be seen.
fn begins_with_gap(text: [u8]) -> Bool {
  claim if text.get(0) is some('a'..='z') { not result }

  var at = 0
  while text.decode_char(at) is some((char, size)) and names.is_unseen(char) {
    if char.is_space() { return true }
    at += size
  }

  false
}

// Returns a line's text. Every line has to pass this, even one that's skipped.
fn clean_text(line: [u8]) -> Str {
  text = line.utf8() else fail Problem.not_utf8
  var column = 0
  for char in text.chars {
    column += 1
    if char != '\t' and char.is_unsafe_to_print() { fail Problem.control_character(char, column) }
  }

  text
}

// Reads a line that isn't skipped.
fn parse(line: [u8]) -> Thing { parse_tidy(tidy(clean_text(line))) }

// Makes each run of whitespace one space, and drops those at the ends.
fn tidy(text: Str) -> Text { unicode.words(text).join(" ") }

fn parse_tidy(text: Str) -> Thing {
  claim succeeds == grammar.is_well_written(text)
  claim if succeeds { grammar.says(text, result) }

  (head, fields) = text.cut('|')
  var thing = parse_head(head.trim())
  if fields is some(rest) {
    var seen = List<Field>()
    spec bare = thing
    spec all = rest.bytes.parts('|')
    for written in rest.split('|') {
      invariant seen.size <= all.size and _rest.remaining() == all[seen.size..]
      invariant thing.kind == bare.kind and thing.name == bare.name
      invariant grammar.are_fields(thing.kind.name, all[..seen.size])
      invariant grammar.has_fields(thing, all[..seen.size])
      invariant every each: Field {
        seen.has(each) == (grammar.value_of(all[..seen.size], each.name) is not none)
      }

      (field, value) = parse_field(written.trim())
      if not takes(thing.kind, field) { fail Problem.misplaced_field(thing.kind, field) }
      if seen.has(field) { fail Problem.repeated_field(field) }

      seen.push(field)
      match field {
        :room => thing.room = value
        :weight | :empty => thing.own = parse_weight(value)
        :gross => thing.gross = parse_weight(value)
      }
    }
  }

  thing
}

// Reads the kind and the name.
fn parse_head(head: Str) -> Thing {
  claim succeeds == grammar.is_head(head)
  claim if succeeds {
    head == result.kind.name + " " + result.name
      and head.cut(' ').0 == result.kind.name
      and result.room is none
      and result.own is none
      and result.gross is none
  }

  (word, rest) = head.cut(' ')
  kind = Kind.from_name(word) else fail Problem.unknown_kind(word)
  name = rest else fail Problem.no_name(kind)
  if names.is_blank(name) { fail Problem.no_name(kind) }

  // Otherwise a field whose | was forgotten would pass as part of the name.
  if name.has('=') { fail Problem.no_separator }

  Thing { kind, name }
}

fn parse_field(written: Str) -> (Field, Str) {
  (before, some(after)) = written.cut('=') else fail Problem.not_a_field(written)
  field = Field.from_name(before.trim()) else fail Problem.unknown_field(before.trim())
  if names.is_blank(after) { fail Problem.no_value(field) }
  if after.has('=') { fail Problem.no_separator }

  (field, after.trim())
}

fn parse_weight(value: Str) -> Grams {
  weight.parse(value) catch problem { fail Problem.bad_weight(value, problem) }
}

// Reads a weight by itself, which may be written in just the ways that a field's value may.
pub fn read_weight(text: Str) -> Grams? {
  weight.parse(tidy(clean_text(text))) catch _ { none }
}
