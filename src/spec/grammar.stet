// FORMAT.md's rules on one line, in the terms that claims use. They're about a line whose runs of
// whitespace have each been made one space. None of this runs.
import unicode
import ../syntax { Thing }
import ../weight { Grams }

// The kind and the name.
pub spec fn head(text: [u8]) -> [u8] { text.cut('|').0.trim() }

// What follows each |.
pub spec fn fields(text: [u8]) -> [[u8]] {
  if text.cut('|').1 is some(rest) { rest.parts('|') } else { [] }
}

pub spec fn key(field: [u8]) -> [u8] { field.trim().cut('=').0.trim() }

// What follows a field's =, which is nothing if it has none.
pub spec fn after_key(field: [u8]) -> [u8] { field.trim().cut('=').1 else [] }

pub spec fn value_of(given: [[u8]], wanted: [u8]) -> [u8]? {
  last = try given.last()
  if key(last) == wanted {
    after_key(last).trim()
  } else {
    value_of(given[..given.size - 1], wanted)
  }
}

spec fn is_figure(figure: Grams?, written: [u8]?) -> Bool {
  text = written else return figure is none
  figure is some(grams) and weight.grams_in(text) == grams
}

// Whether a thing has the room and the figures that these fields give, and no others.
pub spec fn has_fields(thing: Thing, given: [[u8]]) -> Bool {
  thing.room?.bytes == value_of(given, "room")
    and is_figure(thing.own, value_of(given, if thing.kind == :item { "weight" } else { "empty" }))
    and is_figure(thing.gross, value_of(given, "gross"))
}

pub spec fn says(text: [u8], thing: Thing) -> Bool {
  head(text) == thing.kind.name + " " + thing.name and has_fields(thing, fields(text))
}

// Whether a text has something that can be seen.
pub spec fn is_seen(text: [u8]) -> Bool {
  any char in utf8_chars(text) {
    not is_blank_char(char) and not unicode.is_default_ignorable_spec(char)
  }
}

spec fn is_name(text: [u8]) -> Bool { not text.has('=') and is_seen(text) }

// Whether a field is allowed on a kind of thing, whatever other fields it has.
pub spec fn is_field(kind: [u8], field: [u8]) -> Bool {
  is_weight = if kind == "item" {
    key(field) == "weight"
  } else {
    key(field) == "empty" or key(field) == "gross"
  }

  is_name(after_key(field))
    and (key(field) == "room"
      or (is_weight and weight.grams_in(after_key(field).trim()) is not none))
}

// Whether each field is allowed, and none is given twice.
pub spec fn are_fields(kind: [u8], given: [[u8]]) -> Bool {
  every at, field in given {
    is_field(kind, field) and value_of(given[..at], key(field)) is none
  }
}

pub spec fn is_head(text: [u8]) -> Bool {
  (kind, some(name)) = text.cut(' ') else return false
  (kind == "item" or kind == "carton" or kind == "crate") and is_name(name)
}

pub spec fn is_well_written(text: [u8]) -> Bool {
  is_head(head(text)) and are_fields(head(text).cut(' ').0, fields(text))
}
