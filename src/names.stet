// Judges names by what a person can see of them. Pasted text often has invisible characters, such
// as a zero-width space or a soft hyphen. A name keeps them, since they can shape its letters and
// emoji.
import unicode
import ./spec/grammar

// Two names of rooms have the same key just when they name the same room.
pub fn key(name: Str) -> Text {
  var visible = ""
  for char in name.chars {
    if unicode.is_default_ignorable(char) { continue }
    visible.push_char(if char is '‘' | '’' { '\'' } else { char })
  }

  unicode.name_key(unicode.words(visible).join(" "))
}

// Returns whether a character leaves no mark.
pub fn is_unseen(char: Char) -> Bool { char.is_space() or unicode.is_default_ignorable(char) }

pub fn is_blank(text: Str) -> Bool {
  claim result == not grammar.is_seen(text)

  for char in text.chars {
    invariant grammar.is_seen(_rest) == grammar.is_seen(text)

    if not is_unseen(char) { return false }
  }

  true
}
