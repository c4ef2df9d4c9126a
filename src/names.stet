// Judges names by what a person can see of them. Pasted text often has invisible characters, such
// as a zero-width space or a soft hyphen. A name keeps them, since they can shape its letters and
// emoji.
import unicode

// Two names of rooms have the same key just when they name the same room.
pub fn key(name: Str) -> Text {
  var visible = ""
  for char in name.chars {
    if not unicode.is_default_ignorable(char) { visible.push_char(char) }
  }

  unicode.name_key(unicode.words(visible).join(" "))
}
