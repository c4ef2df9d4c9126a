# The inventory format

An inventory is UTF-8 text, with one item, carton or crate on each line.

    # Lines that begin with # are comments.
    crate C1 | room = Kitchen | gross = 42.5 kg
      carton Pans | empty = 0.4 kg
        item Skillet | weight = 2.1 kg
        item Reading lamp | room = Study
    item Bicycle

## Lines
A line has a kind (`item`, `carton` or `crate`), a space and a name, and then any fields, each
written as `| field = value`. Kinds and fields are in lower case. Spaces around `|` and `=` are
optional.

Blank lines are skipped, and so are comments, which begin with `#` after any indentation. Anywhere
else, `#` is ordinary text, as in `carton Box #3`. Lines end with LF or CR LF. No line may hold a
control character other than a tab, a line or paragraph separator, or a mark that changes the
direction of text.

## Nesting
- Indent with spaces only, as many as you like. What's in no container isn't indented.
- A line that's indented further than the one before it is inside that one. Any other line has to
  line up with the line before it, or with one of that line's containers.
- A crate holds anything, a carton holds cartons and items, and an item holds nothing.

## Names
A name, of a thing or a room, is any text that isn't blank and has no `|` or `=`. A run of whitespace
counts as one space. Two things may have the same name.

Two rooms are the same if their names differ only in these ways:
- Case, by Unicode's default rules. So `Straße` is `STRASSE`.
- How an accent was typed, or any other choice between spellings that Unicode calls canonically
  equivalent.
- Invisible characters, such as a zero-width space.
- Which of the apostrophes `'`, `’` (U+2019) and `‘` (U+2018) was typed.

## Fields
Each is optional, and may be given once, in any order.

| Field    | Goes on           | Meaning |
|----------|-------------------|---------|
| `room`   | anything          | Where it goes. Without one, it takes the room of the nearest enclosing container that has one. |
| `weight` | an item           | What it weighs. |
| `empty`  | a carton or crate | What it weighs with nothing in it. |
| `gross`  | a carton or crate | What it weighs with everything in it. If this is given, neither `empty` nor the contents are added to it, and there's a warning if they come to more. |

A weight is digits, perhaps with a point and one to three more digits, and then `kg`: `12 kg`,
`0.25kg`. Leave out a weight that you don't know, since `0 kg` means that it weighs nothing.

## Violations
Each line that breaks a rule is reported by its number, with the first thing that's wrong with it.
Lines count from 1, including blank lines and comments.

If what's wrong is a character that no line may hold, the first of them is named, as in
`<U+200F> at column 12`. Columns count Unicode code points from 1, including the indentation, but not
a byte-order mark that begins the file.
