// Generates valid inventories, as trees, and writes them out in all the ways that FORMAT.md allows.
// It calls none of the program's code.

pub type Kind = item | carton | crate
pub type Figure = Int where 0 <= it <= 99_999
type Width = Int where 1 <= it <= 4

pub table Name | written: Str         | shown: Str {
  plain        | "x"                  | "x"
  numbered     | "Box #3"             | "Box #3"
  untidy       | "Zoë's \t\u{a0}item" | "Zoë's item"
}

// Spellings that have the same `room` name the same room.
pub table Spelling | written: Str        | shown: Str          | room: Int {
  attic            | "Attic"             | "Attic"             | 0
  hall             | "Big hall"          | "Big hall"          | 1
  loud_hall        | "BIG   HALL"        | "BIG HALL"          | 1
  pasted_hall      | "Big \u{200b} hall" | "Big \u{200b} hall" | 1
  cafe             | "Café"              | "Café"              | 2
  combining_cafe   | "cafe\u{301}"       | "cafe\u{301}"       | 2
  den              | "Tom's den"         | "Tom's den"         | 3
  curly_den        | "Tom’s den"         | "Tom’s den"         | 3
  backward_den     | "TOM‘S DEN"         | "TOM‘S DEN"         | 3
}

table Filler   | text: Str {
  empty        | ""
  blank        | " \t "
  comment      | "# crate A | gross = 1 kg"
  unseen       | "\u{200b}"
  joined_file  | "\u{feff}# Another list"
  deep_comment | "   \t      #"
}

pub data Details {
  name: Name,
  room: Spelling?,
  // An item's weight, or a container's empty weight.
  own: Figure?,
  // An item leaves this out.
  gross: Figure?,
  layout: Layout,
}

pub fn Details.plain(room: Spelling?, own: Figure?, gross: Figure?) -> Details {
  layout = Layout { before: none, contents_indent: 2, is_tight: false, is_reversed: false }
  Details { name: :plain, room, own, gross, layout }
}

// How a thing is written, which shouldn't change what it means.
data Layout { before: Filler?, contents_indent: Width, is_tight: Bool, is_reversed: Bool }

// Generated lists of steps nest more deeply than generated trees do.
pub type Step = add_item(Details) | open_carton(Details) | open_crate(Details) | close

pub data Packed { line_number: Int, kind: Kind, details: Details, contents: List<Packed> }

pub data Sample { things: List<Packed> = [], lines: List<Text> = [] }

pub fn Sample.new(steps: [Step]) -> Sample {
  var things = List<Packed>(), lines = List<Text>(), next = 0
  while next < steps.size { things.append(pack(steps, edit next, :crate, 0, edit lines)) }
  Sample { things, lines }
}

// Packs the contents of one container, and writes their lines.
fn pack(
  steps: [Step],
  edit next: Int,
  outer: Kind,
  indent: Int,
  edit lines: List<Text>,
) -> List<Packed> {
  var things = List<Packed>()
  while steps.get(next) is some(step) {
    next += 1
    (kind, details) = match step {
      :add_item(drawn) => (Kind.item, Details { ..drawn, gross: none })
      :open_crate(drawn) if outer == :crate => (Kind.crate, drawn)
      :open_crate(drawn) | :open_carton(drawn) => (Kind.carton, drawn)
      :close => break
    }

    if details.layout.before is some(filler) { lines.push(filler.text) }
    lines.push(" ".repeat(indent) + source(kind, details))
    line_number = lines.size
    var contents = List<Packed>()
    if kind != :item {
      contents = pack(steps, edit next, kind, indent + details.layout.contents_indent, edit lines)
    }

    things.push(Packed { line_number, kind, details, contents })
  }

  things
}

fn source(kind: Kind, details: Details) -> Text {
  var fields = List<Text>()
  if details.room is some(room) { fields.push("room = {room.written}") }
  if details.gross is some(grams) { fields.push("gross = {kilograms(grams)}") }
  if details.own is some(grams) {
    fields.push("{if kind == :item { "weight" } else { "empty" }} = {kilograms(grams)}")
  }

  if details.layout.is_reversed { fields.reverse() }
  fields.insert(0, "{kind.name} {details.name.written}")
  line = fields.join(" | ")
  if not details.layout.is_tight { return line }
  line.replace(" | ", "|").replace(" = ", "=").replace(" kg", "kg")
}

pub fn kilograms(grams: Int) -> Text { "{F64(grams) / 1000.0} kg" }
