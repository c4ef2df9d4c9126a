// What several files of tests share.
import unicode
import ../inventory { Inventory }
import ../reader { Reader }
import ../report
import ../shares { Mode }
import ../weight { Grams }

pub fn read_inventory(text: [u8]) -> Inventory {
  var input = Reader.new()
  for line in text.split('\n') { input.read(line) }
  input.finish()
}

pub fn report_on(text: Str, mode: Mode = :whole, heavy_limit: Grams? = none) -> Text {
  var lines = List<Text>()
  report.write(read_inventory(text), mode, heavy_limit, line => lines.push(line))
  lines.join("\n")
}

// How the complaint about a forbidden character begins.
pub const forbidden = "the line holds a control character or a direction mark"

// Each character that Unicode says isn't shown, but for the direction marks, which no line may
// hold.
pub fn invisible_chars() -> List<Char> {
  bounds = unicode.property_ranges("Default_Ignorable_Code_Point") else panic("Unicode has it")
  var chars = List<Char>()
  for range in bounds.chunks(2) {
    for code in range[0]..=range[1] {
      chars.push(Char.of(u32(code)) else panic("these are all characters"))
    }
  }

  chars.filter(char => not char.is_unsafe_to_print())
}
