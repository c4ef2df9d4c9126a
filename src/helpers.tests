import ./inventory { Inventory }
import ./reader { Reader }

pub fn read_inventory(text: Str) -> Inventory {
  var input = Reader.new()
  for line in text.lines() { input.read(line) }
  input.finish()
}
