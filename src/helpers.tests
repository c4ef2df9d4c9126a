import ./inventory { Inventory }
import ./reader { Reader }

pub fn read_inventory(text: [u8]) -> Inventory {
  var input = Reader.new()
  for line in text.split('\n') { input.read(line) }
  input.finish()
}
