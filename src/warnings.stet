// Finds the gross weights that are too light to be right, as when 395 kg is mistyped as 39.5 kg.
import ./inventory { Inventory }
import ./weight { Grams, Total }

// A container whose gross weight is less than its recorded parts.
pub data Warning {
  // A position in the inventory's entries.
  entry: Size,
  gross: Grams,
  parts: i128,
}

// Returns the warnings in the file's order, given what each entry weighs with all that's in it.
pub fn find(load: Inventory, full_weights: [Total]) -> List<Warning> {
  var found = List<Warning>()
  for at, parts in recorded_parts(load, full_weights) {
    if load.entries[at].gross is some(gross) and gross < parts {
      found.push(Warning { entry: at, gross, parts })
    }
  }

  found
}

// Returns each entry's own weight plus what's directly in it, in grams. A missing figure adds
// nothing.
fn recorded_parts(load: Inventory, full_weights: [Total]) -> List<i128> {
  var parts = load.entries.map(entry => Total.of(entry.own).grams)
  for at, entry in reverse load.entries {
    if entry.container is some(outer) { parts[outer] += full_weights[at].grams }
  }

  parts
}
