// Finds the gross weights that are too light to be right, as when 395 kg is mistyped as 39.5 kg.
import ./inventory { Inventory }
import ./rules
import ./weight { Grams, Total }

// A container whose gross weight is less than its recorded parts.
pub data Warning {
  // A position in the inventory's entries.
  entry: Size,
  gross: Grams,
  parts: i128,
}

pub spec fn is_accurate(load: Inventory, warning: Warning) -> Bool {
  load.entries.get(warning.entry)?.gross == warning.gross
    and warning.parts == rules.recorded_parts(load, warning.entry)
}

// There's a warning for each container that's too light, and for no other.
pub spec fn are_warnings_for(load: Inventory, found: [Warning]) -> Bool {
  found.map(warning => warning.entry) == rules.warned(load)
    and every warning in found { is_accurate(load, warning) }
}

spec fn are_full_weights(load: Inventory, weights: [Total]) -> Bool {
  weights.size == load.entries.size
    and every at, total in weights { total.grams == rules.full_weight(load, at, :known_grams) }
}

// Returns the warnings in the file's order, given what each entry weighs with all that's in it.
pub fn find(load: Inventory, full_weights: [Total]) -> List<Warning> {
  proved require are_full_weights(load, full_weights)
  claim are_warnings_for(load, result)

  var found = List<Warning>()
  for at, parts in recorded_parts(load, full_weights) {
    invariant every warning in found { is_accurate(load, warning) }

    if load.entries[at].gross is some(gross) and gross < parts {
      found.push(Warning { entry: at, gross, parts })
    }
  }

  found
}

// Returns each entry's own weight plus what's directly in it, in grams. A missing figure adds
// nothing.
fn recorded_parts(load: Inventory, full_weights: [Total]) -> List<i128> {
  proved require are_full_weights(load, full_weights)
  claim result.size == load.entries.size
  claim every at, parts in result { parts == rules.recorded_parts(load, at) }

  var parts = load.entries.map(entry => Total.of(entry.own).grams)
  for at, entry in reverse load.entries {
    invariant every each, grams in parts {
      grams
        == (load.entries[each].own else 0)
          + rules.contents_weight(load, each, max(at, each + 1), :known_grams)
    }

    if entry.container is some(outer) { parts[outer] += full_weights[at].grams }
  }

  parts
}
