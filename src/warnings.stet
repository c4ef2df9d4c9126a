// Finds the gross weights that are too light to be right, as when 395 kg is mistyped as 39.5 kg.
import ./inventory { Inventory }
import ./spec/rules
import ./surveying { Survey }
import ./weight { Grams }

// A container whose gross weight is less than its recorded parts.
pub data Warning {
  // A position in the inventory's entries.
  entry: Size,
  gross: Grams,
  parts: i128,
}

pub spec fn is_accurate(load: Inventory, warning: Warning) -> Bool {
  load.entries.get(warning.entry)?.gross == warning.gross
    and warning.parts == rules.recorded_parts(load, warning.entry)
}

// There's a warning for each container that's too light, and for no other.
pub spec fn are_warnings_for(load: Inventory, found: [Warning]) -> Bool {
  found.map(warning => warning.entry) == rules.warned(load)
    and every warning in found { is_accurate(load, warning) }
}

// Returns the warnings in the file's order.
pub fn find(survey: Survey) -> List<Warning> {
  claim are_warnings_for(survey.load, result)

  var found = List<Warning>()
  for at, parts in survey.recorded_parts {
    if survey.load.entries[at].gross is some(gross) and survey.is_too_light(at) {
      found.push(Warning { entry: at, gross, parts })
    }
  }

  found
}
