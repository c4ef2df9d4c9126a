// Finds the pieces that are too heavy for one person, and what they weigh together.
import ./inventory { Inventory }
import ./pieces
import ./spec/rules { Measure }
import ./surveying { Survey }
import ./weight { Grams, Total }

pub data HeavyPiece {
  // A position in the inventory's entries.
  entry: Size,
  // The position of the outermost heavy piece around it, whose weight includes its own.
  outermost_heavy: Size? = none,
}

pub data Heavy {
  // In the file's order.
  pieces: List<HeavyPiece> = [],
  together: Total = Total {},
  // How many of the other pieces would be heavy but for a gross weight that's too light.
  in_doubt: Int = 0,
  // How many of the rest are not fully weighed, and could weigh more than the limit.
  to_weigh: Int = 0,
}

pub fn find(survey: Survey, limit: Grams) -> Heavy {
  claim result.pieces.map(piece => piece.entry) == rules.heavy_pieces(survey.load, limit)
  claim every piece in result.pieces {
    piece.outermost_heavy == rules.outermost_heavy(survey.load, limit, piece.entry)
  }

  claim result.in_doubt == rules.pieces_in_doubt(survey.load, limit, survey.load.entries.size)
  claim result.to_weigh == rules.pieces_to_weigh(survey.load, limit, survey.load.entries.size)
  claim every measure: Measure {
    rules.of_total(result.together, measure)
      == rules.heavy_total(survey.load, limit, survey.load.entries.size, measure)
  }

  // No piece that's known to be over the limit is missed or named twice, and nothing else is named.
  claim every at in 0..survey.load.entries.size {
    result.pieces.count(piece => piece.entry == at)
      == if rules.is_heavy(survey.load, limit, at) { 1 } else { 0 }
  }

  raised = raised_weights(survey.load)
  spare = spare_weights(survey)

  // For each entry, `outermost` has the outermost heavy piece that is it or holds it.
  var found = Heavy {}, outermost = List<Size?>()
  for at, packed in survey.full_weights {
    invariant every inner, each in survey.load.entries {
      if each.container is some(outer) and outer < at {
        outermost[outer] == rules.outermost_heavy(survey.load, limit, inner)
      }
    }

    invariant found.pieces.map(piece => piece.entry)
      == range_list(0, at).filter(done => rules.is_heavy(survey.load, limit, done))
    invariant found.in_doubt == rules.pieces_in_doubt(survey.load, limit, at)
    invariant found.to_weigh == rules.pieces_to_weigh(survey.load, limit, at)
    invariant every measure: Measure {
      rules.of_total(found.together, measure) == rules.heavy_total(survey.load, limit, at, measure)
    }

    is_piece = pieces.is_piece(survey, at)
    is_heavy = is_piece and packed.grams > limit
    included_in = if survey.load.entries[at].container is some(outer) {
      outermost[outer]
    } else {
      none
    }

    outermost.push(if is_heavy { included_in else at } else { included_in })

    if is_heavy {
      found.pieces.push(HeavyPiece { entry: at, outermost_heavy: included_in })

      // A weight as packed has everything inside, so adding an inner piece would count it twice.
      if included_in is none { found.together = found.together.plus(packed) }
    } else if is_piece and raised[at] > limit {
      found.in_doubt += 1
    } else if is_piece and packed.missing != 0 {
      is_light = spare[at] is some(grams) and packed.grams + grams <= limit
      if not is_light { found.to_weigh += 1 }
    }
  }

  found
}

// Returns each entry's known grams as they'd be if no gross weight were less than its parts.
fn raised_weights(load: Inventory) -> List<i128> {
  claim result.size == load.entries.size
  claim every at, grams in result { grams == rules.raised_weight(load, at) }

  var weights = load.entries.map(entry => Total.of(entry.own).grams)

  // Contents come after their container, so going backward works from the inside out.
  for at, entry in reverse load.entries {
    invariant every each, grams in weights {
      grams
        == if each >= at {
          rules.raised_weight(load, each)
        } else {
          (load.entries[each].own else 0) + rules.raised_contents(load, each, at)
        }
    }

    if entry.gross is some(gross) and gross > weights[at] { weights[at] = gross }
    if entry.container is some(outer) { weights[outer] += weights[at] }
  }

  weights
}

// Returns how many grams each entry could weigh beyond its known weight, where that's limited. It's
// what's left of the nearest gross weight around it, unless that gets a warning.
fn spare_weights(survey: Survey) -> List<i128?> {
  claim result.size == survey.load.entries.size
  claim every at, grams in result { grams == rules.spare_weight(survey.load, at) }

  var spare = List<i128?>()
  for entry in survey.load.entries {
    spare.push(
      if entry.container is some(outer) and not survey.is_too_light(outer) {
        if survey.load.entries[outer].gross is some(gross) {
          gross - survey.recorded_parts[outer]
        } else {
          spare[outer]
        }
      } else {
        none
      }
    )
  }

  spare
}
