// Finds the pieces that are too heavy for one person, and what they weigh together.
import ./pieces
import ./rules { Measure }
import ./surveying { Survey }
import ./syntax
import ./weight { Grams, Total }

// The most that one person carries, as the command line gives it.
pub data Limit { grams: Grams }

pub Limit is Shown {
  fn text(self) -> Text { weight.text(@grams) }
}

pub Limit is FromText {
  misfit = "has to be a weight such as 25kg or \"22.5 kg\", with up to three decimals"

  fn read(text: Str) -> Limit? { Limit { grams: try syntax.read_weight(text) } }
}

pub data Heavy {
  // Positions in the inventory's entries, in the file's order.
  pieces: List<Size> = [],
  together: Total = Total {},
  // How many of the other pieces are not fully weighed.
  perhaps: Int = 0,
}

pub fn find(survey: Survey, limit: Grams) -> Heavy {
  claim result.pieces == rules.heavy_pieces(survey.load, limit)
  claim result.perhaps == rules.pieces_to_weigh(survey.load, limit, survey.load.entries.size)
  claim every measure: Measure {
    rules.of_total(result.together, measure)
      == rules.heavy_total(survey.load, limit, survey.load.entries.size, measure)
  }

  // No piece that's known to be over the limit is missed or named twice, and nothing else is named.
  claim every at in 0..survey.load.entries.size {
    result.pieces.count(named => named == at)
      == if rules.is_heavy(survey.load, limit, at) { 1 } else { 0 }
  }

  // For each entry, `is_counted` has whether `together` includes its weight.
  var found = Heavy {}, is_counted = List<Bool>()
  for at, packed in survey.full_weights {
    invariant every done, counted in is_counted {
      counted
        == (rules.is_heavy(survey.load, limit, done) or rules.is_in_heavy(survey.load, limit, done))
    }

    invariant found.pieces
      == range_list(0, at).filter(done => rules.is_heavy(survey.load, limit, done))
    invariant found.perhaps == rules.pieces_to_weigh(survey.load, limit, at)
    invariant every measure: Measure {
      rules.of_total(found.together, measure) == rules.heavy_total(survey.load, limit, at, measure)
    }

    is_piece = pieces.is_piece(survey, at)
    is_heavy = is_piece and packed.grams > limit
    is_in_heavy = survey.load.entries[at].container is some(outer) and is_counted[outer]
    is_counted.push(is_heavy or is_in_heavy)

    if is_heavy {
      found.pieces.push(at)

      // A weight as packed has everything inside, so adding an inner piece would count it twice.
      if not is_in_heavy { found.together = found.together.plus(packed) }
    } else if is_piece and packed.missing != 0 {
      found.perhaps += 1
    }
  }

  found
}
