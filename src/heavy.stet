// Finds the pieces that are too heavy for one person and what they weigh together, and makes the
// two counts of pieces that are "perhaps heavy too".
import ./inventory { Inventory }
import ./pieces
import ./spec/rules { Measure }
import ./surveying { Survey }
import ./weight { Grams, Total }

pub data HeavyPiece {
  // A position in the inventory's entries.
  entry: Size,
  // The position of the outermost heavy piece around it, whose weight includes its own.
  outermost_heavy: Size? = none,
}

pub data Heavy {
  // In the file's order.
  pieces: List<HeavyPiece> = [],
  together: Total = Total {},
  // How many of the other pieces would be heavy but for a gross weight that's too light.
  in_doubt: Int = 0,
  // How many of the rest are not fully weighed, and could weigh more than the limit.
  to_weigh: Int = 0,
}

pub fn find(survey: Survey, limit: Grams) -> Heavy {
  claim result.pieces.map(piece => piece.entry) == rules.heavy_pieces(survey.load, limit)
  claim every piece in result.pieces {
    piece.outermost_heavy == rules.outermost_heavy(survey.load, limit, piece.entry)
  }

  claim result.in_doubt == rules.pieces_in_doubt(survey.load, limit, survey.load.entries.size)
  claim result.to_weigh == rules.pieces_to_weigh(survey.load, limit, survey.load.entries.size)
  claim every measure: Measure {
    rules.of_total(result.together, measure)
      == rules.heavy_total(survey.load, limit, survey.load.entries.size, measure)
  }

  // No piece that's known to be over the limit is missed or named twice, and nothing else is named.
  claim every at in 0..survey.load.entries.size {
    result.pieces.count(piece => piece.entry == at)
      == if rules.is_heavy(survey.load, limit, at) { 1 } else { 0 }
  }

  verdicts = judge_all(survey, limit)
  named = name_heavy(survey.load, limit, verdicts)
  Heavy {
    together: weigh_together(survey, limit, named),
    pieces: named,
    in_doubt: verdicts.count(verdict => verdict == :in_doubt),
    to_weigh: verdicts.count(verdict => verdict == :to_weigh),
  }
}

// Where an entry appears in the block of heavy pieces.
type Verdict = heavy | in_doubt | to_weigh | left_out

spec fn are_verdicts(load: Inventory, limit: Int, verdicts: [Verdict]) -> Bool {
  verdicts.size == load.entries.size and every at, verdict in verdicts {
    (verdict == :heavy) == rules.is_heavy(load, limit, at)
      and (verdict == :in_doubt) == rules.is_in_doubt(load, limit, at)
      and (verdict == :to_weigh) == rules.needs_weighing(load, limit, at)
  }
}

fn judge_all(survey: Survey, limit: Grams) -> List<Verdict> {
  claim are_verdicts(survey.load, limit, result)

  raised = raised_weights(survey.load)
  spare = spare_weights(survey)
  List.filled_by(survey.load.entries.size, at => if pieces.is_piece(survey, at) {
    judge_piece(limit, survey.full_weights[at], raised[at], spare[at])
  } else {
    :left_out
  })
}

// `raised` and `spare` are the piece's figures from raised_weights and spare_weights.
fn judge_piece(limit: Grams, packed: Total, raised: i128, spare: i128?) -> Verdict {
  if packed.grams > limit { return :heavy }
  if raised > limit { return :in_doubt }
  if packed.missing == 0 { return :left_out }

  cannot_be_heavy = spare is some(grams) and packed.grams + grams <= limit
  if cannot_be_heavy { :left_out } else { :to_weigh }
}

// The heavy pieces in the file's order, each with the outermost one around it.
spec fn are_heavy_pieces(load: Inventory, limit: Int, named: [HeavyPiece]) -> Bool {
  named.map(piece => piece.entry) == rules.heavy_pieces(load, limit) and every piece in named {
    piece.outermost_heavy == rules.outermost_heavy(load, limit, piece.entry)
  }
}

fn name_heavy(load: Inventory, limit: Grams, verdicts: [Verdict]) -> List<HeavyPiece> {
  proved require are_verdicts(load, limit, verdicts)
  claim are_heavy_pieces(load, limit, result)

  // For each entry, `outermost` has the outermost heavy piece that is it or holds it.
  var named = List<HeavyPiece>(), outermost = List<Size?>()
  for at, entry in load.entries {
    invariant every inner, each in load.entries {
      if each.container is some(outer) and outer < at {
        outermost[outer] == rules.outermost_heavy(load, limit, inner)
      }
    }

    outermost_heavy = if entry.container is some(outer) { outermost[outer] } else { none }
    if verdicts[at] == :heavy {
      named.push(HeavyPiece { entry: at, outermost_heavy })
      outermost.push(outermost_heavy else at)
    } else {
      outermost.push(outermost_heavy)
    }
  }

  named
}

fn weigh_together(survey: Survey, limit: Grams, named: [HeavyPiece]) -> Total {
  proved require are_heavy_pieces(survey.load, limit, named)
  claim every measure: Measure {
    rules.of_total(result, measure)
      == rules.heavy_total(survey.load, limit, survey.load.entries.size, measure)
  }

  var together = Total {}
  for done, piece in named {
    invariant every measure: Measure {
      rules.of_total(together, measure)
        == named[..done]
          .map(each => each.entry)
          .sum(at => if rules.is_in_heavy(survey.load, limit, at) {
            0
          } else {
            rules.full_weight(survey.load, at, measure)
          })
    }

    // A weight as packed has everything inside, so adding an inner piece would count it twice.
    if piece.outermost_heavy is none { together = together.plus(survey.full_weights[piece.entry]) }
  }

  together
}

// Returns each entry's known grams as they'd be if no gross weight were less than its parts.
fn raised_weights(load: Inventory) -> List<i128> {
  claim result.size == load.entries.size
  claim every at, grams in result { grams == rules.raised_weight(load, at) }

  var weights = load.entries.map(entry => Total.of(entry.own).grams)

  // Contents come after their container, so going backward works from the inside out.
  for at, entry in reverse load.entries {
    invariant every each, grams in weights {
      grams
        == if each >= at {
          rules.raised_weight(load, each)
        } else {
          (load.entries[each].own else 0) + rules.raised_contents(load, each, at)
        }
    }

    if entry.gross is some(gross) and gross > weights[at] { weights[at] = gross }
    if entry.container is some(outer) { weights[outer] += weights[at] }
  }

  weights
}

// Returns how many grams each entry could weigh beyond its known weight, where that's limited. It's
// what's left of the nearest gross weight around it, unless that gets a warning.
fn spare_weights(survey: Survey) -> List<i128?> {
  claim result.size == survey.load.entries.size
  claim every at, grams in result { grams == rules.spare_weight(survey.load, at) }

  var spare = List<i128?>()
  for entry in survey.load.entries {
    spare.push(
      if entry.container is some(outer) and not survey.is_too_light(outer) {
        if survey.load.entries[outer].gross is some(gross) {
          gross - survey.recorded_parts[outer]
        } else {
          spare[outer]
        }
      } else {
        none
      }
    )
  }

  spare
}
