// Counts the pieces that the crew carries to a room, and finds the heaviest.
import ./surveying { Survey }
import ./unloading { Row }

pub data Pieces {
  count: Int,
  not_fully_weighed: Int,
  // A position in the inventory's entries, or none if no piece has a known weight above zero.
  heaviest: Size?,
}

// Returns the pieces among one list's rows.
pub fn find(survey: Survey, rows: [Row]) -> Pieces {
  found = rows.map(row => row.entry).filter(at => is_piece(survey, at))
  weights = survey.full_weights

  // In a tie, max_by gives the first.
  heaviest = found.max_by(at => weights[at].grams)
  Pieces {
    count: found.size,
    not_fully_weighed: found.count(at => weights[at].missing > 0),
    heaviest: if heaviest is some(at) and weights[at].grams > 0 { at } else { none },
  }
}

fn is_piece(survey: Survey, at: Size) -> Bool {
  outer = survey.load.entries[at].container else return true
  survey.destinations[outer] != survey.destinations[at]
}
