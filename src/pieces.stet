// Counts the pieces that the crew carries to a room, and finds the heaviest.
import ./inventory { Inventory }
import ./spec/rules
import ./surveying { Survey }
import ./unloading { Row }

pub data Pieces {
  count: Int,
  not_fully_weighed: Int,
  // A position in the inventory's entries, or none if no piece has a known weight above zero.
  heaviest: Size?,
}

pub spec fn is_summary_of(load: Inventory, pieces: [Int], summary: Pieces) -> Bool {
  summary.count == pieces.size
    and summary.not_fully_weighed == pieces.count(at => not rules.is_fully_weighed(load, at))
    and summary.heaviest == rules.heaviest(load, pieces)
}

// Returns the pieces among one list's rows.
pub fn find(survey: Survey, rows: [Row]) -> Pieces {
  proved require every row in rows { row.entry < survey.load.entries.size }
  claim is_summary_of(
    survey.load,
    rows.map(row => row.entry).filter(at => rules.is_piece(survey.load, at)),
    result,
  )

  entries = rows.map(row => row.entry)
  found = entries.filter(at => is_piece(survey, at))
  prove found == entries.filter(at => rules.is_piece(survey.load, at))
  summarize(survey, found)
}

fn summarize(survey: Survey, found: [Size]) -> Pieces {
  proved require every at in found { at < survey.load.entries.size }
  claim is_summary_of(survey.load, found, result)

  weights = survey.full_weights
  prove every at in found {
    weights[at].grams == rules.full_weight(survey.load, at, :known_grams)
      and weights[at].missing == rules.full_weight(survey.load, at, :missing_figures)
  }

  // In a tie, max_by gives the first.
  heaviest = found.max_by(at => weights[at].grams)
  Pieces {
    count: found.size,
    not_fully_weighed: found.count(at => weights[at].missing != 0),
    heaviest: if heaviest is some(at) and weights[at].grams > 0 { at } else { none },
  }
}

pub fn is_piece(survey: Survey, at: Size) -> Bool {
  require at < survey.load.entries.size
  claim result == rules.is_piece(survey.load, at)

  outer = survey.load.entries[at].container else return true
  survey.destinations[outer] != survey.destinations[at]
}
