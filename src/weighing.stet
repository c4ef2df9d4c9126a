// Works out what each entry adds to its list's total.
import ./inventory { Inventory }
import ./rules
import ./weight { Grams, Total }

// How an entry's weight enters the totals.
pub type Share =
  | counted(Grams)  // Its gross weight if it has one, or else its own.
  | missing
  | included_in(Size)  // The outermost container around it that has a gross weight.

pub fn Share.total(self) -> Total {
  match self {
    :counted(grams) => Total { grams }
    :missing => Total { missing: 1 }
    :included_in(_) => Total {}
  }
}

pub spec fn is_share_of(load: Inventory, at: Int, share: Share) -> Bool {
  entry = load.entries.get(at) else return false
  match share {
    :counted(grams) => not rules.is_in_gross(load, at) and (entry.gross else entry.own) == grams
    :missing => not rules.is_in_gross(load, at) and entry.gross is none and entry.own is none
    :included_in(weighed) => rules.is_in_gross(load, at)
      and weighed == rules.counted_as(load, at)
      and rules.is_weighed_with(load, at, weighed)
  }
}

// Divides the load's weight among its entries.
pub fn shares(load: Inventory) -> List<Share> {
  claim result.size == load.entries.size
  claim every at, share in result { is_share_of(load, at, share) }

  // Whoever follows "in line N" finds a weight that's counted there.
  claim every share in result {
    if share is :included_in(weighed) { result.get(weighed) is some(:counted(_)) }
  }

  var found = List<Share>()
  for entry in load.entries {
    var share: Share = if (entry.gross else entry.own) is some(grams) {
      :counted(grams)
    } else {
      :missing
    }

    if entry.container is some(outer) {
      if found[outer] is :included_in(weighed) {
        share = :included_in(weighed)
      } else if load.entries[outer].gross is not none {
        share = :included_in(outer)
      }
    }

    found.push(share)
  }

  found
}
