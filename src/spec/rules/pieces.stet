// The pieces to carry, and the heaviest of them.
part of rules

pub spec fn is_piece(load: Inventory, at: Int) -> Bool {
  holder(load, at) == truck or destination(load, holder(load, at)) != destination(load, at)
}

// A list's pieces to carry, in the file's order.
pub spec fn pieces(load: Inventory, list: Int) -> [Int] {
  members(load, list).filter(at => is_piece(load, at))
}

// The first of these entries that has the most known weight, if that's above zero.
pub spec fn heaviest(load: Inventory, among: [Int]) -> Int? {
  among.first_where(
    at => full_weight(load, at, :known_grams) > 0 and every other in among {
      full_weight(load, other, :known_grams) <= full_weight(load, at, :known_grams)
    }
  )
}
