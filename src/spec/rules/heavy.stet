// Which pieces --heavy names, what they weigh in all, and which are "perhaps heavy too".
part of rules

pub spec fn is_heavy(load: Inventory, limit: Int, at: Int) -> Bool {
  is_piece(load, at) and full_weight(load, at, :known_grams) > limit
}

// The heavy pieces, in the file's order.
pub spec fn heavy_pieces(load: Inventory, limit: Int) -> [Int] {
  range_list(0, load.entries.size).filter(at => is_heavy(load, limit, at))
}

// Whether some container around an entry, at any depth, is a heavy piece.
pub spec fn is_in_heavy(load: Inventory, limit: Int, at: Int) -> Bool {
  decreases max(at, 0)

  outer = load.entries.get(at)?.container else return false
  is_heavy(load, limit, outer) or is_in_heavy(load, limit, outer)
}

// The outermost heavy piece around an entry, if there is one.
pub spec fn outermost_heavy(load: Inventory, limit: Int, at: Int) -> Int? {
  decreases max(at, 0)
  claim (result is not none) == is_in_heavy(load, limit, at)
  claim if result is some(found) {
    is_inside(load, at, found)
      and is_heavy(load, limit, found)
      and not is_in_heavy(load, limit, found)
  }

  outer = try load.entries.get(at)?.container
  if outermost_heavy(load, limit, outer) is some(further) { return further }
  if is_heavy(load, limit, outer) { outer } else { none }
}

// What the heavy pieces among the first `count` entries weigh together. One that's in another is
// part of that one's weight.
pub spec fn heavy_total(load: Inventory, limit: Int, count: Int, measure: Measure) -> Int {
  range_list(0, count).sum(at => if is_heavy(load, limit, at) and not is_in_heavy(load, limit, at) {
    full_weight(load, at, measure)
  } else {
    0
  })
}

// An entry's known weight if each gross weight in it, its own too, were raised to that container's
// parts where those come to more, from the inside out.
pub spec fn raised_weight(load: Inventory, at: Int) -> Int {
  decreases (max(load.entries.size - at, 0), 0)

  entry = load.entries.get(at) else return 0
  parts = (entry.own else 0) + raised_contents(load, at, at + 1)
  if entry.gross is some(gross) and gross >= parts { gross } else { parts }
}

// The raised weights of the entries that are directly in `outer`, from position `from` on.
pub spec fn raised_contents(load: Inventory, outer: Int, from: Int) -> Int {
  decreases (max(load.entries.size - from, 0), 1)

  if from >= load.entries.size { return 0 }
  first = if holder(load, from) == outer { raised_weight(load, from) } else { 0 }
  first + raised_contents(load, outer, from + 1)
}

pub spec fn is_in_doubt(load: Inventory, limit: Int, at: Int) -> Bool {
  is_piece(load, at) and not is_heavy(load, limit, at) and raised_weight(load, at) > limit
}

// How many of the first `count` entries are counted as "Gross weight in doubt".
pub spec fn pieces_in_doubt(load: Inventory, limit: Int, count: Int) -> Int {
  range_list(0, count).count(at => is_in_doubt(load, limit, at))
}

// What's left of the nearest gross weight around an entry, after that container's recorded parts.
// It's none if there's no such container, or it gets a warning.
pub spec fn spare_weight(load: Inventory, at: Int) -> Int? {
  outer = nearest_weighed(load, at)
  gross = try load.entries.get(outer)?.gross
  if is_too_light(load, outer) { return none }
  gross - recorded_parts(load, outer)
}

// Whether an entry is a piece that only its missing figures could make heavy.
pub spec fn needs_weighing(load: Inventory, limit: Int, at: Int) -> Bool {
  is_piece(load, at)
    and not is_heavy(load, limit, at)
    and not is_in_doubt(load, limit, at)
    and not is_fully_weighed(load, at)
    and not (spare_weight(load, at) is some(spare)
      and full_weight(load, at, :known_grams) + spare <= limit)
}

// How many of the first `count` entries are counted as "Not fully weighed".
pub spec fn pieces_to_weigh(load: Inventory, limit: Int, count: Int) -> Int {
  range_list(0, count).count(at => needs_weighing(load, limit, at))
}
