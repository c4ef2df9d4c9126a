// Proves that the block's "perhaps heavy too" counts mislead nobody about how many people to send.
import ../inventory { Inventory }
import ../spec/rules {
  contents_weight, full_weight, has_no_warnings, holder, is_heavy, is_in_doubt, is_inside, is_piece,
  raised_contents, raised_weight,
}

// Whatever the gross weights say, a piece that is or holds something recorded as over the limit is
// named or counted as in doubt.
pub proof fn no_heavy_item_is_hidden(load: Inventory, limit: Int, piece: Int, item: Int) {
  require load.entries.get(item)?.own is some(grams) and grams > limit
  require is_piece(load, piece) and (item == piece or is_inside(load, item, piece))
  claim is_heavy(load, limit, piece) or is_in_doubt(load, limit, piece)

  is_not_negative(load, item, item + 1)
  is_in_raised_weight(load, item, piece)
}

proof fn is_in_raised_weight(load: Inventory, at: Int, outer: Int) {
  require 0 <= at < load.entries.size and (at == outer or is_inside(load, at, outer))
  decreases at
  claim raised_weight(load, outer) >= raised_weight(load, at)

  if at != outer {
    is_in_raised_contents(load, at, holder(load, at) + 1)
    is_in_raised_weight(load, holder(load, at), outer)
  }
}

proof fn is_in_raised_contents(load: Inventory, at: Int, from: Int) {
  require 0 <= from <= at < load.entries.size
  decreases at - from
  claim raised_contents(load, holder(load, at), from) >= raised_weight(load, at)

  is_not_negative(load, from, from + 1)
  if from < at { is_in_raised_contents(load, at, from + 1) }
}

proof fn is_not_negative(load: Inventory, outer: Int, from: Int) {
  require 0 <= from <= load.entries.size
  decreases load.entries.size - from
  claim raised_contents(load, outer, from) >= 0

  if from < load.entries.size {
    is_not_negative(load, from, from + 1)
    is_not_negative(load, outer, from + 1)
  }
}

// A piece is in doubt only if there's a warning that says which line to check.
pub proof fn no_doubt_is_unexplained(load: Inventory, limit: Int, at: Int) {
  require 0 <= at < load.entries.size and has_no_warnings(load)
  claim not is_in_doubt(load, limit, at)

  nothing_is_raised(load, at, at + 1)
}

proof fn nothing_is_raised(load: Inventory, outer: Int, from: Int) {
  require 0 <= from <= load.entries.size and has_no_warnings(load)
  decreases load.entries.size - from
  claim raised_contents(load, outer, from) == contents_weight(load, outer, from, :known_grams)

  if from < load.entries.size {
    nothing_is_raised(load, from, from + 1)
    nothing_is_raised(load, outer, from + 1)
  }
}

// No piece appears twice among the named pieces and the two counts.
pub proof fn no_piece_appears_twice(load: Inventory, limit: Int) {
  claim rules.heavy_pieces(load, limit).size
      + rules.pieces_in_doubt(load, limit, load.entries.size)
      + rules.pieces_to_weigh(load, limit, load.entries.size)
    == range_list(0, load.entries.size).count(
      at => is_heavy(load, limit, at)
        or is_in_doubt(load, limit, at)
        or rules.needs_weighing(load, limit, at)
    )
}

// Whether the entries could really weigh these amounts as packed: each one's own weight isn't below
// zero, and every figure that's recorded is right.
pub spec fn could_weigh(load: Inventory, real: [Int]) -> Bool {
  real.size == load.entries.size and every at in 0..real.size { fits(load, real, at) }
}

spec fn fits(load: Inventory, real: [Int], at: Int) -> Bool {
  entry = load.entries.get(at) else return false
  packed = real.get(at) else return false
  own = packed - real_contents(load, real, at, at + 1)
  own >= 0
    and (entry.own is not some(recorded) or recorded == own)
    and (entry.gross is not some(gross) or gross == packed)
}

spec fn real_contents(load: Inventory, real: [Int], outer: Int, from: Int) -> Int {
  decreases max(real.size - from, 0)

  packed = real.get(from) else return 0
  (if holder(load, from) == outer { packed } else { 0 })
    + real_contents(load, real, outer, from + 1)
}

// If the recorded figures are right, then whatever the missing ones turn out to be, a piece that's
// really over the limit is named or counted.
pub proof fn no_heavy_piece_is_a_surprise(load: Inventory, limit: Int, real: [Int], at: Int) {
  require could_weigh(load, real) and 0 <= at < real.size
  require is_piece(load, at) and real[at] > limit
  claim is_heavy(load, limit, at)
    or is_in_doubt(load, limit, at)
    or rules.needs_weighing(load, limit, at)

  known_weight_is_least(load, real, at, at + 1)
  unknown_weight_fits(load, real, at)
}

proof fn known_weight_is_least(load: Inventory, real: [Int], outer: Int, from: Int) {
  require could_weigh(load, real) and 0 <= from <= real.size
  decreases real.size - from
  claim real_contents(load, real, outer, from) >= contents_weight(load, outer, from, :known_grams)
  claim contents_weight(load, outer, from, :missing_figures) >= 0
  claim if contents_weight(load, outer, from, :missing_figures) == 0 {
    real_contents(load, real, outer, from) == contents_weight(load, outer, from, :known_grams)
  }

  if from < real.size {
    known_weight_is_least(load, real, from, from + 1)
    known_weight_is_least(load, real, outer, from + 1)
  }
}

// What's unknown of an entry's weight is part of what's unknown of its container's contents.
proof fn unknown_weight_is_in_contents(load: Inventory, real: [Int], at: Int, from: Int) {
  require could_weigh(load, real) and 0 <= from <= at < real.size
  decreases at - from
  claim real[at] - full_weight(load, at, :known_grams)
    <= real_contents(load, real, holder(load, at), from)
      - contents_weight(load, holder(load, at), from, :known_grams)

  known_weight_is_least(load, real, from, from + 1)
  known_weight_is_least(load, real, holder(load, at), from + 1)
  if from < at { unknown_weight_is_in_contents(load, real, at, from + 1) }
}

proof fn unknown_weight_fits(load: Inventory, real: [Int], at: Int) {
  require could_weigh(load, real) and 0 <= at < real.size
  decreases at
  claim if rules.spare_weight(load, at) is some(spare) {
    real[at] - full_weight(load, at, :known_grams) <= spare
  }

  if load.entries[at].container is some(outer) {
    unknown_weight_is_in_contents(load, real, at, outer + 1)
    unknown_weight_fits(load, real, outer)
  }
}
