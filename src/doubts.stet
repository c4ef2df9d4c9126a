// Proves that the block's "perhaps heavy too" counts mislead nobody about how many people to send.
import ./inventory { Inventory }
import ./rules {
  holder, is_heavy, is_in_doubt, is_inside, is_piece, raised_contents, raised_weight,
}

// Whatever the gross weights say, a piece that is or holds something recorded as over the limit is
// named or counted as in doubt.
pub proof fn no_heavy_item_is_hidden(load: Inventory, limit: Int, piece: Int, item: Int) {
  require load.entries.get(item)?.own is some(grams) and grams > limit
  require is_piece(load, piece) and (item == piece or is_inside(load, item, piece))
  claim is_heavy(load, limit, piece) or is_in_doubt(load, limit, piece)

  is_not_negative(load, item, item + 1)
  is_in_raised_weight(load, item, piece)
}

proof fn is_in_raised_weight(load: Inventory, at: Int, outer: Int) {
  require 0 <= at < load.entries.size and (at == outer or is_inside(load, at, outer))
  decreases at
  claim raised_weight(load, outer) >= raised_weight(load, at)

  if at != outer {
    is_in_raised_contents(load, at, holder(load, at) + 1)
    is_in_raised_weight(load, holder(load, at), outer)
  }
}

proof fn is_in_raised_contents(load: Inventory, at: Int, from: Int) {
  require 0 <= from <= at < load.entries.size
  decreases at - from
  claim raised_contents(load, holder(load, at), from) >= raised_weight(load, at)

  is_not_negative(load, from, from + 1)
  is_not_negative(load, holder(load, at), from + 1)
  if from < at { is_in_raised_contents(load, at, from + 1) }
}

proof fn is_not_negative(load: Inventory, outer: Int, from: Int) {
  require 0 <= from <= load.entries.size
  decreases load.entries.size - from
  claim raised_contents(load, outer, from) >= 0

  if from < load.entries.size {
    is_not_negative(load, from, from + 1)
    is_not_negative(load, outer, from + 1)
  }
}

// A piece is in doubt only if there's a warning that says which line to check.
pub proof fn no_doubt_is_unexplained(load: Inventory, limit: Int, at: Int) {
  require 0 <= at < load.entries.size and rules.warned(load).size == 0
  claim not is_in_doubt(load, limit, at)

  nothing_is_raised(load, at, at + 1)
}

proof fn nothing_is_raised(load: Inventory, outer: Int, from: Int) {
  require 0 <= from <= load.entries.size
  require every at in 0..load.entries.size { not rules.is_too_light(load, at) }
  decreases load.entries.size - from
  claim raised_contents(load, outer, from) == rules.contents_weight(load, outer, from, :known_grams)

  if from < load.entries.size {
    nothing_is_raised(load, from, from + 1)
    nothing_is_raised(load, outer, from + 1)
  }
}

// No piece appears twice among the named pieces and the two counts.
pub proof fn no_piece_appears_twice(load: Inventory, limit: Int) {
  claim rules.heavy_pieces(load, limit).size
      + rules.pieces_in_doubt(load, limit, load.entries.size)
      + rules.pieces_to_weigh(load, limit, load.entries.size)
    == range_list(0, load.entries.size).count(
      at => is_heavy(load, limit, at)
        or is_in_doubt(load, limit, at)
        or rules.needs_weighing(load, limit, at)
    )
}
