// Which containers are split, what each thing adds to a total, and on which list it's counted.
part of rules

// Whether a container would be split if it were in no other.
pub spec fn can_split(load: Inventory, mode: Mode, at: Int) -> Bool {
  mode == :split and is_weighed(load, at) and is_mixed(load, at) and not is_too_light(load, at)
}

// Whether some weighed container around an entry, at any depth, stays whole.
pub spec fn is_in_whole(load: Inventory, mode: Mode, at: Int) -> Bool {
  decreases max(at, 0)
  claim if result { is_in_gross(load, at) }

  outer = load.entries.get(at)?.container else return false
  (is_weighed(load, outer) and not can_split(load, mode, outer)) or is_in_whole(load, mode, outer)
}

pub spec fn is_split(load: Inventory, mode: Mode, at: Int) -> Bool {
  can_split(load, mode, at) and not is_in_whole(load, mode, at)
}

// A container's gross weight less the known weight of each thing directly inside it.
pub spec fn rest(load: Inventory, at: Int) -> Int {
  (load.entries.get(at)?.gross else 0) - contents_weight(load, at, at + 1, :known_grams)
}

// Whether an entry's row says "in line N".
pub spec fn is_included(load: Inventory, mode: Mode, at: Int) -> Bool {
  entry = load.entries.get(at) else return false
  is_in_whole(load, mode, at)
    or (is_in_gross(load, at) and entry.gross is none and entry.own is none)
}

// What an entry adds to its list's total.
pub spec fn share(load: Inventory, mode: Mode, at: Int, measure: Measure) -> Int {
  entry = load.entries.get(at) else return 0
  if is_included(load, mode, at) { return 0 }
  if is_split(load, mode, at) {
    return if measure == :known_grams { rest(load, at) } else { 0 }
  }

  of_figure(entry.gross else entry.own, measure)
}

// What the first `count` entries add to a list's total.
pub spec fn list_total(
  load: Inventory,
  mode: Mode,
  list: Int,
  count: Int,
  measure: Measure,
) -> Int {
  range_list(0, count)
    .sum(at => if destination(load, at) == list { share(load, mode, at, measure) } else { 0 })
}

// Whether `outer` is the outermost weighed container around an entry that stays whole, or if
// they're all split, the nearest.
pub spec fn is_weighed_with(load: Inventory, mode: Mode, at: Int, outer: Int) -> Bool {
  is_inside(load, at, outer)
    and is_weighed(load, outer)
    and not is_in_whole(load, mode, outer)
    and if is_in_whole(load, mode, at) {
      not is_split(load, mode, outer)
    } else {
      is_split(load, mode, outer) and outer == nearest_weighed(load, at)
    }
}

// The entry whose figure includes this one's weight: the outermost weighed container around it that
// stays whole, or else the nearest split one if it has no figure, or else itself.
pub spec fn counted_as(load: Inventory, mode: Mode, at: Int) -> Int {
  decreases max(at, 0)

  if is_in_whole(load, mode, at) { return counted_as(load, mode, holder(load, at)) }
  if is_included(load, mode, at) { nearest_weighed(load, at) } else { at }
}

// The list whose total includes an entry's weight.
pub spec fn counted_on(load: Inventory, mode: Mode, at: Int) -> Int {
  destination(load, counted_as(load, mode, at))
}

// How many of a list's things are counted on another list.
pub spec fn counted_elsewhere(load: Inventory, mode: Mode, list: Int) -> Int {
  range_list(0, load.entries.size)
    .count(at => destination(load, at) == list and counted_on(load, mode, at) != list)
}

// How many things on other lists are counted on this one.
pub spec fn counted_for_others(load: Inventory, mode: Mode, list: Int) -> Int {
  range_list(0, load.entries.size)
    .count(at => destination(load, at) != list and counted_on(load, mode, at) == list)
}
