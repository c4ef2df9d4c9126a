// The rules of SPEC.md and NOTES.md, in the terms that claims use. None of this runs, and it calls
// none of the code that it judges.
import ../inventory { Inventory }
import ../shares { Mode }
import ../weight { Grams, Total }

// The position of an entry's list: that of its own room, or else its container's list, or else the
// one that follows all the rooms.
pub spec fn destination(load: Inventory, at: Int) -> Int {
  decreases max(at, 0)

  entry = load.entries.get(at) else return load.rooms.size
  if entry.room is some(room) { return room }
  if entry.container is some(outer) { destination(load, outer) } else { load.rooms.size }
}

pub spec fn are_destinations(load: Inventory, found: [Size]) -> Bool {
  found.size == load.entries.size
    and every at, list in found { list == destination(load, at) and list <= load.rooms.size }
}

// The entries on a list, in the file's order.
pub spec fn members(load: Inventory, list: Int) -> [Int] {
  range_list(0, load.entries.size).filter(at => destination(load, at) == list)
}

// Known grams and missing figures add up by the same rules, so each rule is stated once for both.
pub type Measure = known_grams | missing_figures

pub spec fn of_total(total: Total, measure: Measure) -> Int {
  match measure {
    :known_grams => total.grams
    :missing_figures => total.missing
  }
}

pub spec fn of_figure(figure: Grams?, measure: Measure) -> Int {
  match measure {
    :known_grams => figure else 0
    :missing_figures => if figure is none { 1 } else { 0 }
  }
}

// What an entry weighs: its gross weight, or without one, its own weight plus its contents.
pub spec fn full_weight(load: Inventory, at: Int, measure: Measure) -> Int {
  decreases (max(load.entries.size - at, 0), 0)

  entry = load.entries.get(at) else return 0
  if entry.gross is not none { return of_figure(entry.gross, measure) }
  of_figure(entry.own, measure) + contents_weight(load, at, at + 1, measure)
}

// Stands for the truck, which holds whatever is in no container.
pub const truck = -1

pub spec fn holder(load: Inventory, at: Int) -> Int { load.entries.get(at)?.container else truck }

// What the entries that are directly in `outer` weigh, from position `from` on.
pub spec fn contents_weight(load: Inventory, outer: Int, from: Int, measure: Measure) -> Int {
  decreases (max(load.entries.size - from, 0), 1)

  if from >= load.entries.size { return 0 }
  first = if holder(load, from) == outer { full_weight(load, from, measure) } else { 0 }
  first + contents_weight(load, outer, from + 1, measure)
}

// A container's empty weight plus what each thing directly inside it weighs, in known grams.
pub spec fn recorded_parts(load: Inventory, at: Int) -> Int {
  (load.entries.get(at)?.own else 0) + contents_weight(load, at, at + 1, :known_grams)
}

pub spec fn is_too_light(load: Inventory, at: Int) -> Bool {
  load.entries.get(at)?.gross is some(gross) and gross < recorded_parts(load, at)
}

// The containers that get a warning, in the file's order.
pub spec fn warned(load: Inventory) -> [Int] {
  range_list(0, load.entries.size).filter(at => is_too_light(load, at))
}

// Whether some container around an entry, at any depth, has a gross weight.
pub spec fn is_in_gross(load: Inventory, at: Int) -> Bool {
  decreases max(at, 0)

  outer = load.entries.get(at)?.container else return false
  load.entries[outer].gross is not none or is_in_gross(load, outer)
}

// The containers around an entry, outermost first.
pub spec fn containers(load: Inventory, at: Int) -> [Int] {
  decreases max(at, 0)
  claim every outer in result { 0 <= outer < at }

  nearest = load.entries.get(at)?.container else return []
  containers(load, nearest) + [nearest]
}

// Whether `outer` is a container around an entry, at any depth.
pub spec fn is_inside(load: Inventory, at: Int, outer: Int) -> Bool {
  decreases max(at, 0)
  claim if result { 0 <= outer < at }

  nearest = load.entries.get(at)?.container else return false
  nearest == outer or is_inside(load, nearest, outer)
}

pub spec fn is_weighed(load: Inventory, at: Int) -> Bool { load.entries.get(at)?.gross is not none }

// Whether a container would be split if it were in no other.
pub spec fn can_split(load: Inventory, mode: Mode, at: Int) -> Bool {
  mode == :split and is_weighed(load, at) and is_mixed(load, at) and not is_too_light(load, at)
}

// Whether some weighed container around an entry, at any depth, stays whole.
pub spec fn is_in_whole(load: Inventory, mode: Mode, at: Int) -> Bool {
  decreases max(at, 0)
  claim if result { is_in_gross(load, at) }

  outer = load.entries.get(at)?.container else return false
  (is_weighed(load, outer) and not can_split(load, mode, outer)) or is_in_whole(load, mode, outer)
}

pub spec fn is_split(load: Inventory, mode: Mode, at: Int) -> Bool {
  can_split(load, mode, at) and not is_in_whole(load, mode, at)
}

// Whether an entry's row says "in line N".
pub spec fn is_included(load: Inventory, mode: Mode, at: Int) -> Bool {
  entry = load.entries.get(at) else return false
  is_in_whole(load, mode, at)
    or (is_in_gross(load, at) and entry.gross is none and entry.own is none)
}

// The nearest container around an entry that has a gross weight, or else the truck.
pub spec fn nearest_weighed(load: Inventory, at: Int) -> Int {
  decreases max(at, 0)

  outer = load.entries.get(at)?.container else return truck
  if is_weighed(load, outer) { outer } else { nearest_weighed(load, outer) }
}

// Whether `outer` is the outermost weighed container around an entry that stays whole, or if
// they're all split, the nearest.
pub spec fn is_weighed_with(load: Inventory, mode: Mode, at: Int, outer: Int) -> Bool {
  is_inside(load, at, outer)
    and is_weighed(load, outer)
    and not is_in_whole(load, mode, outer)
    and if is_in_whole(load, mode, at) {
      not is_split(load, mode, outer)
    } else {
      is_split(load, mode, outer) and outer == nearest_weighed(load, at)
    }
}

// A container's gross weight less the known weight of each thing directly inside it.
pub spec fn rest(load: Inventory, at: Int) -> Int {
  (load.entries.get(at)?.gross else 0) - contents_weight(load, at, at + 1, :known_grams)
}

// What an entry adds to its list's total.
pub spec fn share(load: Inventory, mode: Mode, at: Int, measure: Measure) -> Int {
  entry = load.entries.get(at) else return 0
  if is_included(load, mode, at) { return 0 }
  if is_split(load, mode, at) {
    return if measure == :known_grams { rest(load, at) } else { 0 }
  }

  of_figure(entry.gross else entry.own, measure)
}

// What the first `count` entries add to a list's total.
pub spec fn list_total(
  load: Inventory,
  mode: Mode,
  list: Int,
  count: Int,
  measure: Measure,
) -> Int {
  range_list(0, count)
    .sum(at => if destination(load, at) == list { share(load, mode, at, measure) } else { 0 })
}

// Whether anything in a container, at any depth, is on another list than the container.
pub spec fn is_mixed(load: Inventory, outer: Int) -> Bool {
  any at in 0..load.entries.size {
    is_inside(load, at, outer) and destination(load, at) != destination(load, outer)
  }
}

// The entry whose figure includes this one's weight: the outermost weighed container around it that
// stays whole, or else the nearest split one if it has no figure, or else itself.
pub spec fn counted_as(load: Inventory, mode: Mode, at: Int) -> Int {
  decreases max(at, 0)

  if is_in_whole(load, mode, at) { return counted_as(load, mode, holder(load, at)) }
  if is_included(load, mode, at) { nearest_weighed(load, at) } else { at }
}

// The list whose total includes an entry's weight.
pub spec fn counted_on(load: Inventory, mode: Mode, at: Int) -> Int {
  destination(load, counted_as(load, mode, at))
}

// How many of a list's things are counted on another list.
pub spec fn counted_elsewhere(load: Inventory, mode: Mode, list: Int) -> Int {
  range_list(0, load.entries.size)
    .count(at => destination(load, at) == list and counted_on(load, mode, at) != list)
}

// How many things on other lists are counted on this one.
pub spec fn counted_for_others(load: Inventory, mode: Mode, list: Int) -> Int {
  range_list(0, load.entries.size)
    .count(at => destination(load, at) != list and counted_on(load, mode, at) == list)
}

pub spec fn is_piece(load: Inventory, at: Int) -> Bool {
  holder(load, at) == truck or destination(load, holder(load, at)) != destination(load, at)
}

// A list's pieces to carry, in the file's order.
pub spec fn pieces(load: Inventory, list: Int) -> [Int] {
  members(load, list).filter(at => is_piece(load, at))
}

pub spec fn is_fully_weighed(load: Inventory, at: Int) -> Bool {
  full_weight(load, at, :missing_figures) == 0
}

// The first of these entries that has the most known weight, if that's above zero.
pub spec fn heaviest(load: Inventory, among: [Int]) -> Int? {
  among.first_where(
    at => full_weight(load, at, :known_grams) > 0 and every other in among {
      full_weight(load, other, :known_grams) <= full_weight(load, at, :known_grams)
    }
  )
}

pub spec fn is_heavy(load: Inventory, limit: Int, at: Int) -> Bool {
  is_piece(load, at) and full_weight(load, at, :known_grams) > limit
}

// The heavy pieces, in the file's order.
pub spec fn heavy_pieces(load: Inventory, limit: Int) -> [Int] {
  range_list(0, load.entries.size).filter(at => is_heavy(load, limit, at))
}

// Whether some container around an entry, at any depth, is a heavy piece.
pub spec fn is_in_heavy(load: Inventory, limit: Int, at: Int) -> Bool {
  decreases max(at, 0)

  outer = load.entries.get(at)?.container else return false
  is_heavy(load, limit, outer) or is_in_heavy(load, limit, outer)
}

// The outermost heavy piece around an entry, if there is one.
pub spec fn outermost_heavy(load: Inventory, limit: Int, at: Int) -> Int? {
  decreases max(at, 0)
  claim (result is not none) == is_in_heavy(load, limit, at)
  claim if result is some(found) {
    is_inside(load, at, found)
      and is_heavy(load, limit, found)
      and not is_in_heavy(load, limit, found)
  }

  outer = try load.entries.get(at)?.container
  if outermost_heavy(load, limit, outer) is some(further) { return further }
  if is_heavy(load, limit, outer) { outer } else { none }
}

// What the heavy pieces among the first `count` entries weigh together. One that's in another is
// part of that one's weight.
pub spec fn heavy_total(load: Inventory, limit: Int, count: Int, measure: Measure) -> Int {
  range_list(0, count).sum(at => if is_heavy(load, limit, at) and not is_in_heavy(load, limit, at) {
    full_weight(load, at, measure)
  } else {
    0
  })
}

// An entry's known weight if each gross weight in it, its own too, were raised to that container's
// parts where those come to more, from the inside out.
pub spec fn raised_weight(load: Inventory, at: Int) -> Int {
  decreases (max(load.entries.size - at, 0), 0)

  entry = load.entries.get(at) else return 0
  parts = (entry.own else 0) + raised_contents(load, at, at + 1)
  if entry.gross is some(gross) and gross >= parts { gross } else { parts }
}

// The raised weights of the entries that are directly in `outer`, from position `from` on.
pub spec fn raised_contents(load: Inventory, outer: Int, from: Int) -> Int {
  decreases (max(load.entries.size - from, 0), 1)

  if from >= load.entries.size { return 0 }
  first = if holder(load, from) == outer { raised_weight(load, from) } else { 0 }
  first + raised_contents(load, outer, from + 1)
}

pub spec fn is_in_doubt(load: Inventory, limit: Int, at: Int) -> Bool {
  is_piece(load, at) and not is_heavy(load, limit, at) and raised_weight(load, at) > limit
}

// How many of the first `count` entries are counted as "Gross weight in doubt".
pub spec fn pieces_in_doubt(load: Inventory, limit: Int, count: Int) -> Int {
  range_list(0, count).count(at => is_in_doubt(load, limit, at))
}

// What's left of the nearest gross weight around an entry, after that container's recorded parts.
// It's none if there's no such container, or it gets a warning.
pub spec fn spare_weight(load: Inventory, at: Int) -> Int? {
  outer = nearest_weighed(load, at)
  gross = try load.entries.get(outer)?.gross
  if is_too_light(load, outer) { return none }
  gross - recorded_parts(load, outer)
}

// Whether an entry is a piece that only its missing figures could make heavy.
pub spec fn needs_weighing(load: Inventory, limit: Int, at: Int) -> Bool {
  is_piece(load, at)
    and not is_heavy(load, limit, at)
    and not is_in_doubt(load, limit, at)
    and not is_fully_weighed(load, at)
    and not (spare_weight(load, at) is some(spare)
      and full_weight(load, at, :known_grams) + spare <= limit)
}

// How many of the first `count` entries are counted as "Not fully weighed".
pub spec fn pieces_to_weigh(load: Inventory, limit: Int, count: Int) -> Int {
  range_list(0, count).count(at => needs_weighing(load, limit, at))
}
