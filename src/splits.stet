// Finds where a container's contents go on other lists than its own, so that the report can say so.
import ./inventory { Inventory }
import ./rules
import ./strays { has_stray }
import ./weighing

pub data Splits {
  // For each entry, whether anything in it, at any depth, is on another list.
  is_mixed: List<Bool>,
  // For each list, how many of its things are in a gross weight that counts on another list.
  counted_elsewhere: List<Int>,
  // For each list, how many things on other lists are in a gross weight that counts on this one.
  counted_for_others: List<Int>,
}

pub fn find(load: Inventory, destinations: [Size]) -> Splits {
  proved require rules.are_destinations(load, destinations)
  claim is_splits_of(load, result)

  var counted_elsewhere = List.filled(load.rooms.size + 1, 0)
  var counted_for_others = List.filled(load.rooms.size + 1, 0)
  for at, share in weighing.shares(load) {
    invariant every list, count in counted_elsewhere {
      count == range_list(0, at).count(
        done => rules.destination(load, done) == list and rules.counted_on(load, done) != list
      )
    }

    invariant every list, count in counted_for_others {
      count == range_list(0, at).count(
        done => rules.destination(load, done) != list and rules.counted_on(load, done) == list
      )
    }

    if share is :included_in(weighed) and destinations[weighed] != destinations[at] {
      counted_elsewhere[destinations[at]] += 1
      counted_for_others[destinations[weighed]] += 1
    }
  }

  Splits { is_mixed: find_mixed(load, destinations), counted_elsewhere, counted_for_others }
}

pub spec fn is_splits_of(load: Inventory, splits: Splits) -> Bool {
  splits.is_mixed.size == load.entries.size
    and splits.counted_elsewhere.size == load.rooms.size + 1
    and splits.counted_for_others.size == load.rooms.size + 1
    and every at, is_mixed in splits.is_mixed { is_mixed == rules.is_mixed(load, at) }
    and every list, count in splits.counted_elsewhere {
      count == rules.counted_elsewhere(load, list)
    }
    and every list, count in splits.counted_for_others {
      count == rules.counted_for_others(load, list)
    }
}

fn find_mixed(load: Inventory, destinations: [Size]) -> List<Bool> {
  proved require rules.are_destinations(load, destinations)
  claim result.size == load.entries.size
  claim every at, is_mixed in result { is_mixed == rules.is_mixed(load, at) }

  var is_mixed = List.filled(load.entries.size, false)
  for at, entry in reverse load.entries {
    invariant every each, found in is_mixed { found == has_stray(load, each, max(at, each + 1)) }

    outer = entry.container else continue
    if is_mixed[at] or destinations[at] != destinations[outer] { is_mixed[outer] = true }
  }

  prove every at in 0..load.entries.size {
    has_stray(load, at, at + 1) == rules.is_mixed(load, at)
  } by {
    strays.strays_mix(load, at)
  }

  is_mixed
}
