// Proves that the rules for shares in rules.stet keep the promises that NOTES.md makes of --split.
import ../inventory { Inventory }
import ../shares { Mode }
import ../spec/rules {
  Measure, destination, has_no_warnings, holder, is_in_gross, is_in_whole, is_inside, is_split,
  is_weighed,
}
import ./unpacking

pub proof fn is_split_exactly_when(load: Inventory, at: Int) {
  claim is_split(load, :split, at)
    == (is_weighed(load, at)
      and rules.is_mixed(load, at)
      and not rules.warned(load).has(at)
      and is_all_split_around(load, at))

  outer_ones_are_split(load, at)
}

spec fn is_all_split_around(load: Inventory, at: Int) -> Bool {
  every outer in rules.containers(load, at) {
    if is_weighed(load, outer) { is_split(load, :split, outer) }
  }
}

proof fn outer_ones_are_split(load: Inventory, at: Int) {
  decreases max(at, 0)
  claim is_all_split_around(load, at) == not is_in_whole(load, :split, at)

  if load.entries.get(at)?.container is some(outer) { outer_ones_are_split(load, outer) }
}

pub proof fn no_share_is_negative(load: Inventory, mode: Mode, at: Int) {
  claim rules.share(load, mode, at, :known_grams) >= 0
}

// Without --split, just the outermost gross weights count, whatever the rooms and the warnings.
pub proof fn all_stay_whole(load: Inventory, at: Int, measure: Measure) {
  require 0 <= at < load.entries.size
  decreases at
  claim is_in_whole(load, :whole, at) == is_in_gross(load, at)
  claim rules.share(load, :whole, at, measure)
    == if is_in_gross(load, at) {
      0
    } else {
      rules.of_figure(load.entries[at].gross else load.entries[at].own, measure)
    }

  if load.entries[at].container is some(outer) { all_stay_whole(load, outer, measure) }
}

// With --split, no room is understated in silence.
pub proof fn no_list_is_understated(load: Inventory, list: Int) {
  claim if has_no_warnings(load) {
    rules.list_total(load, :split, list, load.entries.size, :known_grams)
      >= own_weights(load, list, load.entries.size)
  }

  // Open the list's containers that count whole, and all that's in them. The truck stays shut, so
  // what's set aside comes to nothing, and only moves weight from a container to its contents.
  unpacking.all_is_set_aside(load, at => is_whole_on(load, list, at), :known_grams)
  if has_no_warnings(load) {
    prove every at in 0..load.entries.size {
      (if destination(load, at) == list { load.entries.get(at)?.own else 0 } else { 0 })
        <= (if destination(load, at) == list {
          rules.share(load, :split, at, :known_grams)
        } else {
          0
        }) + unpacking.set_aside(load, each => is_whole_on(load, list, each), at, :known_grams)
    } by {
      stays_on_its_list(load, at)
      stays_on_its_list(load, holder(load, at))
    }
  }
}

// The recorded item weights and empty weights on a list, among the first `count` entries.
spec fn own_weights(load: Inventory, list: Int, count: Int) -> Int {
  range_list(0, count)
    .sum(at => if destination(load, at) == list { load.entries.get(at)?.own else 0 } else { 0 })
}

// Whether an entry is on this list, and is or is in a weighed container that stays whole.
spec fn is_whole_on(load: Inventory, list: Int, at: Int) -> Bool {
  destination(load, at) == list
    and (is_in_whole(load, :split, at) or (is_weighed(load, at) and not is_split(load, :split, at)))
}

// With no warnings, a container stays whole only if everything in it is on its own list.
proof fn stays_on_its_list(load: Inventory, at: Int) {
  require has_no_warnings(load)
  decreases max(at, 0)

  spec whole = rules.counted_as(load, :split, at)
  claim if is_in_whole(load, :split, at) {
    is_inside(load, at, whole)
      and not rules.is_mixed(load, whole)
      and destination(load, at) == destination(load, whole)
  }

  if is_in_whole(load, :split, at) { stays_on_its_list(load, holder(load, at)) }
}
