// Proves that the rules for shares in rules.stet keep the promises that NOTES.md makes of --split.
import ./inventory { Inventory }
import ./rules { Measure, is_in_gross, is_in_whole, is_inside, is_split, is_weighed }
import ./weighing { Mode }

pub proof fn is_split_exactly_when(load: Inventory, at: Int) {
  claim is_split(load, :split, at)
    == (is_weighed(load, at)
      and rules.is_mixed(load, at)
      and not rules.warned(load).has(at)
      and is_all_split_around(load, at))

  outer_ones_are_split(load, at)
}

spec fn is_all_split_around(load: Inventory, at: Int) -> Bool {
  every outer in rules.containers(load, at) {
    if is_weighed(load, outer) { is_split(load, :split, outer) }
  }
}

proof fn outer_ones_are_split(load: Inventory, at: Int) {
  decreases max(at, 0)
  claim is_all_split_around(load, at) == not is_in_whole(load, :split, at)

  if load.entries.get(at)?.container is some(outer) { outer_ones_are_split(load, outer) }
}

pub proof fn no_share_is_negative(load: Inventory, mode: Mode, at: Int) {
  claim rules.share(load, mode, at, :known_grams) >= 0
}

// Without --split, just the outermost gross weights count, whatever the rooms and the warnings.
pub proof fn all_stay_whole(load: Inventory, at: Int, measure: Measure) {
  require 0 <= at < load.entries.size
  decreases at
  claim is_in_whole(load, :whole, at) == is_in_gross(load, at)
  claim rules.share(load, :whole, at, measure)
    == if is_in_gross(load, at) {
      0
    } else {
      rules.of_figure(load.entries[at].gross else load.entries[at].own, measure)
    }

  if load.entries[at].container is some(outer) { all_stay_whole(load, outer, measure) }
}
