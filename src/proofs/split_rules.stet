// Proves that the rules for shares in rules.stet keep the promises that NOTES.md makes of --split.
import ../inventory { Inventory }
import ../shares { Mode }
import ../spec/rules {
  Measure, destination, holder, is_in_gross, is_in_whole, is_inside, is_split, is_weighed,
}
import ../spec/wording

pub proof fn is_split_exactly_when(load: Inventory, at: Int) {
  claim is_split(load, :split, at)
    == (is_weighed(load, at)
      and rules.is_mixed(load, at)
      and not rules.warned(load).has(at)
      and is_all_split_around(load, at))

  outer_ones_are_split(load, at)
}

spec fn is_all_split_around(load: Inventory, at: Int) -> Bool {
  every outer in rules.containers(load, at) {
    if is_weighed(load, outer) { is_split(load, :split, outer) }
  }
}

proof fn outer_ones_are_split(load: Inventory, at: Int) {
  decreases max(at, 0)
  claim is_all_split_around(load, at) == not is_in_whole(load, :split, at)

  if load.entries.get(at)?.container is some(outer) { outer_ones_are_split(load, outer) }
}

pub proof fn no_share_is_negative(load: Inventory, mode: Mode, at: Int) {
  claim rules.share(load, mode, at, :known_grams) >= 0
}

// Without --split, just the outermost gross weights count, whatever the rooms and the warnings.
pub proof fn all_stay_whole(load: Inventory, at: Int, measure: Measure) {
  require 0 <= at < load.entries.size
  decreases at
  claim is_in_whole(load, :whole, at) == is_in_gross(load, at)
  claim rules.share(load, :whole, at, measure)
    == if is_in_gross(load, at) {
      0
    } else {
      rules.of_figure(load.entries[at].gross else load.entries[at].own, measure)
    }

  if load.entries[at].container is some(outer) { all_stay_whole(load, outer, measure) }
}

// With --split, no room is understated in silence. This opens the containers in the file's order,
// as understatement.stet does, but looks at one list.
pub proof fn no_list_is_understated(load: Inventory, list: Int) {
  claim if wording.warning_lines(load).size == 0 {
    rules.list_total(load, :split, list, load.entries.size, :known_grams)
      >= own_weights(load, list, load.entries.size)
  }

  if rules.warned(load).size == 0 { open_all(load, list, load.entries.size) }
}

// The recorded item weights and empty weights on a list, among the first `count` entries.
spec fn own_weights(load: Inventory, list: Int, count: Int) -> Int {
  range_list(0, count)
    .sum(at => if destination(load, at) == list { load.entries.get(at)?.own else 0 } else { 0 })
}

// What has come out of whole containers for a list, from position `from` on, once the first `done`
// entries have been opened.
spec fn out(load: Inventory, list: Int, done: Int, from: Int) -> Int {
  decreases max(load.entries.size - from, 0)

  if from >= load.entries.size { return 0 }
  is_out = holder(load, from) < done
    and is_in_whole(load, :split, from)
    and destination(load, from) == list
  (if is_out { rules.full_weight(load, from, :known_grams) } else { 0 })
    + out(load, list, done, from + 1)
}

spec fn has_no_warnings(load: Inventory) -> Bool {
  every at in 0..load.entries.size { not rules.is_too_light(load, at) }
}

proof fn open_all(load: Inventory, list: Int, done: Int) {
  require 0 <= done <= load.entries.size and has_no_warnings(load)
  decreases done
  claim own_weights(load, list, done) + out(load, list, done, done)
    <= rules.list_total(load, :split, list, done, :known_grams)

  if done > 0 {
    open_all(load, list, done - 1)
    contents_come_out(load, list, done - 1, done)
  }
}

proof fn contents_come_out(load: Inventory, list: Int, at: Int, from: Int) {
  require 0 <= at < from <= load.entries.size and has_no_warnings(load)
  decreases load.entries.size - from
  claim out(load, list, at + 1, from) - out(load, list, at, from)
    == if destination(load, at) == list
        and (is_in_whole(load, :split, at)
          or (is_weighed(load, at) and not is_split(load, :split, at))) {
            rules.contents_weight(load, at, from, :known_grams)
          } else {
            0
          }

  if from < load.entries.size {
    contents_come_out(load, list, at, from + 1)
    stays_on_its_list(load, at)
  }
}

// With no warnings, a container stays whole only if everything in it is on its own list.
proof fn stays_on_its_list(load: Inventory, at: Int) {
  require has_no_warnings(load)
  decreases max(at, 0)

  spec whole = rules.counted_as(load, :split, at)
  claim if is_in_whole(load, :split, at) {
    is_inside(load, at, whole)
      and not rules.is_mixed(load, whole)
      and destination(load, at) == destination(load, whole)
  }

  if is_in_whole(load, :split, at) { stays_on_its_list(load, holder(load, at)) }
}
