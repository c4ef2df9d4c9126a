// Proves that the entries' shares add up to what the load weighs, so that nothing is counted twice
// or lost.
//
// Picture unpacking the load in the file's order. Each step sets one thing aside, which adds its
// share to the total. If that's a weighed container that stays whole, its contents go with it, and
// otherwise they come loose. The total plus what's loose never changes.
import ./inventory { Inventory }
import ./rules { Measure, contents_weight, full_weight, holder, is_in_gross, share, truck }
import ./weighing { Mode }

pub proof fn shares_add_up(load: Inventory, mode: Mode, measure: Measure) {
  claim range_list(0, load.entries.size).sum(at => share(load, mode, at, measure))
    == contents_weight(load, truck, 0, measure)

  unpack(load, mode, load.entries.size, measure)
}

// Whether a gross weight stands in for an entry. A split one does that only for missing figures.
spec fn is_absorbed(load: Inventory, mode: Mode, at: Int, measure: Measure) -> Bool {
  match measure {
    :known_grams => rules.is_in_whole(load, mode, at)
    :missing_figures => is_in_gross(load, at)
  }
}

// What's loose, from position `from` on, once the first `done` entries have been set aside.
spec fn loose(load: Inventory, mode: Mode, done: Int, from: Int, measure: Measure) -> Int {
  decreases max(load.entries.size - from, 0)

  if from >= load.entries.size { return 0 }
  is_loose = holder(load, from) < done and not is_absorbed(load, mode, from, measure)
  (if is_loose { full_weight(load, from, measure) } else { 0 })
    + loose(load, mode, done, from + 1, measure)
}

proof fn unpack(load: Inventory, mode: Mode, done: Int, measure: Measure) {
  require 0 <= done <= load.entries.size
  decreases done
  claim range_list(0, done).sum(at => share(load, mode, at, measure))
      + loose(load, mode, done, done, measure)
    == contents_weight(load, truck, 0, measure)

  if done == 0 {
    truck_is_loose(load, mode, 0, measure)
  } else {
    unpack(load, mode, done - 1, measure)
    contents_come_loose(load, mode, done - 1, done, measure)
  }
}

proof fn truck_is_loose(load: Inventory, mode: Mode, from: Int, measure: Measure) {
  require 0 <= from <= load.entries.size
  decreases load.entries.size - from
  claim loose(load, mode, 0, from, measure) == contents_weight(load, truck, from, measure)

  if from < load.entries.size { truck_is_loose(load, mode, from + 1, measure) }
}

proof fn contents_come_loose(load: Inventory, mode: Mode, at: Int, from: Int, measure: Measure) {
  require 0 <= at < from <= load.entries.size
  decreases load.entries.size - from
  claim loose(load, mode, at + 1, from, measure) - loose(load, mode, at, from, measure)
    == if not is_absorbed(load, mode, at, measure)
        and (load.entries[at].gross is none
          or (measure == :known_grams and rules.is_split(load, mode, at))) {
            contents_weight(load, at, from, measure)
          } else {
            0
          }

  if from < load.entries.size { contents_come_loose(load, mode, at, from + 1, measure) }
}
