// Proves that the entries' shares add up to what the load weighs, so that nothing is counted twice
// or lost.
//
// Picture unpacking the load in the file's order. Each step sets one thing aside, which adds its
// share to the total. If that's a container with no gross weight, its contents come loose, and
// otherwise they go with it. The total plus what's loose never changes.
import ./inventory { Inventory }
import ./rules { Measure, contents_weight, full_weight, holder, is_in_gross, share, truck }

pub proof fn shares_add_up(load: Inventory, measure: Measure) {
  claim range_list(0, load.entries.size).sum(at => share(load, at, measure))
    == contents_weight(load, truck, 0, measure)

  unpack(load, load.entries.size, measure)
}

// What's loose, from position `from` on, once the first `done` entries have been set aside.
spec fn loose(load: Inventory, done: Int, from: Int, measure: Measure) -> Int {
  decreases max(load.entries.size - from, 0)

  if from >= load.entries.size { return 0 }
  is_loose = holder(load, from) < done and not is_in_gross(load, from)
  (if is_loose { full_weight(load, from, measure) } else { 0 })
    + loose(load, done, from + 1, measure)
}

proof fn unpack(load: Inventory, done: Int, measure: Measure) {
  require 0 <= done <= load.entries.size
  decreases done
  claim range_list(0, done).sum(at => share(load, at, measure)) + loose(load, done, done, measure)
    == contents_weight(load, truck, 0, measure)

  if done == 0 {
    truck_is_loose(load, 0, measure)
  } else {
    unpack(load, done - 1, measure)
    contents_come_loose(load, done - 1, done, measure)
  }
}

proof fn truck_is_loose(load: Inventory, from: Int, measure: Measure) {
  require 0 <= from <= load.entries.size
  decreases load.entries.size - from
  claim loose(load, 0, from, measure) == contents_weight(load, truck, from, measure)

  if from < load.entries.size { truck_is_loose(load, from + 1, measure) }
}

proof fn contents_come_loose(load: Inventory, at: Int, from: Int, measure: Measure) {
  require 0 <= at < from <= load.entries.size
  decreases load.entries.size - from
  claim loose(load, at + 1, from, measure) - loose(load, at, from, measure)
    == if load.entries[at].gross is none and not is_in_gross(load, at) {
      contents_weight(load, at, from, measure)
    } else {
      0
    }

  if from < load.entries.size { contents_come_loose(load, at, from + 1, measure) }
}
