// Proves that the load is never understated in silence. With no warnings, its total is at least all
// the items' weights and empty weights put together, however they're nested.
//
// Picture opening every container in the file's order. Each step sets one thing's own weight aside
// and lets its contents out. Unless it's too light, those come to no more than it was said to
// weigh.
import ../inventory { Inventory }
import ../spec/rules { contents_weight, full_weight, holder, truck }
import ../spec/wording

pub proof fn is_never_silent(load: Inventory) {
  claim if wording.warning_lines(load).size == 0 {
    contents_weight(load, truck, 0, :known_grams) >= own_weights(load, load.entries.size)
  }

  if rules.warned(load).size == 0 { open_all(load, load.entries.size) }
}

// The recorded item weights and empty weights of the first `count` entries.
spec fn own_weights(load: Inventory, count: Int) -> Int {
  range_list(0, count).sum(at => load.entries.get(at)?.own else 0)
}

// What's out, from position `from` on, once the first `done` entries have been opened.
spec fn out(load: Inventory, done: Int, from: Int) -> Int {
  decreases max(load.entries.size - from, 0)

  if from >= load.entries.size { return 0 }
  (if holder(load, from) < done { full_weight(load, from, :known_grams) } else { 0 })
    + out(load, done, from + 1)
}

proof fn open_all(load: Inventory, done: Int) {
  require 0 <= done <= load.entries.size
  require every at in 0..done { not rules.is_too_light(load, at) }
  decreases done
  claim own_weights(load, done) + out(load, done, done)
    <= contents_weight(load, truck, 0, :known_grams)

  if done == 0 {
    truck_is_out(load, 0)
  } else {
    open_all(load, done - 1)
    contents_come_out(load, done - 1, done)
  }
}

proof fn truck_is_out(load: Inventory, from: Int) {
  require 0 <= from <= load.entries.size
  decreases load.entries.size - from
  claim out(load, 0, from) == contents_weight(load, truck, from, :known_grams)

  if from < load.entries.size { truck_is_out(load, from + 1) }
}

proof fn contents_come_out(load: Inventory, at: Int, from: Int) {
  require 0 <= at < from <= load.entries.size
  decreases load.entries.size - from
  claim out(load, at + 1, from) - out(load, at, from)
    == contents_weight(load, at, from, :known_grams)

  if from < load.entries.size { contents_come_out(load, at, from + 1) }
}
