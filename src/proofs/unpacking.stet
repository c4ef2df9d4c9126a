// The argument that the proofs about totals share.
//
// Picture unpacking the load in the file's order, and opening only some of the containers. A thing
// comes out if its container is opened. It's set aside whole, unless it's opened too, and then its
// contents come out and only the difference is set aside. Whichever containers are opened, all that
// comes off the truck ends up set aside.
//
// So a proof only has to choose what to open, and compare one thing at a time with `set_aside`.
import ../inventory { Inventory }
import ../spec/rules { Measure, contents_weight, full_weight, holder, truck }

// What an entry weighs if it comes out, less what comes out of it.
pub spec fn set_aside(
  load: Inventory,
  is_opened: fn(Int) -> Bool,
  at: Int,
  measure: Measure,
) -> Int {
  (if is_opened(holder(load, at)) { full_weight(load, at, measure) } else { 0 })
    - (if is_opened(at) { contents_weight(load, at, at + 1, measure) } else { 0 })
}

pub proof fn all_is_set_aside(load: Inventory, is_opened: fn(Int) -> Bool, measure: Measure) {
  claim range_list(0, load.entries.size).sum(at => set_aside(load, is_opened, at, measure))
    == if is_opened(truck) { contents_weight(load, truck, 0, measure) } else { 0 }

  unpack(load, is_opened, load.entries.size, measure)
}

// What's out, from position `from` on, once the first `done` entries have been dealt with.
spec fn out(
  load: Inventory,
  is_opened: fn(Int) -> Bool,
  done: Int,
  from: Int,
  measure: Measure,
) -> Int {
  decreases max(load.entries.size - from, 0)

  if from >= load.entries.size { return 0 }
  is_out = holder(load, from) < done and is_opened(holder(load, from))
  (if is_out { full_weight(load, from, measure) } else { 0 })
    + out(load, is_opened, done, from + 1, measure)
}

// What has been set aside, plus what's out, never changes.
proof fn unpack(load: Inventory, is_opened: fn(Int) -> Bool, done: Int, measure: Measure) {
  require 0 <= done <= load.entries.size
  decreases done
  claim range_list(0, done).sum(at => set_aside(load, is_opened, at, measure))
      + out(load, is_opened, done, done, measure)
    == if is_opened(truck) { contents_weight(load, truck, 0, measure) } else { 0 }

  if done > 0 { unpack(load, is_opened, done - 1, measure) }
  contents_come_out(load, is_opened, done - 1, done, measure)
}

proof fn contents_come_out(
  load: Inventory,
  is_opened: fn(Int) -> Bool,
  at: Int,
  from: Int,
  measure: Measure,
) {
  require truck <= at < from <= load.entries.size
  decreases load.entries.size - from
  claim out(load, is_opened, at + 1, from, measure)
    == (if at == truck { 0 } else { out(load, is_opened, at, from, measure) })
      + (if is_opened(at) { contents_weight(load, at, from, measure) } else { 0 })

  if from < load.entries.size { contents_come_out(load, is_opened, at, from + 1, measure) }
}
