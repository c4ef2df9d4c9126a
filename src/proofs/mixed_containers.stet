// Proves that looking one level down at a time finds every container that holds something for
// another list.
import ../inventory { Inventory }
import ../spec/rules { destination, holder, is_inside, is_mixed }

// Whether something that's directly in `outer`, from position `from` on, is on another list or has
// a stray of its own.
pub spec fn has_stray(load: Inventory, outer: Int, from: Int) -> Bool {
  decreases max(load.entries.size - from, 0)

  if from >= load.entries.size { return false }
  is_stray = destination(load, from) != destination(load, outer) or has_stray(load, from, from + 1)
  (holder(load, from) == outer and is_stray) or has_stray(load, outer, from + 1)
}

pub proof fn strays_mix(load: Inventory, outer: Int) {
  require 0 <= outer < load.entries.size
  claim has_stray(load, outer, outer + 1) == is_mixed(load, outer)

  if has_stray(load, outer, outer + 1) { stray_is_inside(load, outer, outer + 1) }
  prove every at in 0..load.entries.size {
    if is_inside(load, at, outer) and destination(load, at) != destination(load, outer) {
      has_stray(load, outer, outer + 1)
    }
  } by {
    stray_is_found(load, at, outer)
  }
}

proof fn stray_is_inside(load: Inventory, outer: Int, from: Int) {
  require 0 <= outer < from and has_stray(load, outer, from)
  decreases max(load.entries.size - from, 0)
  claim is_mixed(load, outer)

  if has_stray(load, outer, from + 1) {
    stray_is_inside(load, outer, from + 1)
  } else if destination(load, from) == destination(load, outer) {
    stray_is_inside(load, from, from + 1)
    prove every at in 0..load.entries.size {
      if is_inside(load, at, from) { is_inside(load, at, outer) }
    }
  }
}

proof fn stray_is_found(load: Inventory, at: Int, outer: Int) {
  require is_inside(load, at, outer)
  require destination(load, at) != destination(load, outer) or has_stray(load, at, at + 1)
  decreases max(at, 0)
  claim has_stray(load, outer, outer + 1)

  nearest = holder(load, at)
  if destination(load, at) != destination(load, nearest) or has_stray(load, at, at + 1) {
    stray_from_earlier(load, nearest, nearest + 1, at)
  }

  if nearest != outer { stray_is_found(load, nearest, outer) }
}

proof fn stray_from_earlier(load: Inventory, outer: Int, from: Int, later: Int) {
  require from <= later and has_stray(load, outer, later)
  decreases later - from
  claim has_stray(load, outer, from)

  if from < later { stray_from_earlier(load, outer, from + 1, later) }
}
