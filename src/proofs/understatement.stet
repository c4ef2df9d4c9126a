// Proves that the load is never understated in silence. With no warnings, its total is at least all
// the items' weights and empty weights put together, however they're nested.
import ../inventory { Inventory }
import ../spec/rules { contents_weight, has_no_warnings, truck }
import ./unpacking { set_aside }

pub proof fn is_never_silent(load: Inventory) {
  claim if has_no_warnings(load) {
    contents_weight(load, truck, 0, :known_grams) >= own_weights(load, load.entries.size)
  }

  // Open everything. Unless a thing is too light, at least its own weight is set aside.
  unpacking.all_is_set_aside(load, _ => true, :known_grams)
  prove every at in 0..load.entries.size {
    if has_no_warnings(load) {
      (load.entries.get(at)?.own else 0) <= set_aside(load, _ => true, at, :known_grams)
    }
  }
}

// The recorded item weights and empty weights of the first `count` entries.
spec fn own_weights(load: Inventory, count: Int) -> Int {
  range_list(0, count).sum(at => load.entries.get(at)?.own else 0)
}
