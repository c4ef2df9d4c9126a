// Proves that the entries' shares add up to what the load weighs, so that nothing is counted twice
// or lost.
import ../inventory { Inventory }
import ../shares { Mode }
import ../spec/rules { Measure, contents_weight, is_inside, is_split, share, truck }
import ./unpacking { set_aside }

pub proof fn shares_add_up(load: Inventory, mode: Mode, measure: Measure) {
  claim range_list(0, load.entries.size).sum(at => share(load, mode, at, measure))
    == contents_weight(load, truck, 0, measure)

  // Open each container whose contents count for themselves. What's set aside of a thing is then
  // its share.
  unpacking.all_is_set_aside(load, at => counts_contents(load, mode, at, measure), measure)
  prove every at in 0..load.entries.size {
    share(load, mode, at, measure)
      == set_aside(load, each => counts_contents(load, mode, each, measure), at, measure)
  }
}

// What a split container and everything inside it count comes to exactly its gross weight.
pub proof fn split_adds_up(load: Inventory, outer: Int) {
  require is_split(load, :split, outer)
  claim load.entries[outer].gross is some(gross)
    and gross
      == share(load, :split, outer, :known_grams)
        + range_list(0, load.entries.size).sum(at => if is_inside(load, at, outer) {
          share(load, :split, at, :known_grams)
        } else {
          0
        })

  // Open the same containers, but only from `outer` inward. It never comes out itself, so what's
  // set aside of it is below zero, by the weight of its contents.
  unpacking.all_is_set_aside(load, at => counts_contents_in(load, outer, at), :known_grams)
  prove every at in 0..load.entries.size {
    (if is_inside(load, at, outer) { share(load, :split, at, :known_grams) } else { 0 })
      == set_aside(load, each => counts_contents_in(load, outer, each), at, :known_grams)
        + (if at == outer { contents_weight(load, outer, outer + 1, :known_grams) } else { 0 })
  }
}

// Whether no gross weight stands in for what's directly in a container, or in the truck. A split
// one stands in only for missing figures.
spec fn counts_contents(load: Inventory, mode: Mode, at: Int, measure: Measure) -> Bool {
  match measure {
    :known_grams => not rules.is_in_whole(load, mode, at)
      and (not rules.is_weighed(load, at) or is_split(load, mode, at))
    :missing_figures => not rules.is_in_gross(load, at) and not rules.is_weighed(load, at)
  }
}

// The same for known grams with --split, but only of `outer` and what's inside it.
spec fn counts_contents_in(load: Inventory, outer: Int, at: Int) -> Bool {
  (at == outer or is_inside(load, at, outer)) and counts_contents(load, :split, at, :known_grams)
}
