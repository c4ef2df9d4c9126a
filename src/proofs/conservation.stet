// Proves that the entries' shares add up to what the load weighs, so that nothing is counted twice
// or lost.
//
// Picture unpacking the load in the file's order. Each step sets one thing aside, which adds its
// share to the total. If that's a weighed container that stays whole, its contents go with it, and
// otherwise they come loose. The total plus what's loose never changes. The `root` that's being
// unpacked is the truck, or one split container.
import ../inventory { Inventory }
import ../shares { Mode }
import ../spec/rules {
  Measure, contents_weight, full_weight, holder, is_in_gross, is_inside, is_split, share, truck,
}

pub proof fn shares_add_up(load: Inventory, mode: Mode, measure: Measure) {
  claim range_list(0, load.entries.size).sum(at => share(load, mode, at, measure))
    == contents_weight(load, truck, 0, measure)

  unpack(load, mode, truck, load.entries.size, measure)
}

// What a split container and everything inside it count comes to exactly its gross weight.
pub proof fn split_adds_up(load: Inventory, outer: Int) {
  require is_split(load, :split, outer)
  claim load.entries[outer].gross is some(gross)
    and gross
      == share(load, :split, outer, :known_grams)
        + range_list(0, load.entries.size).sum(at => if is_inside(load, at, outer) {
          share(load, :split, at, :known_grams)
        } else {
          0
        })

  unpack(load, :split, outer, load.entries.size, :known_grams)
}

// Whether a gross weight stands in for an entry. A split one does that only for missing figures.
spec fn is_absorbed(load: Inventory, mode: Mode, at: Int, measure: Measure) -> Bool {
  match measure {
    :known_grams => rules.is_in_whole(load, mode, at)
    :missing_figures => is_in_gross(load, at)
  }
}

spec fn is_within(load: Inventory, at: Int, root: Int) -> Bool {
  root == truck or is_inside(load, at, root)
}

// The shares of what's in `root`, among the first `done` entries.
spec fn set_aside(load: Inventory, mode: Mode, root: Int, done: Int, measure: Measure) -> Int {
  range_list(0, done)
    .sum(at => if is_within(load, at, root) { share(load, mode, at, measure) } else { 0 })
}

// What's loose in `root`, from position `from` on, once the first `done` entries have been set
// aside.
spec fn loose(
  load: Inventory,
  mode: Mode,
  root: Int,
  done: Int,
  from: Int,
  measure: Measure,
) -> Int {
  decreases max(load.entries.size - from, 0)

  if from >= load.entries.size { return 0 }
  is_loose = is_within(load, from, root)
    and holder(load, from) < done
    and not is_absorbed(load, mode, from, measure)
  (if is_loose { full_weight(load, from, measure) } else { 0 })
    + loose(load, mode, root, done, from + 1, measure)
}

// Whether the contents of the truck, or of a container, come loose.
spec fn opens(load: Inventory, mode: Mode, at: Int, measure: Measure) -> Bool {
  not is_absorbed(load, mode, at, measure)
    and (not rules.is_weighed(load, at) or (measure == :known_grams and is_split(load, mode, at)))
}

proof fn unpack(load: Inventory, mode: Mode, root: Int, done: Int, measure: Measure) {
  require truck <= root < done <= load.entries.size and opens(load, mode, root, measure)
  decreases done
  claim set_aside(load, mode, root, done, measure) + loose(load, mode, root, done, done, measure)
    == contents_weight(load, root, root + 1, measure)

  if done == root + 1 {
    root_is_loose(load, mode, root, done, measure)
  } else {
    unpack(load, mode, root, done - 1, measure)
    contents_come_loose(load, mode, root, done - 1, done, measure)
  }
}

proof fn root_is_loose(load: Inventory, mode: Mode, root: Int, from: Int, measure: Measure) {
  require truck <= root < from <= load.entries.size and opens(load, mode, root, measure)
  decreases load.entries.size - from
  claim loose(load, mode, root, root + 1, from, measure)
    == contents_weight(load, root, from, measure)

  if from < load.entries.size { root_is_loose(load, mode, root, from + 1, measure) }
}

proof fn contents_come_loose(
  load: Inventory,
  mode: Mode,
  root: Int,
  at: Int,
  from: Int,
  measure: Measure,
) {
  require truck <= root < at < from <= load.entries.size
  decreases load.entries.size - from
  claim loose(load, mode, root, at + 1, from, measure) - loose(load, mode, root, at, from, measure)
    == if is_within(load, at, root) and opens(load, mode, at, measure) {
      contents_weight(load, at, from, measure)
    } else {
      0
    }

  if from < load.entries.size { contents_come_loose(load, mode, root, at, from + 1, measure) }
}
