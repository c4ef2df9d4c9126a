// Works out where each entry goes and what it weighs, once, for all the steps that need to know.
import ./inventory { Inventory }
import ./proofs/mixed_containers { has_stray }
import ./spec/rules { Measure }
import ./weight { Total }

// Each list has an item for each of the load's entries.
pub type Survey {
  pub readonly load: read Inventory,
  // The position of its unloading list.
  pub readonly destinations: List<Size>,
  // Whether anything in it, at any depth, is on another list.
  pub readonly is_mixed: List<Bool>,
  pub readonly full_weights: List<Total>,
  pub readonly recorded_parts: List<i128>,
}
  claim rules.are_destinations(@load, @destinations)
  claim @is_mixed.size == @load.entries.size
  claim every at, is_mixed in @is_mixed { is_mixed == rules.is_mixed(@load, at) }
  claim @full_weights.size == @load.entries.size
  claim every at, total in @full_weights {
    every measure: Measure {
      rules.of_total(total, measure) == rules.full_weight(@load, at, measure)
    }
  }
  claim @recorded_parts.size == @load.entries.size
  claim every at, parts in @recorded_parts { parts == rules.recorded_parts(@load, at) }

pub fn Survey.new(load: Inventory) -> Survey {
  claim identical(result.load, load)

  destinations = find_destinations(load)
  weights = full_weights(load)
  Survey {
    load,
    is_mixed: find_mixed(load, destinations),
    destinations,
    recorded_parts: recorded_parts(load, weights),
    full_weights: weights,
  }
}

// Whether an entry gets a warning.
pub fn Survey.is_too_light(self, at: Size) -> Bool {
  @load.entries[at].gross is some(gross) and gross < @recorded_parts[at]
}

fn find_destinations(load: Inventory) -> List<Size> {
  claim rules.are_destinations(load, result)

  var destinations = List<Size>()
  for entry in load.entries {
    inherited = if entry.container is some(outer) { destinations[outer] } else { load.rooms.size }
    destinations.push(entry.room else inherited)
  }

  destinations
}

fn find_mixed(load: Inventory, destinations: [Size]) -> List<Bool> {
  proved require rules.are_destinations(load, destinations)
  claim result.size == load.entries.size
  claim every at, is_mixed in result { is_mixed == rules.is_mixed(load, at) }

  var is_mixed = List.filled(load.entries.size, false)
  for at, entry in reverse load.entries {
    invariant every each, found in is_mixed { found == has_stray(load, each, max(at, each + 1)) }

    outer = entry.container else continue
    if is_mixed[at] or destinations[at] != destinations[outer] { is_mixed[outer] = true }
  }

  prove every at in 0..load.entries.size {
    has_stray(load, at, at + 1) == rules.is_mixed(load, at)
  } by {
    mixed_containers.strays_mix(load, at)
  }

  is_mixed
}

// Returns what each entry weighs with everything that's in it.
fn full_weights(load: Inventory) -> List<Total> {
  claim result.size == load.entries.size
  claim every at, total in result {
    every measure: Measure {
      rules.of_total(total, measure) == rules.full_weight(load, at, measure)
    }
  }

  var weights = load.entries.map(entry => Total.of(entry.gross else entry.own))

  // Contents come after their container, so going backward finishes them first.
  for at, entry in reverse load.entries {
    invariant every each, total in weights {
      every measure: Measure {
        rules.of_total(total, measure)
          == if load.entries[each].gross is none {
            rules.of_figure(load.entries[each].own, measure)
              + rules.contents_weight(load, each, max(at, each + 1), measure)
          } else {
            rules.of_figure(load.entries[each].gross, measure)
          }
      }
    }

    if entry.container is some(outer) and load.entries[outer].gross is none {
      weights[outer] = weights[outer].plus(weights[at])
    }
  }

  weights
}

spec fn are_full_weights(load: Inventory, weights: [Total]) -> Bool {
  weights.size == load.entries.size
    and every at, total in weights { total.grams == rules.full_weight(load, at, :known_grams) }
}

// Returns each entry's own weight plus what's directly in it, in grams. A missing figure adds
// nothing.
fn recorded_parts(load: Inventory, full_weights: [Total]) -> List<i128> {
  proved require are_full_weights(load, full_weights)
  claim result.size == load.entries.size
  claim every at, parts in result { parts == rules.recorded_parts(load, at) }

  var parts = load.entries.map(entry => Total.of(entry.own).grams)
  for at, entry in reverse load.entries {
    invariant every each, grams in parts {
      grams
        == (load.entries[each].own else 0)
          + rules.contents_weight(load, each, max(at, each + 1), :known_grams)
    }

    if entry.container is some(outer) { parts[outer] += full_weights[at].grams }
  }

  parts
}
