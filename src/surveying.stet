// Works out where each entry goes, and keeps that with its weights from weighing.stet, for all the
// steps that need to know.
import ./inventory { Inventory }
import ./proofs/mixed_containers { has_stray }
import ./spec/rules { Measure }
import ./weighing
import ./weight { Total }

// Each list has an item for each of the load's entries.
pub type Survey {
  pub readonly load: read Inventory,
  // The position of its unloading list.
  pub readonly destinations: List<Size>,
  // Whether anything in it, at any depth, is on another list.
  pub readonly is_mixed: List<Bool>,
  pub readonly full_weights: List<Total>,
  pub readonly recorded_parts: List<i128>,
}
  claim rules.are_destinations(@load, @destinations)
  claim @is_mixed.size == @load.entries.size
  claim every at, is_mixed in @is_mixed { is_mixed == rules.is_mixed(@load, at) }
  claim @full_weights.size == @load.entries.size
  claim every at, total in @full_weights {
    every measure: Measure {
      rules.of_total(total, measure) == rules.full_weight(@load, at, measure)
    }
  }
  claim @recorded_parts.size == @load.entries.size
  claim every at, parts in @recorded_parts { parts == rules.recorded_parts(@load, at) }

pub fn Survey.new(load: Inventory) -> Survey {
  claim identical(result.load, load)

  destinations = find_destinations(load)
  weights = weighing.full_weights(load)
  Survey {
    load,
    is_mixed: find_mixed(load, destinations),
    destinations,
    recorded_parts: weighing.recorded_parts(load, weights),
    full_weights: weights,
  }
}

// Whether an entry gets a warning.
pub fn Survey.is_too_light(self, at: Size) -> Bool {
  @load.entries[at].gross is some(gross) and gross < @recorded_parts[at]
}

fn find_destinations(load: Inventory) -> List<Size> {
  claim rules.are_destinations(load, result)

  var destinations = List<Size>()
  for entry in load.entries {
    inherited = if entry.container is some(outer) { destinations[outer] } else { load.rooms.size }
    destinations.push(entry.room else inherited)
  }

  destinations
}

fn find_mixed(load: Inventory, destinations: [Size]) -> List<Bool> {
  proved require rules.are_destinations(load, destinations)
  claim result.size == load.entries.size
  claim every at, is_mixed in result { is_mixed == rules.is_mixed(load, at) }

  var is_mixed = List.filled(load.entries.size, false)
  for at, entry in reverse load.entries {
    invariant every each, found in is_mixed { found == has_stray(load, each, max(at, each + 1)) }

    outer = entry.container else continue
    if is_mixed[at] or destinations[at] != destinations[outer] { is_mixed[outer] = true }
  }

  prove every at in 0..load.entries.size {
    has_stray(load, at, at + 1) == rules.is_mixed(load, at)
  } by {
    mixed_containers.strays_mix(load, at)
  }

  is_mixed
}
