// Works out what each entry weighs with its contents, and what its recorded parts come to.
import ./inventory { Inventory }
import ./spec/rules { Measure }
import ./weight { Total }

// Returns what each entry weighs with everything that's in it.
pub fn full_weights(load: Inventory) -> List<Total> {
  claim result.size == load.entries.size
  claim every at, total in result {
    every measure: Measure {
      rules.of_total(total, measure) == rules.full_weight(load, at, measure)
    }
  }

  var weights = load.entries.map(entry => Total.of(entry.gross else entry.own))

  // Contents come after their container, so going backward finishes them first.
  for at, entry in reverse load.entries {
    invariant every each, total in weights {
      every measure: Measure {
        rules.of_total(total, measure)
          == if load.entries[each].gross is none {
            rules.of_figure(load.entries[each].own, measure)
              + rules.contents_weight(load, each, max(at, each + 1), measure)
          } else {
            rules.of_figure(load.entries[each].gross, measure)
          }
      }
    }

    if entry.container is some(outer) and load.entries[outer].gross is none {
      weights[outer] = weights[outer].plus(weights[at])
    }
  }

  weights
}

pub spec fn are_full_weights(load: Inventory, weights: [Total]) -> Bool {
  weights.size == load.entries.size
    and every at, total in weights { total.grams == rules.full_weight(load, at, :known_grams) }
}

// Returns each entry's own weight plus what's directly in it, in grams. A missing figure adds
// nothing.
pub fn recorded_parts(load: Inventory, full_weights: [Total]) -> List<i128> {
  proved require are_full_weights(load, full_weights)
  claim result.size == load.entries.size
  claim every at, parts in result { parts == rules.recorded_parts(load, at) }

  var parts = load.entries.map(entry => Total.of(entry.own).grams)
  for at, entry in reverse load.entries {
    invariant every each, grams in parts {
      grams
        == (load.entries[each].own else 0)
          + rules.contents_weight(load, each, max(at, each + 1), :known_grams)
    }

    if entry.container is some(outer) { parts[outer] += full_weights[at].grams }
  }

  parts
}
