// Works out what things weigh.
import ./inventory { Inventory }
import ./weight { Total }

// Returns what each entry weighs with everything that's in it.
pub fn full_weights(load: Inventory) -> List<Total> {
  var weights = load.entries.map(entry => Total.of(entry.gross else entry.own))

  // Contents come after their container, so going backward finishes them first.
  for at, entry in reverse load.entries {
    if entry.container is some(outer) and load.entries[outer].gross is none {
      weights[outer] = weights[outer].plus(weights[at])
    }
  }

  weights
}
