// What's inside what.
part of rules

// Stands for the truck, which holds whatever is in no container.
pub const truck = -1

pub spec fn holder(load: Inventory, at: Int) -> Int { load.entries.get(at)?.container else truck }

// The containers around an entry, outermost first.
pub spec fn containers(load: Inventory, at: Int) -> [Int] {
  decreases max(at, 0)
  claim every outer in result { 0 <= outer < at }

  nearest = load.entries.get(at)?.container else return []
  containers(load, nearest) + [nearest]
}

// Whether `outer` is a container around an entry, at any depth.
pub spec fn is_inside(load: Inventory, at: Int, outer: Int) -> Bool {
  decreases max(at, 0)
  claim if result { 0 <= outer < at }

  nearest = load.entries.get(at)?.container else return false
  nearest == outer or is_inside(load, nearest, outer)
}
