// Finds where a container's contents go on other lists than its own, so that the report can say so.
import ./inventory { Inventory }
import ./unloading { Plan }

pub data Splits {
  // For each entry, whether anything in it, at any depth, is on another list.
  is_mixed: List<Bool>,
  // For each list, how many of its things are in a gross weight that counts on another list.
  counted_elsewhere: List<Int>,
  // For each list, how many things on other lists are in a gross weight that counts on this one.
  counted_for_others: List<Int>,
}

pub fn find(load: Inventory, plan: Plan) -> Splits {
  var is_mixed = List.filled(load.entries.size, false)
  for at, entry in reverse load.entries {
    outer = entry.container else continue
    if is_mixed[at] or plan.destinations[at] != plan.destinations[outer] { is_mixed[outer] = true }
  }

  var counted_elsewhere = List.filled(plan.lists.size, 0)
  var counted_for_others = List.filled(plan.lists.size, 0)
  for at, list in plan.lists {
    for row in list.rows {
      if row.share is :included_in(weighed) and plan.destinations[weighed] != at {
        counted_elsewhere[at] += 1
        counted_for_others[plan.destinations[weighed]] += 1
      }
    }
  }

  Splits { is_mixed, counted_elsewhere, counted_for_others }
}
