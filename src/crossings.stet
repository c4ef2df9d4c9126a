// Counts the things that are on one list and counted on another, so that the report can say so.
import ./inventory { Inventory }
import ./shares { Mode, Share }
import ./spec/rules
import ./surveying { Survey }

pub data Crossings {
  // For each list, how many of its things say "in line N" with N on another list.
  counted_elsewhere: List<Int>,
  // For each list, how many things on other lists say "in line N" with N on this one.
  counted_for_others: List<Int>,
}

pub fn find(survey: Survey, mode: Mode, entry_shares: [Share]) -> Crossings {
  proved require shares.are_shares_of(survey.load, mode, entry_shares)
  claim are_crossings_of(survey.load, mode, result)

  load = survey.load
  destinations = survey.destinations
  var counted_elsewhere = List.filled(load.rooms.size + 1, 0)
  var counted_for_others = List.filled(load.rooms.size + 1, 0)
  for at, share in entry_shares {
    invariant every list, count in counted_elsewhere {
      count == range_list(0, at).count(
        done => rules.destination(load, done) == list and rules.counted_on(load, mode, done) != list
      )
    }

    invariant every list, count in counted_for_others {
      count == range_list(0, at).count(
        done => rules.destination(load, done) != list and rules.counted_on(load, mode, done) == list
      )
    }

    if share is :weighed_with(weighed) and destinations[weighed] != destinations[at] {
      counted_elsewhere[destinations[at]] += 1
      counted_for_others[destinations[weighed]] += 1
    }
  }

  Crossings { counted_elsewhere, counted_for_others }
}

pub spec fn are_crossings_of(load: Inventory, mode: Mode, crossings: Crossings) -> Bool {
  crossings.counted_elsewhere.size == load.rooms.size + 1
    and crossings.counted_for_others.size == load.rooms.size + 1
    and every list, count in crossings.counted_elsewhere {
      count == rules.counted_elsewhere(load, mode, list)
    }
    and every list, count in crossings.counted_for_others {
      count == rules.counted_for_others(load, mode, list)
    }
}
