// Decides which list each entry goes on, and what each list weighs.
import ./inventory { Inventory }
import ./proofs/conservation
import ./shares { Mode, Share }
import ./spec/rules { Measure }
import ./surveying { Survey }
import ./weight { Total }

pub data Row {
  // A position in the inventory's entries.
  entry: Size,
  share: Share,
}

pub data UnloadingList { rows: List<Row> = [], total: Total = Total {} }

pub data Plan {
  // One for each of the inventory's rooms, in the same order, and then one for things with no room.
  lists: List<UnloadingList>,
  total: Total,
}

// A list has just the entries that are bound for its room, in the file's order, and its total is
// their shares.
pub spec fn is_list_for(load: Inventory, mode: Mode, room: Int, list: UnloadingList) -> Bool {
  list.rows.map(row => row.entry) == rules.members(load, room)
    and every row in list.rows { shares.is_share_of(load, mode, row.entry, row.share) }
    and every measure: Measure {
      rules.of_total(list.total, measure)
        == rules.list_total(load, mode, room, load.entries.size, measure)
    }
}

pub fn plan(survey: Survey, mode: Mode, entry_shares: [Share]) -> Plan {
  proved require shares.are_shares_of(survey.load, mode, entry_shares)
  claim result.lists.size == survey.load.rooms.size + 1

  claim every room, list in result.lists { is_list_for(survey.load, mode, room, list) }

  // Nothing is left on the truck, or looked for twice.
  claim every at in 0..survey.load.entries.size {
    result.lists.sum(list => list.rows.count(row => row.entry == at)) == 1
  }

  // No weight is counted twice or lost, however the containers are split among rooms.
  claim every measure: Measure {
    result.lists.sum(list => rules.of_total(list.total, measure))
      == rules.of_total(result.total, measure)
  }

  claim every measure: Measure {
    rules.of_total(result.total, measure)
      == rules.contents_weight(survey.load, rules.truck, 0, measure)
  }

  load = survey.load
  var lists = List.filled(load.rooms.size + 1, UnloadingList {}), total = Total {}
  for at, share in entry_shares {
    invariant every measure: Measure {
      rules.of_total(total, measure)
        == range_list(0, at).sum(done => rules.share(load, mode, done, measure))
    }

    invariant every room, list in lists {
      list.rows.map(row => row.entry)
          == range_list(0, at).filter(done => rules.destination(load, done) == room)
        and every row in list.rows { shares.is_share_of(load, mode, row.entry, row.share) }
    }

    invariant every room, list in lists {
      every measure: Measure {
        rules.of_total(list.total, measure) == rules.list_total(load, mode, room, at, measure)
      }
    }

    invariant every entry in 0..entry_shares.size {
      lists.sum(list => list.rows.count(row => row.entry == entry))
        == if entry < at { 1 } else { 0 }
    }

    edit list = lists[survey.destinations[at]]
    list.rows.push(Row { entry: at, share })
    list.total = list.total.plus(share.total())
    total = total.plus(share.total())
  }

  proof conservation.shares_add_up(load, mode, :known_grams)
  proof conservation.shares_add_up(load, mode, :missing_figures)
  Plan { lists, total }
}
