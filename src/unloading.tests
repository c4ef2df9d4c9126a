import ./tests/helpers { read_inventory }

fn plan_for(text: Str) -> Plan {
  survey = Survey.new(read_inventory(text))
  plan(survey, :whole, shares.find(survey, :whole))
}

fn list_totals(text: Str) -> List<Total> { plan_for(text).lists.map(list => list.total) }

test "a weighed crate counts once, on its own list, wherever its contents go" {
  text = """
    crate A | room = Kitchen | gross = 40 kg
      item b | room = Study | weight = 3 kg
      item c | room = Study
    """
  expect list_totals(text) == [Total { grams: 40_000 }, Total {}, Total {}]
  expect plan_for(text).total == Total { grams: 40_000 }
}

test "the parts of a crate that wasn't weighed count where they go" {
  text = """
    crate A | empty = 5 kg
      item b | room = Kitchen | weight = 3 kg
      item c | room = Study
    """
  expect list_totals(text) == [Total { grams: 3000 }, Total { missing: 1 }, Total { grams: 5000 }]
  expect plan_for(text).total == Total { grams: 8000, missing: 1 }
}
