// Proves that what the heavy pieces weigh together is a figure that the office can quote on. Their
// lines add up to it, and with no warnings, it's never more than the whole load, nor less than any
// one of them.
import ../inventory { Inventory }
import ../spec/rules {
  contents_weight, full_weight, has_no_warnings, heavy_total, holder, is_heavy, is_in_heavy, truck,
}
import ../spec/wording
import ./unpacking

// Whoever adds up the lines that have no note gets the known weight in `In all`.
pub proof fn lines_add_up(load: Inventory, limit: Int) {
  claim heavy_total(load, limit, load.entries.size, :known_grams)
    == rules.heavy_pieces(load, limit)
      .filter(at => wording.included_note(load, limit, at).size == 0)
      .sum(at => full_weight(load, at, :known_grams))
}

pub proof fn is_never_overstated(load: Inventory, limit: Int) {
  claim if has_no_warnings(load) {
    heavy_total(load, limit, load.entries.size, :known_grams)
      <= contents_weight(load, truck, 0, :known_grams)
  }

  // Open all but the heavy pieces and what's in them, so that each outermost one is set aside
  // whole. What's set aside of anything else isn't below zero, unless it's too light.
  unpacking.all_is_set_aside(load, at => is_outside_heavy(load, limit, at), :known_grams)
}

spec fn is_outside_heavy(load: Inventory, limit: Int, at: Int) -> Bool {
  at == truck or not (is_heavy(load, limit, at) or is_in_heavy(load, limit, at))
}

pub proof fn is_never_understated(load: Inventory, limit: Int, at: Int) {
  require 0 <= at < load.entries.size
  claim if has_no_warnings(load) and is_heavy(load, limit, at) {
    heavy_total(load, limit, load.entries.size, :known_grams) >= full_weight(load, at, :known_grams)
  }

  if has_no_warnings(load) and is_heavy(load, limit, at) {
    is_in_total(load, limit, at, load.entries.size)
  }
}

proof fn is_in_total(load: Inventory, limit: Int, at: Int, count: Int) {
  require 0 <= at < count <= load.entries.size
  require has_no_warnings(load)
  require is_heavy(load, limit, at) or is_in_heavy(load, limit, at)
  decreases at
  claim heavy_total(load, limit, count, :known_grams) >= full_weight(load, at, :known_grams)

  prove every each in 0..count { full_weight(load, each, :known_grams) >= 0 } by {
    is_not_negative(load, each, each + 1)
  }

  if is_in_heavy(load, limit, at) {
    outer = holder(load, at)
    is_in_total(load, limit, outer, count)
    is_in_contents(load, at, outer + 1)
  }
}

proof fn is_in_contents(load: Inventory, at: Int, from: Int) {
  require 0 <= from <= at < load.entries.size
  decreases at - from
  claim contents_weight(load, holder(load, at), from, :known_grams)
    >= full_weight(load, at, :known_grams)

  is_not_negative(load, from, from + 1)
  if from < at { is_in_contents(load, at, from + 1) }
}

proof fn is_not_negative(load: Inventory, outer: Int, from: Int) {
  require 0 <= from <= load.entries.size
  decreases load.entries.size - from
  claim contents_weight(load, outer, from, :known_grams) >= 0

  if from < load.entries.size {
    is_not_negative(load, from, from + 1)
    is_not_negative(load, outer, from + 1)
  }
}
