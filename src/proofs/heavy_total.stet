// Proves that what the heavy pieces weigh together is a figure that the office can quote on. Their
// lines add up to it, and with no warnings, it's never more than the whole load, nor less than any
// one of them.
import ../inventory { Inventory }
import ../spec/rules {
  contents_weight, full_weight, heavy_total, holder, is_heavy, is_in_heavy, truck,
}
import ../spec/wording

// Whoever adds up the lines that have no note gets the known weight in `In all`.
pub proof fn lines_add_up(load: Inventory, limit: Int) {
  claim heavy_total(load, limit, load.entries.size, :known_grams)
    == rules.heavy_pieces(load, limit)
      .filter(at => wording.included_note(load, limit, at).size == 0)
      .sum(at => full_weight(load, at, :known_grams))
}

// Picture opening every container in the file's order, as understatement.stet does, but setting
// each heavy piece aside unopened.
pub proof fn is_never_overstated(load: Inventory, limit: Int) {
  claim if wording.warning_lines(load).size == 0 {
    heavy_total(load, limit, load.entries.size, :known_grams)
      <= contents_weight(load, truck, 0, :known_grams)
  }

  if rules.warned(load).size == 0 { open_all(load, limit, load.entries.size) }
}

// What's out, from position `from` on, once the first `done` entries have been dealt with.
spec fn out(load: Inventory, limit: Int, done: Int, from: Int) -> Int {
  decreases max(load.entries.size - from, 0)

  if from >= load.entries.size { return 0 }
  is_out = holder(load, from) < done and not is_in_heavy(load, limit, from)
  (if is_out { full_weight(load, from, :known_grams) } else { 0 })
    + out(load, limit, done, from + 1)
}

proof fn open_all(load: Inventory, limit: Int, done: Int) {
  require 0 <= done <= load.entries.size
  require every at in 0..done { not rules.is_too_light(load, at) }
  decreases done
  claim heavy_total(load, limit, done, :known_grams) + out(load, limit, done, done)
    <= contents_weight(load, truck, 0, :known_grams)

  if done == 0 {
    truck_is_out(load, limit, 0)
  } else {
    open_all(load, limit, done - 1)
    contents_come_out(load, limit, done - 1, done)
  }
}

proof fn truck_is_out(load: Inventory, limit: Int, from: Int) {
  require 0 <= from <= load.entries.size
  decreases load.entries.size - from
  claim out(load, limit, 0, from) == contents_weight(load, truck, from, :known_grams)

  if from < load.entries.size { truck_is_out(load, limit, from + 1) }
}

proof fn contents_come_out(load: Inventory, limit: Int, at: Int, from: Int) {
  require 0 <= at < from <= load.entries.size
  decreases load.entries.size - from
  claim out(load, limit, at + 1, from) - out(load, limit, at, from)
    == if is_heavy(load, limit, at) or is_in_heavy(load, limit, at) {
      0
    } else {
      contents_weight(load, at, from, :known_grams)
    }

  if from < load.entries.size { contents_come_out(load, limit, at, from + 1) }
}

pub proof fn is_never_understated(load: Inventory, limit: Int, at: Int) {
  require 0 <= at < load.entries.size
  claim if wording.warning_lines(load).size == 0 and is_heavy(load, limit, at) {
    heavy_total(load, limit, load.entries.size, :known_grams) >= full_weight(load, at, :known_grams)
  }

  if rules.warned(load).size == 0 and is_heavy(load, limit, at) {
    is_in_total(load, limit, at, load.entries.size)
  }
}

proof fn is_in_total(load: Inventory, limit: Int, at: Int, count: Int) {
  require 0 <= at < count <= load.entries.size
  require every each in 0..count { not rules.is_too_light(load, each) }
  require is_heavy(load, limit, at) or is_in_heavy(load, limit, at)
  decreases at
  claim heavy_total(load, limit, count, :known_grams) >= full_weight(load, at, :known_grams)

  prove every each in 0..count { full_weight(load, each, :known_grams) >= 0 } by {
    is_not_negative(load, each, each + 1)
  }

  if is_in_heavy(load, limit, at) {
    outer = holder(load, at)
    is_in_total(load, limit, outer, count)
    is_in_contents(load, at, outer + 1)
  }
}

proof fn is_in_contents(load: Inventory, at: Int, from: Int) {
  require 0 <= from <= at < load.entries.size
  decreases at - from
  claim contents_weight(load, holder(load, at), from, :known_grams)
    >= full_weight(load, at, :known_grams)

  is_not_negative(load, from, from + 1)
  if from < at { is_in_contents(load, at, from + 1) }
}

proof fn is_not_negative(load: Inventory, outer: Int, from: Int) {
  require 0 <= from <= load.entries.size
  decreases load.entries.size - from
  claim contents_weight(load, outer, from, :known_grams) >= 0

  if from < load.entries.size {
    is_not_negative(load, from, from + 1)
    is_not_negative(load, outer, from + 1)
  }
}
