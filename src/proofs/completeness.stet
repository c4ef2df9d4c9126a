// Proves that a printed total is marked incomplete exactly when a figure that it needs is missing.
// These claims look at the things themselves, and not at the counts that the totals keep.
import ../inventory { Inventory }
import ../shares { Mode }
import ../spec/rules { destination }
import ../spec/wording
import ../weight
import ./conservation

// Whether an entry has no figure, and no gross weight makes up for that.
pub spec fn lacks_figure(load: Inventory, at: Int) -> Bool {
  entry = load.entries.get(at) else return false
  entry.gross is none and entry.own is none and not rules.is_in_gross(load, at)
}

pub proof fn list_is_marked(load: Inventory, mode: Mode, list: Int) {
  claim wording.list_total(load, mode, list).contains("incomplete")
    == any at in 0..load.entries.size { destination(load, at) == list and lacks_figure(load, at) }

  count_is_positive(load, mode, list, load.entries.size)
  weight.total_is_marked(
    "  Total: ",
    rules.list_total(load, mode, list, load.entries.size, :known_grams),
    rules.list_total(load, mode, list, load.entries.size, :missing_figures),
  )
}

pub proof fn load_is_marked(load: Inventory) {
  claim wording.load_total(load).contains("incomplete")
    == any at in 0..load.entries.size { lacks_figure(load, at) }

  conservation.shares_add_up(load, :whole, :missing_figures)
  weight.total_is_marked(
    "Total: ",
    rules.contents_weight(load, rules.truck, 0, :known_grams),
    rules.contents_weight(load, rules.truck, 0, :missing_figures),
  )
}

proof fn count_is_positive(load: Inventory, mode: Mode, list: Int, count: Int) {
  require 0 <= count <= load.entries.size
  claim rules.list_total(load, mode, list, count, :missing_figures) >= 0
  claim (rules.list_total(load, mode, list, count, :missing_figures) > 0)
    == any at in 0..count { destination(load, at) == list and lacks_figure(load, at) }
}
