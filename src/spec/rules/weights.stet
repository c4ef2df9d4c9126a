// What things weigh, and which gross weights get a warning.
part of rules

// Known grams and missing figures add up by the same rules, so each rule is stated once for both.
pub type Measure = known_grams | missing_figures

pub spec fn of_total(total: Total, measure: Measure) -> Int {
  match measure {
    :known_grams => total.grams
    :missing_figures => total.missing
  }
}

pub spec fn of_figure(figure: Grams?, measure: Measure) -> Int {
  match measure {
    :known_grams => figure else 0
    :missing_figures => if figure is none { 1 } else { 0 }
  }
}

// What an entry weighs: its gross weight, or without one, its own weight plus its contents.
pub spec fn full_weight(load: Inventory, at: Int, measure: Measure) -> Int {
  decreases (max(load.entries.size - at, 0), 0)

  entry = load.entries.get(at) else return 0
  if entry.gross is not none { return of_figure(entry.gross, measure) }
  of_figure(entry.own, measure) + contents_weight(load, at, at + 1, measure)
}

// What the entries that are directly in `outer` weigh, from position `from` on.
pub spec fn contents_weight(load: Inventory, outer: Int, from: Int, measure: Measure) -> Int {
  decreases (max(load.entries.size - from, 0), 1)

  if from >= load.entries.size { return 0 }
  first = if holder(load, from) == outer { full_weight(load, from, measure) } else { 0 }
  first + contents_weight(load, outer, from + 1, measure)
}

pub spec fn is_fully_weighed(load: Inventory, at: Int) -> Bool {
  full_weight(load, at, :missing_figures) == 0
}

pub spec fn is_weighed(load: Inventory, at: Int) -> Bool { load.entries.get(at)?.gross is not none }

// Whether some container around an entry, at any depth, has a gross weight.
pub spec fn is_in_gross(load: Inventory, at: Int) -> Bool {
  decreases max(at, 0)

  outer = load.entries.get(at)?.container else return false
  load.entries[outer].gross is not none or is_in_gross(load, outer)
}

// The nearest container around an entry that has a gross weight, or else the truck.
pub spec fn nearest_weighed(load: Inventory, at: Int) -> Int {
  decreases max(at, 0)

  outer = load.entries.get(at)?.container else return truck
  if is_weighed(load, outer) { outer } else { nearest_weighed(load, outer) }
}

// A container's empty weight plus what each thing directly inside it weighs, in known grams.
pub spec fn recorded_parts(load: Inventory, at: Int) -> Int {
  (load.entries.get(at)?.own else 0) + contents_weight(load, at, at + 1, :known_grams)
}

pub spec fn is_too_light(load: Inventory, at: Int) -> Bool {
  load.entries.get(at)?.gross is some(gross) and gross < recorded_parts(load, at)
}

// The containers that get a warning, in the file's order.
pub spec fn warned(load: Inventory) -> [Int] {
  range_list(0, load.entries.size).filter(at => is_too_light(load, at))
}

pub spec fn has_no_warnings(load: Inventory) -> Bool {
  every at in 0..load.entries.size { not is_too_light(load, at) }
}
