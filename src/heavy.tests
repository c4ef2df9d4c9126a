// Which pieces are heavy or perhaps heavy, and what they weigh. The block's words are tested in
// tests/report_heavy.tests.
import ./tests/helpers { read_inventory }
import ./warnings

fn over_25_kg(text: Str) -> Heavy { find(Survey.new(read_inventory(text)), 25_000) }

fn alone(entry: Size) -> HeavyPiece { HeavyPiece { entry } }
fn inside(entry: Size, outer: Size) -> HeavyPiece { HeavyPiece { entry, outermost_heavy: outer } }

test "a piece is heavy if its known weight is more than the limit" {
  text = """
    item Desk | weight = 25 kg
    item Chest | weight = 25.001 kg
    carton Books
      item Atlases | weight = 26 kg
    carton Odds
      item Clock | weight = 25 kg
    item Ladder
    """
  expect over_25_kg(text) == Heavy {
    pieces: [alone(1), alone(2)],
    together: Total { grams: 51_001, missing: 1 },
    to_weigh: 2,
  }
}

test "what stays in its container isn't a piece, however heavy it is" {
  text = "crate A | room = Shed | gross = 95 kg\n item Anvil | weight = 50 kg\n item Drill"
  expect over_25_kg(text) == Heavy { pieces: [alone(0)], together: Total { grams: 95_000 } }
}

test "a heavy piece in another is named, and its weight isn't counted twice" {
  figure = each("gross = 100 kg", "empty = 39 kg")
  text = """
    crate A | room = Hall | {figure}
      carton B | empty = 1 kg
        item Safe | room = Study | weight = 60 kg
    item Washer | weight = 71 kg
    """
  expect over_25_kg(text)
    == Heavy { pieces: [alone(0), inside(2, 0), alone(3)], together: Total { grams: 171_000 } }
}

test "a figure that's missing in nested heavy pieces is missed once, or not at all in a gross weight" {
  contents = "\n carton B | room = Study\n  item Safe | weight = 60 kg"
  expect over_25_kg("crate A | empty = 9 kg{contents}")
    == Heavy { pieces: [alone(0), inside(1, 0)], together: Total { grams: 69_000, missing: 1 } }
  expect over_25_kg("crate A | gross = 80 kg{contents}")
    == Heavy { pieces: [alone(0), inside(1, 0)], together: Total { grams: 80_000 } }
}

test "a gross weight that's too light counts as recorded, and hides no heavy piece" {
  safe = "\n item Safe | room = Study | weight = 60 kg"
  expect over_25_kg("crate A | gross = 10 kg{safe}")
    == Heavy { pieces: [alone(1)], together: Total { grams: 60_000 }, in_doubt: 1 }
  expect over_25_kg("crate A | gross = 30 kg{safe}")
    == Heavy { pieces: [alone(0), inside(1, 0)], together: Total { grams: 30_000 } }
}

test "heavy pieces may together weigh more than any figure" {
  text = "item Moon | weight = 9223372036854775.807 kg\n".repeat(2)
  expect over_25_kg(text).together.describe() == "18446744073709551.614 kg"
}

test "a raised weight can raise a gross weight around it that gets no warning" {
  text = """
    crate A | empty = 10 kg | gross = 12 kg
      carton B | gross = 1.6 kg
        item Atlases | weight = 16 kg
    """
  expect over_25_kg(text) == Heavy { in_doubt: 1 }
}

test "a gross weight may be raised to more than any figure" {
  text = "crate A | gross = 1 kg" + "\n item Moon | weight = 9223372036854775.807 kg".repeat(2)
  expect over_25_kg(text) == Heavy { in_doubt: 1 }
}

// The pieces that are heavy once some blank in these lines is filled in, in a way that gets no
// warning. A blank is a field that ends with "=".
fn could_be_heavy(lines: [Text], limit: Grams) -> Set<Size> {
  var found = Set<Size>()
  for at, line in lines {
    if not line.ends_with("=") { continue }
    for grams in 0..=limit + 1 {
      var filled = copy lines
      filled[at] += " 0.{grams.zero_pad(3)} kg"
      load = without_blanks(filled)
      survey = Survey.new(load)
      if warnings.find(survey).is_empty() {
        found.extend(find(survey, limit).pieces.map(piece => piece.entry))
      }
    }
  }

  found
}

fn without_blanks(lines: [Text]) -> Inventory {
  read_inventory(
    lines.map(line => if line.ends_with("=") { line.cut_last('|').0 } else { line[..] }).join("\n")
  )
}

// This works out no bound, so it would catch a mistake that the rule and the model share.
test "with no warnings, a piece is perhaps heavy just when a missing figure could make it heavy" {
  lines: List<Text> = [
    "crate A {each("", "| gross = 0.002 kg", "| gross = 0.004 kg")} | empty ={each("", "0.001 kg")}",
    " item b | room = Hall | weight ={each("", "0.001 kg")}",
    " carton C {each("", "| room = Den")} {each("", "| gross = 0.002 kg")} | empty ={each("", "0.001 kg")}",
    "  item d {each("", "| room = Hall")} | weight ={each("", "0.001 kg")}",
  ]
  load = without_blanks(lines)
  survey = Survey.new(load)
  if not warnings.find(survey).is_empty() { return }

  for limit in 0..=4 {
    found = find(survey, limit)
    expect found.to_weigh
      == could_be_heavy(lines, limit).count(at => not found.pieces.any(piece => piece.entry == at))
  }
}
