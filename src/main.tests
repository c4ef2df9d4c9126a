// Runs the real main on a simulated machine, to test the command line, the streams, the exit codes
// and README.md's example. Cases of what the report says belong in tests/report_*.tests.
import server/scenarios { CommandResult, run_command, write_file }
import ./tests/helpers { forbidden }

const lamp = "item Lamp | room = Study | weight = 2 kg\n"
const lamp_report = """
  Room: Study
    line  counted  what
       1     2 kg  item Lamp
    Total: 2 kg

  Whole load: 1 item, 0 cartons, 0 crates
  Total: 2 kg

  """

fn with_tool(scene: fn()) {
  scenarios.run(main, autostart: false, files: [("in", lamp)], scene)
}

test "the inventory comes from a file or from standard input" with scenarios {
  with_tool(() => {
    expect run_command("in") == CommandResult { stdout: lamp_report }
    expect run_command("", input: lamp) == CommandResult { stdout: lamp_report }
    expect run_command("-", input: lamp) == CommandResult { stdout: lamp_report }
  })
}

test "a byte-order mark, CR LF and a missing last newline are accepted" with scenarios {
  input = each("\u{feff}{lamp}", lamp.replace("\n", "\r\n"), lamp.replace("\n", ""))
  with_tool(() => {
    expect run_command("", input: input) == CommandResult { stdout: lamp_report }
  })
}

test "an untidy file is read as a tidy one would be" with scenarios {
  input = "\u{feff}item Sign|weight=1kg|room=No room\r\n"
    + "carton Box  #3 | gross = 4 kg\r\n"
    + "item Mat | room = NO   ROOM | weight = 0.5 kg"
  stdout = """
    Room: No room
      line  counted  what
         1     1 kg  item Sign
         3   0.5 kg  item Mat
      Total: 1.5 kg

    No room
      line  counted  what
         2     4 kg  carton Box #3  [gross weight]
      Total: 4 kg

    Whole load: 2 items, 1 carton, 0 crates
    Total: 5.5 kg

    """
  with_tool(() => {
    expect run_command("", input: input) == CommandResult { stdout }
  })
}

test "an empty inventory has no lists" with scenarios {
  with_tool(() => {
    expect run_command("", input: "")
      == CommandResult { stdout: "Whole load: 0 items, 0 cartons, 0 crates\nTotal: 0 kg\n" }
  })
}

test "a warning comes last on standard output, and the exit code is 0" with scenarios {
  move = """
    crate LV2 | empty = 110 kg | gross = 39.5 kg
      item Double bed | room = Bedroom | weight = 100 kg
      item Washing machine | room = Kitchen | weight = 71 kg
      carton Toys | room = Bedroom | gross = 9 kg

    """
  stdout = """
    Room: Bedroom
      line    counted  what
         2  in line 1  item Double bed  [weighs 100 kg; take from crate LV2 on line 1]
         4  in line 1  carton Toys  [gross weight 9 kg; take from crate LV2 on line 1]
      Total: 0 kg
      This leaves out 2 things above, weighed with a container on another list.

    Room: Kitchen
      line    counted  what
         3  in line 1  item Washing machine  [weighs 71 kg; take from crate LV2 on line 1]
      Total: 0 kg
      This leaves out 1 thing above, weighed with a container on another list.

    No room
      line    counted  what
         1    39.5 kg  crate LV2  [gross weight; holds things for other lists]
      Total: 39.5 kg
      This includes 3 things on other lists, weighed with a container on this one.

    Whole load: 2 items, 1 carton, 1 crate
    Total: 39.5 kg

    Check line 1: crate LV2 has a gross weight of 39.5 kg, but its recorded parts come to 290 kg.

    """
  with_tool(() => {
    write_file("move.txt", move)
    expect run_command("move.txt") == CommandResult { stdout }
  })
}

test "--split comes before or after the file" with scenarios {
  move = "crate LV1 | gross = 400 kg\n  item Piano | room = Lounge | weight = 210 kg\n"
  command = each("--split move.txt", "move.txt --split", "--split", "--split -", "- --split")
  with_tool(() => {
    write_file("move.txt", move)
    lines = run_command(command, input: move).stdout.lines()
    expect lines.filter(line => line.contains("Total"))
      == ["  Total: 210 kg", "  Total: 190 kg", "Total: 400 kg"]
  })
}

test "--split gives the README's example its rooms' own weights, and its pieces" with scenarios {
  move = """
    # A small move
    crate C1 | room = Kitchen | gross = 42.5 kg
      carton Pans | empty = 0.4 kg
        item Skillet | weight = 2.1 kg
      item Lamp | room = Study | weight = 2 kg
    carton Books | room = Study | empty = 0.5 kg
      item Atlas | weight = 3 kg
      item Diary
    item Bicycle | weight = 11 kg

    """
  stdout = """
    Room: Kitchen
      line  counted  what
         2    38 kg  crate C1  [rest of gross weight 42.5 kg; holds things for other lists]
         3   0.4 kg    carton Pans  [empty weight; with contents 2.5 kg]
         4   2.1 kg      item Skillet
      Total: 40.5 kg
      To carry: 1 piece
      Heaviest known: crate C1 on line 2, 42.5 kg as packed

    Room: Study
      line  counted  what
         5     2 kg  item Lamp  [take from crate C1 on line 2]
         6   0.5 kg  carton Books  [empty weight; with contents at least 3.5 kg (incomplete: 1 weight missing)]
         7     3 kg    item Atlas
         8  missing    item Diary
      Total: at least 5.5 kg (incomplete: 1 weight missing)
      To carry: 2 pieces, 1 not fully weighed
      Heaviest known: carton Books on line 6, at least 3.5 kg as packed

    No room
      line  counted  what
         9    11 kg  item Bicycle
      Total: 11 kg
      To carry: 1 piece
      Heaviest known: item Bicycle on line 9, 11 kg as packed

    Whole load: 5 items, 2 cartons, 1 crate
    Total: at least 57 kg (incomplete: 1 weight missing)

    """
  with_tool(() => {
    write_file("move.txt", move)
    expect run_command("move.txt --split") == CommandResult { stdout }
  })
}

test "a bad weight in a weighed crate is a violation with --split too" with scenarios {
  move = "crate A | gross = 20 kg\n  item Lamp | room = Den | weight = 2 lb\n"
  with_tool(() => {
    ran = run_command("--split", input: move)
    expect ran.exit_code == 1 and ran.stdout == "" and ran.stderr.starts_with("unload: line 2: ")
  })
}

test "--heavy comes before or after the file" with scenarios {
  move = """
    item Piano | room = Lounge | weight = 210 kg
    item Wardrobe | room = Bedroom
    carton Books | empty = 1 kg
      item Encyclopedia | weight = 29 kg
      item Diary
    item Stool | room = Lounge | weight = 4 kg

    """
  stdout = """
    Room: Lounge
      line  counted  what
         1   210 kg  item Piano
         6     4 kg  item Stool
      Total: 214 kg

    Room: Bedroom
      line  counted  what
         2  missing  item Wardrobe
      Total: at least 0 kg (incomplete: 1 weight missing)

    No room
      line  counted  what
         3     1 kg  carton Books  [empty weight; with contents at least 30 kg (incomplete: 1 weight missing)]
         4    29 kg    item Encyclopedia
         5  missing    item Diary
      Total: at least 30 kg (incomplete: 1 weight missing)

    Whole load: 5 items, 1 carton, 0 crates
    Total: at least 244 kg (incomplete: 2 weights missing)

    Heavy pieces, over 25 kg:
      line 1: item Piano, 210 kg, to Lounge
      line 3: carton Books, at least 30 kg, no room
      In all: 2 pieces, at least 240 kg (incomplete: 1 weight missing)
      Not fully weighed, so perhaps heavy too: 1 piece

    """
  command = each("--heavy 25kg", "--heavy 25kg move.txt", "move.txt --heavy '25.0 kg'")
  with_tool(() => {
    write_file("move.txt", move)
    expect run_command(command, input: move) == CommandResult { stdout }
  })
}

test "a missing or bad weight for --heavy exits with 2, and gives no report" with scenarios {
  given = each(
    "",
    "''",
    "25",
    "25 kg",
    "25lb",
    "-1kg",
    "1.2345kg",
    "9223372036854776kg",
    "in",
    "--split",
    "x --heavy 2kg",
  )
  with_tool(() => {
    ran = run_command("--heavy {given}", input: lamp)
    expect ran.exit_code == 2 and ran.stdout == "" and ran.stderr.contains("--heavy")
  })
}

test "the last --heavy counts" with scenarios {
  with_tool(() => {
    expect run_command("--heavy 1kg in --heavy 2kg").stdout
      == "{lamp_report}\nHeavy pieces, over 2 kg:\n  In all: 0 pieces, 0 kg\n"
  })
}

test "a piece that's only over an earlier --heavy isn't named" with scenarios {
  move = """
    item Chair | room = Hall | weight = 6 kg
    item Desk | room = Hall | weight = 40 kg

    """
  stdout = """
    Room: Hall
      line  counted  what
         1     6 kg  item Chair
         2    40 kg  item Desk
      Total: 46 kg

    Whole load: 2 items, 0 cartons, 0 crates
    Total: 46 kg

    Heavy pieces, over 30 kg:
      line 2: item Desk, 40 kg, to Hall
      In all: 1 piece, 40 kg

    """
  with_tool(() => {
    expect run_command("--heavy 5kg --heavy 30kg", input: move) == CommandResult { stdout }
  })
}

test "--help explains --split and --heavy" with scenarios {
  with_tool(() => {
    help = run_command("--help").stdout
    expect help.contains("--split         count a weighed container's contents")
    expect help.contains("--heavy WEIGHT  also list the pieces that weigh more than this")
  })
}

test "violations are reported, and no list is printed" with scenarios {
  stderr = """
    unload: line 2: an item can't be inside the item on line 1
    unload: line 4: the crate has no name

    """
  command = each("", "--split", "--heavy 25kg")
  with_tool(() => {
    expect run_command(command, input: "{lamp}  item Bulb\n\ncrate\n")
      == CommandResult { exit_code: 1, stderr }
  })
}

test "bad nesting exits with 1, and gives no report" with scenarios {
  (move, complaint) = each(
    (
      "carton Books\n  crate Small\n    item Atlas\n",
      "line 2: a crate can't be inside the carton on line 1",
    ),
    (
      "crate A\n    item Lamp\n  item Rug\n",
      "line 3: the indentation doesn't line up with any enclosing level",
    ),
  )
  with_tool(() => {
    expect run_command("", input: move)
      == CommandResult { exit_code: 1, stderr: "unload: {complaint}\n" }
  })
}

test "a direction mark in a pasted name is named, with its column" with scenarios {
  with_tool(() => {
    expect run_command("", input: "crate A | room = Lounge\n  item Sofa\u{200f} | weight = 40 kg\n")
      == CommandResult {
        exit_code: 1,
        stderr: "unload: line 2: {forbidden}: <U+200F> at column 12\n",
      }
  })
}

test "a comment's first forbidden character is named, and the byte-order mark has no column"
    with scenarios {
  with_tool(() => {
    write_file("move.txt", "\u{feff}# Café\u{7} and\u{200e}\nitem Lamp\n")
    expect run_command("move.txt") == CommandResult {
      exit_code: 1,
      stderr: "unload: line 1: {forbidden}: <U+0007> at column 7\n",
    }
  })
}

test "a byte-order mark has a column unless it begins the file" with scenarios {
  stderr = """
    unload: line 1: {forbidden}: <U+200E> at column 2
    unload: line 2: {forbidden}: <U+200E> at column 3

    """
  with_tool(() => {
    expect run_command("", input: "\u{feff}\u{feff}\u{200e}\r\n".repeat(2))
      == CommandResult { exit_code: 1, stderr }
  })
}

test "a missing file or a wrong option exits with 2" with scenarios {
  with_tool(() => {
    expect run_command("x")
      == CommandResult { exit_code: 2, stderr: "unload: \"x\": no such file or folder\n" }
    expect run_command("--rooms").exit_code == 2
  })
}
