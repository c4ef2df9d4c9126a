// These tests run the real main on a simulated machine.
import server/scenarios { CommandResult, run_command }

const lamp = "item Lamp | room = Study | weight = 2 kg\n"
const lamp_report = """
  Room: Study
    line  counted  what
       1     2 kg  item Lamp
    Total: 2 kg

  Whole load: 1 item, 0 cartons, 0 crates
  Total: 2 kg

  """

fn with_tool(scene: fn()) {
  scenarios.run(main, autostart: false, files: [("in", lamp)], scene)
}

test "the inventory comes from a file or from standard input" with scenarios {
  with_tool(() => {
    expect run_command("in") == CommandResult { stdout: lamp_report }
    expect run_command("", input: lamp) == CommandResult { stdout: lamp_report }
    expect run_command("-", input: lamp) == CommandResult { stdout: lamp_report }
  })
}

test "a byte-order mark, CR LF and a missing last newline are accepted" with scenarios {
  input = each("\u{feff}{lamp}", lamp.replace("\n", "\r\n"), lamp.replace("\n", ""))
  with_tool(() => {
    expect run_command("", input: input) == CommandResult { stdout: lamp_report }
  })
}

test "an empty inventory has no lists" with scenarios {
  with_tool(() => {
    expect run_command("", input: "")
      == CommandResult { stdout: "Whole load: 0 items, 0 cartons, 0 crates\nTotal: 0 kg\n" }
  })
}

test "violations are reported, and no list is printed" with scenarios {
  stderr = """
    unload: line 2: an item can't be inside the item on line 1
    unload: line 4: the crate has no name

    """
  with_tool(() => {
    expect run_command("", input: "{lamp}  item Bulb\n\ncrate\n")
      == CommandResult { exit_code: 1, stderr }
  })
}

test "a missing file or a wrong option exits with 2" with scenarios {
  with_tool(() => {
    expect run_command("x")
      == CommandResult { exit_code: 2, stderr: "unload: \"x\": no such file or folder\n" }
    expect run_command("--rooms").exit_code == 2
  })
}
