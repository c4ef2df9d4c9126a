// unload [--split] [--heavy WEIGHT] [FILE]
import cli
import io
import ./inventory { Inventory }
import ./reader { Reader }
import ./report
import ./shares { Mode }
import ./syntax
import ./weight { Grams }

// Prints an unloading list for each room, from a nested moving inventory.
data Options {
  file: cli.FileOrDash?,  // the inventory, or standard input if it's - or left out
  split: Bool,  // count a weighed container's contents in their own rooms, and the pieces to carry
  // also list the pieces that weigh more than this, such as 25kg or "22.5 kg"; the last one counts
  heavy: List<Limit>,
}

Options is cli.Cli { file as "FILE", heavy as "--heavy WEIGHT" }

// The most that one person carries, as the command line gives it.
data Limit { grams: Grams }

Limit is Shown {
  fn text(self) -> Text { weight.text(@grams) }
}

Limit is FromText {
  misfit = "has to be a weight such as 25kg or \"22.5 kg\", with up to three decimals"

  fn read(text: Str) -> Limit? { Limit { grams: try syntax.read_weight(text) } }
}

fn read_inventory(path: Path?) -> Inventory {
  var input = Reader.new()
  io.reader_or_stdin(path).each_line(line => input.read(line))
  input.finish()
}

fn main() -> u8 {
  // An inventory that breaks the format gives no lists, and any other gives its own.
  claim before report.write(listed, _, _, _) {
    last Reader.finish returned accepted and identical(accepted, listed)
  }

  claim before report.write(_, chosen, heavy_limit, _) {
    last cli.read<Options> returned given
      and given.split == (chosen == :split)
      and given.heavy.last()?.grams == heavy_limit
  }

  claim (Reader.finish failed _) == (result == 1)
  claim if Reader.finish returned _ { result == 0 or result == 101 }
  claim if result == 0 {
    after Reader.finish(_) returned _ { report.write returned _ }
  }

  options = cli.read<Options>("unload") catch e { return cli.report(e) }
  load = read_inventory(options.file?.path()) catch e {
    match e {
      io.Error(reason) => return io.report(2, "unload: {reason}")
      reader.Invalid(invalid) => {
        for violation in invalid.violations { io.print_error("unload: {violation.message()}") }
        return 1
      }
    }
  }

  mode: Mode = if options.split { :split } else { :whole }

  // This is a List so that a bad weight is refused even if a good one follows it.
  limit = options.heavy.last()?.grams
  io.with_stdout(add => report.write(load, mode, limit, line => add("{line}\n"))) catch e {
    return io.report(101, "unload: the output is incomplete: {e}")
  }

  0
}
