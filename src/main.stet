// The command line: reads the files, runs one command, and chooses the exit code.
import cli
import io
import system
import ./layout
import ./legacy
import ./sheets

// Adds up account totals by a declared tree, and compares them with the old prefix-based ones.
data Options { command: Command }

type Command =
  | old(chart: cli.File, entries: cli.File)  // print the old Python function's subtotals

Options is cli.Cli { command as "COMMAND" }

data BadInput { message: Text }

fn load<T: Owned>(file: cli.File, parse: fn(Str) -> T fails sheets.BadSheet) -> T {
  text = io.read_text(file.path()) catch e { fail BadInput { message: "{e.unquoted()}" } }
  parse(text) catch e { fail BadInput { message: "{file}: {e.message}" } }
}

fn run(command: Command) -> Text {
  match command {
    :old(chart_file, entries_file) => {
      chart = load(chart_file, sheets.read_chart)
      entries = load(entries_file, sheets.read_entries)
      layout.old_report(chart, legacy.amounts(chart, entries))
    }
  }
}

fn complain(exit_code: u8, message: Str) -> u8 {
  io.report(exit_code, "totals: {system.unquoted_line(message)}")
}

fn main() -> u8 {
  options = cli.read<Options>("totals") catch e { return cli.report(e) }
  output = run(options.command) catch e {
    return match e {
      BadInput(problem) => complain(2, problem.message)
      legacy.LegacyFailed(problem) => complain(3, "the old function failed: {problem.reason}")
    }
  }

  io.write_stdout(output) catch e { return complain(3, "the output is incomplete: {e}") }
  0
}
