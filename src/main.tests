// Runs the real main, and the real Python, on a simulated machine. Each command's tests are in
// commands/. This file has what they share, and the tests that are about no one command.
import server/scenarios { CommandResult, read_file, run_command, write_file }

with scenarios

const examples: [(Str, [u8])] = embed "../examples/"

// Runs a scene on a machine that has the folders of examples/.
pub fn with_examples(scene: fn()) {
  scenarios.run(main, autostart: false, files: examples, scene)
}

// Runs one command on a machine of its own. The command can name the file of accounts as `tree` or
// as `chart`, and the other as `entries`.
pub fn run_on(command: Str, accounts: Str = "", entries: Str = "") -> CommandResult {
  files: [(Str, [u8]); 3] = [("tree", accounts), ("chart", accounts), ("entries", entries)]
  var result = CommandResult {}
  scenarios.run(main, autostart: false, files: files, () => { result = run_command(command) })
  result
}

pub const out_of_balance = "totals: the books are out of balance\n"

// 113 and 213 are a pair.
pub const iva_tree = """
  number,name,kind,parent,side,when_reversed
  100,Activo,section,,debit,
  102,Bancos,line,100,debit,
  110,Impuestos a favor,line,100,debit,
  113,IVA a favor,line,110,debit,213
  200,Pasivo,section,,credit,
  210,Impuestos por pagar,line,200,credit,
  213,IVA por pagar,line,210,credit,113

  """

test "an export that lost its last row is out of balance" {
  with_examples(() => {
    whole = read_file("brazil/entries.csv") else panic("it's an example")
    write_file("entries", whole.trim_end().cut_last('\n').0)
    write_file("tree", run_command("derive brazil/chart.csv").stdout)
    result = run_command(
      each("report tree entries", "compare tree entries", "check brazil/chart.csv entries")
    )
    expect result.exit_code == 1 and result.stderr == out_of_balance
    expect result.stdout.ends_with("\nOUT OF BALANCE: debits exceed credits by 1,000.00\n")
  })
}

test "the largest amounts can be reported and traced" {
  with_examples(() => {
    write_file("entries", "account,debit,credit\n102.10,,10000000000000000\n")
    result = run_command("report mexico/tree.csv entries")
    expect result.exit_code == 1 and result.stderr == out_of_balance
    expect result.stdout.ends_with(" credits exceed debits by 10,000,000,000,000,000.00\n")
    expect run_command("compare mexico/tree.csv entries").stdout
      .contains(" 20,000,000,000,000,000.00")
  })
}

test "a failure in the Python is reported, and isn't taken for a match" {
  with_examples(() => {
    legacy.Legacy.subtotals.answer_next(Map())
    expect run_command("check brazil/chart.csv brazil/entries.csv") == CommandResult {
      exit_code: 3,
      stderr: "totals: the old function failed: it gave no amount for 1\n",
    }
  })
}
