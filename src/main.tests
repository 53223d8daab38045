// These tests run the real main, and the real Python, on a simulated machine.
import server/scenarios { CommandResult, run_command, write_file }

const examples: [(Str, [u8])] = embed "../examples/"

fn with_examples(scene: fn()) {
  scenarios.run(main, autostart: false, files: examples, scene)
}

test "old prints the Python function's subtotals" with scenarios {
  with_examples(() => {
    write_file("chart", "number,name\n1,Ativo\n1.2.01,Veículos\n2,Passivo\n")
    expect run_command("old chart brazil/entries.csv").stdout == """
      Number  Account      Balance
      1       Ativo     108,650.75
      1.2.01  Veículos   60,000.00
      2       Passivo    95,000.00

      """
  })
}

test "a file that can't be used is named, and nothing is printed" with scenarios {
  with_examples(() => {
    expect run_command("old brazil/chart.csv nothing")
      == CommandResult { exit_code: 2, stderr: "totals: nothing: no such file or folder\n" }
    expect run_command("old brazil/chart.csv brazil/chart.csv") == CommandResult {
      exit_code: 2,
      stderr: "totals: brazil/chart.csv: line 1: there's no column named account\n",
    }
  })
}
