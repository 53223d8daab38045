// Examples of `old`.
import server/scenarios { run_command, write_file }
import ../main { with_examples }

with scenarios

test "old prints the Python function's subtotals" {
  with_examples(() => {
    write_file("chart", "number,name\n1,Ativo\n1.2.01,Veículos\n2,Passivo\n")
    expect run_command("old chart brazil/entries.csv").stdout == """
      Number  Account      Balance
      1       Ativo     108,650.75
      1.2.01  Veículos   60,000.00
      2       Passivo    95,000.00

      """
  })
}
