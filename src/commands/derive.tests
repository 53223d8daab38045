// Examples of `derive`.
import server/scenarios { run_command, write_file }
import ../main { with_examples }

with scenarios

test "derive prints a tree that report accepts" {
  with_examples(() => {
    tree = run_command("derive brazil/chart.csv").stdout
    expect tree.starts_with("number,name,kind,parent,side,when_reversed\n1,Ativo,section,,debit,\n")
    expect tree.contains("\n3.1.01,Vendas,line,3,credit,\n")
    write_file("tree", tree)
    result = run_command("report tree brazil/entries.csv")
    expect result.exit_code == 0 and result.stdout.contains(" 108,650.75  debit\n")
  })
}
