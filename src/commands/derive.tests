// Examples of `derive`.
import server/scenarios { run_command, write_file }
import ../main { run_on, with_examples }

with scenarios

test "derive prints a tree that report accepts" {
  with_examples(() => {
    tree = run_command("derive brazil/chart.csv").stdout
    expect tree.starts_with("number,name,kind,parent,side,when_reversed\n1,Ativo,section,,debit,\n")
    expect tree.contains("\n3.1.01,Vendas,line,3,credit,\n")
    write_file("tree", tree)
    result = run_command("report tree brazil/entries.csv")
    expect result.exit_code == 0 and result.stdout.contains(" 108,650.75  debit\n")
  })
}

test "derive takes the longest listed prefix, so it puts 1.10 under 1.1" {
  chart = """
    number;name
    1.1;Caixa, bancos
    1;Ativo
    1.10;Estoque
    3.1.01;Vendas
    3;Receitas
    4.2;Aluguel

    """

  result = run_on("derive chart", chart)
  expect result.exit_code == 0
  expect result.stderr == ""
  expect result.stdout == """
    number,name,kind,parent,side,when_reversed
    1.1,"Caixa, bancos",line,1,debit,
    1,Ativo,section,,debit,
    1.10,Estoque,line,1.1,debit,
    3.1.01,Vendas,line,3,credit,
    3,Receitas,section,,credit,
    4.2,Aluguel,section,,debit,

    """
}
