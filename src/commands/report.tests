// Examples of `report`.
import server/scenarios { read_file, run_command, write_file }
import ../main { iva_tree, out_of_balance, run_on, with_examples }

with scenarios

test "report shows offsets, a line that changed sides and an account with no place" {
  with_examples(() => {
    result = run_command("report mexico/tree.csv mexico/entries.csv")
    expect result.exit_code == 1
    expect result.stderr == "totals: the report has no place for 1 account\n"
    expect result.stdout == """
      Number  Account                          Debits     Credits     Balance
      100     Activo                       335,000.50    8,000.00  327,000.50  debit
      102       Bancos                      95,000.50    3,000.00   92,000.50
      102.10      Cuenta de inversión       95,000.50    3,000.00   92,000.50
      150       Activo fijo                240,000.00    5,000.00  235,000.00
      154         Equipo de transporte     240,000.00        0.00  240,000.00
      171         Depreciación acumulada         0.00    5,000.00   -5,000.00  offset
      200     Pasivo                       200,000.00  240,750.00   40,750.00  credit
      202       Acreedores bancarios       200,000.00  240,750.00   40,750.00
      102.1       Cuenta de cheques        200,000.00  240,750.00   40,750.00  changed sides, from 102
      300     Capital contable                   0.00  200,000.00  200,000.00  credit
      400     Ingresos                       3,000.00   95,000.50   92,000.50  credit
      401       Ventas                           0.00   95,000.50   95,000.50
      402       Devoluciones sobre ventas    3,000.00        0.00   -3,000.00  offset
      600     Gastos                         5,000.00        0.00    5,000.00  debit
      899                                      750.00        0.00              NO PLACE: it isn't in the tree
              Grand total                  543,750.50  543,750.50

      """
  })
}

test "report succeeds once every account has a place" {
  with_examples(() => {
    tree = read_file("mexico/tree.csv") else panic("it's an example")
    write_file("tree", tree + "899,Por aclarar,line,600,debit,\n")
    result = run_command("report tree mexico/entries.csv")
    expect result.exit_code == 0 and result.stderr == "" and result.stdout.contains("5,750.00")
  })
}

test "a pair with normal balances stays where it's declared" {
  entries = "account,debit,credit\n102,100.00,\n113,60.00,\n213,,160.00\n"
  result = run_on("report tree entries", iva_tree, entries)
  expect result.exit_code == 0
  expect result.stderr == ""
  expect result.stdout == """
    Number  Account                Debits  Credits  Balance
    100     Activo                 160.00     0.00   160.00  debit
    102       Bancos               100.00     0.00   100.00
    110       Impuestos a favor     60.00     0.00    60.00
    113         IVA a favor         60.00     0.00    60.00
    200     Pasivo                   0.00   160.00   160.00  credit
    210       Impuestos por pagar    0.00   160.00   160.00
    213         IVA por pagar        0.00   160.00   160.00
            Grand total            160.00   160.00

    """
}

test "a line of a pair that has reversed stands beside the other" {
  entries = "account,debit,credit\n102,200.00,\n113,60.00,\n113,,100.00\n213,,160.00\n"
  result = run_on("report tree entries", iva_tree, entries)
  expect result.exit_code == 0
  expect result.stderr == ""
  expect result.stdout == """
    Number  Account                Debits  Credits  Balance
    100     Activo                 200.00     0.00   200.00  debit
    102       Bancos               200.00     0.00   200.00
    110       Impuestos a favor      0.00     0.00     0.00
    200     Pasivo                  60.00   260.00   200.00  credit
    210       Impuestos por pagar   60.00   260.00   200.00
    113         IVA a favor         60.00   100.00    40.00  changed sides, from 110
    213         IVA por pagar        0.00   160.00   160.00
            Grand total            260.00   260.00

    """
}

test "the lines of a pair trade places if both have reversed" {
  entries = "account,debit,credit\n102,15.00,\n113,,40.00\n213,25.00,\n"
  result = run_on("report tree entries", iva_tree, entries)
  expect result.exit_code == 0
  expect result.stderr == ""
  expect result.stdout == """
    Number  Account                Debits  Credits  Balance
    100     Activo                  40.00     0.00    40.00  debit
    102       Bancos                15.00     0.00    15.00
    110       Impuestos a favor     25.00     0.00    25.00
    213         IVA por pagar       25.00     0.00    25.00  changed sides, from 210
    200     Pasivo                   0.00    40.00    40.00  credit
    210       Impuestos por pagar    0.00    40.00    40.00
    113         IVA a favor          0.00    40.00    40.00  changed sides, from 110
            Grand total             40.00    40.00

    """
}

test "an overdraft goes along with the line that it reverses to, if that changes sides too" {
  tree = """
    number,name,kind,parent,side,when_reversed
    100,Activo,section,,debit,
    102,Bancos,line,100,debit,
    102.1,Cheques,line,102,debit,205
    107,Deudores,line,100,debit,205
    200,Pasivo,section,,credit,
    205,Acreedores,line,200,credit,107
    300,Capital,section,,credit,

    """

  entries = """
    account,debit,credit
    102,50.00,
    102.1,,100.00
    205,500.00,
    300,,450.00

    """

  result = run_on("report tree entries", tree, entries)
  expect result.exit_code == 0
  expect result.stderr == ""
  expect result.stdout == """
    Number  Account       Debits  Credits  Balance
    100     Activo        550.00   100.00   450.00  debit
    102       Bancos       50.00     0.00    50.00
    107       Deudores      0.00     0.00     0.00
    205       Acreedores  500.00   100.00   400.00  changed sides, from 200
    102.1       Cheques     0.00   100.00  -100.00  changed sides, from 102
    200     Pasivo          0.00     0.00     0.00  credit
    300     Capital         0.00   450.00   450.00  credit
            Grand total   550.00   550.00

    """
}

test "a pair with a missing parent is flagged, and so is a loop with a section" {
  tree = """
    number,name,kind,parent,side,when_reversed
    100,Activo,section,,debit,
    102,Bancos,line,100,debit,
    113,IVA a favor,line,100,debit,213
    120,Deudores,line,100,debit,300
    200,Pasivo,section,,credit,
    213,IVA por pagar,line,210,credit,113
    300,Capital,section,,credit,120

    """

  entries = "account,debit,credit\n102,100.00,\n113,60.00,\n213,,160.00\n"
  result = run_on("report tree entries", tree, entries)
  expect result.exit_code == 1
  expect result.stderr == "totals: the report has no place for 4 accounts\n"
  expect result.stdout == """
    Number  Account        Debits  Credits  Balance
    100     Activo         100.00     0.00   100.00  debit
    102       Bancos       100.00     0.00   100.00
    200     Pasivo           0.00     0.00     0.00  credit
    113     IVA a favor     60.00     0.00           NO PLACE: its when_reversed, 213, has no place
    120     Deudores         0.00     0.00           NO PLACE: its when_reversed, 300, has no place
    213     IVA por pagar    0.00   160.00           NO PLACE: its parent, 210, isn't in the tree
    300     Capital          0.00     0.00           NO PLACE: its when_reversed, 120, has no place
            Grand total    160.00   160.00

    """
}

test "an imbalance comes after the grand total, and a pair's zero balance stays" {
  entries = "account,debit,credit\n102,2500.00,\n213,,1250.50\n"
  result = run_on("report tree entries", iva_tree, entries)
  expect result.exit_code == 1
  expect result.stderr == out_of_balance
  expect result.stdout == """
    Number  Account                  Debits   Credits   Balance
    100     Activo                 2,500.00      0.00  2,500.00  debit
    102       Bancos               2,500.00      0.00  2,500.00
    110       Impuestos a favor        0.00      0.00      0.00
    113         IVA a favor            0.00      0.00      0.00
    200     Pasivo                     0.00  1,250.50  1,250.50  credit
    210       Impuestos por pagar      0.00  1,250.50  1,250.50
    213         IVA por pagar          0.00  1,250.50  1,250.50
            Grand total            2,500.00  1,250.50
    OUT OF BALANCE: debits exceed credits by 1,249.50

    """
}
