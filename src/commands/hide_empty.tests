// Examples of --hide-empty, in `report` and then in `trial`.
import server/scenarios { run_command }
import ../main { out_of_balance, run_on, with_examples }

with scenarios

const catalogue = """
  number,name,kind,parent,side,when_reversed
  100,Activo,section,,debit,
  102,Bancos,line,100,debit,
  102.1,Cheques,line,102,debit,202
  105,Clientes,line,100,debit,
  115.01.001,Inventario de mercancias en transito,line,100,debit,
  200,Pasivo,section,,credit,
  202,Acreedores,line,200,credit,
  400,Ingresos,section,,credit,
  401,Ventas,line,400,credit,
  402,Devoluciones,offset,400,debit,
  600,Gastos,section,,debit,

  """

test "report prints the empty rows unless it's asked not to" {
  entries = """
    date,account,debit,credit
    2027-01-05,105,500.00,
    2027-01-05,401,,500.00
    2027-01-20,102.1,500.00,
    2027-01-20,105,,500.00

    """

  result = run_on("report tree entries", catalogue, entries)
  expect result.exit_code == 0
  expect result.stderr == ""
  expect result.stdout == """
    Number      Account                                   Debits   Credits  Balance
    100         Activo                                  1,000.00    500.00   500.00  debit
    102           Bancos                                  500.00      0.00   500.00
    102.1           Cheques                               500.00      0.00   500.00
    105           Clientes                                500.00    500.00     0.00
    115.01.001    Inventario de mercancias en transito      0.00      0.00     0.00
    200         Pasivo                                      0.00      0.00     0.00  credit
    202           Acreedores                                0.00      0.00     0.00
    400         Ingresos                                    0.00    500.00   500.00  credit
    401           Ventas                                    0.00    500.00   500.00
    402           Devoluciones                              0.00      0.00     0.00  offset
    600         Gastos                                      0.00      0.00     0.00  debit
                Grand total                             1,000.00  1,000.00

    """
}

test "--hide-empty keeps a settled account, and leaves out one whose entry was undone" {
  entries = """
    date,account,debit,credit
    2027-01-05,105,500.00,
    2027-01-05,401,,500.00
    2027-01-20,102.1,500.00,
    2027-01-20,105,,500.00
    2027-01-21,402,30.00,
    2027-01-22,402,-30.00,

    """

  result = run_on("report --hide-empty tree entries", catalogue, entries)
  expect result.exit_code == 0
  expect result.stderr == ""
  expect result.stdout == """
    Number  Account        Debits   Credits  Balance
    100     Activo       1,000.00    500.00   500.00  debit
    102       Bancos       500.00      0.00   500.00
    102.1       Cheques    500.00      0.00   500.00
    105       Clientes     500.00    500.00     0.00
    400     Ingresos         0.00    500.00   500.00  credit
    401       Ventas         0.00    500.00   500.00
            Grand total  1,000.00  1,000.00

    """
}

test "--hide-empty leaves out the headings that a line has left" {
  entries = """
    date,account,debit,credit
    2027-01-05,600,1200.00,
    2027-01-05,102.1,,1200.00

    """

  result = run_on("report tree entries --hide-empty", catalogue, entries)
  expect result.exit_code == 0
  expect result.stderr == ""
  expect result.stdout == """
    Number  Account         Debits   Credits   Balance
    200     Pasivo            0.00  1,200.00  1,200.00  credit
    202       Acreedores      0.00  1,200.00  1,200.00
    102.1       Cheques       0.00  1,200.00  1,200.00  changed sides, from 102
    600     Gastos        1,200.00      0.00  1,200.00  debit
            Grand total   1,200.00  1,200.00

    """
}

test "--hide-empty still warns of books that don't balance" {
  entries = """
    date,account,debit,credit
    2027-01-05,105,500.00,
    2027-01-05,401,,499.99

    """

  result = run_on("report --hide-empty tree entries", catalogue, entries)
  expect result.exit_code == 1
  expect result.stderr == out_of_balance
  expect result.stdout == """
    Number  Account      Debits  Credits  Balance
    100     Activo       500.00     0.00   500.00  debit
    105       Clientes   500.00     0.00   500.00
    400     Ingresos       0.00   499.99   499.99  credit
    401       Ventas       0.00   499.99   499.99
            Grand total  500.00   499.99
    OUT OF BALANCE: debits exceed credits by 0.01

    """
}

test "--hide-empty keeps a flag whose amounts are all zero" {
  tree = "{catalogue}213,IVA,line,210,credit,\n"
  entries = "account,debit,credit\n899,5.00,\n899,-5.00,\n"
  result = run_on("report --hide-empty tree entries", tree, entries)
  expect result.exit_code == 1
  expect result.stderr == "totals: the report has no place for 2 accounts\n"
  expect result.stdout == """
    Number  Account      Debits  Credits  Balance
    213     IVA            0.00     0.00           NO PLACE: its parent, 210, isn't in the tree
    899                    0.00     0.00           NO PLACE: it isn't in the tree
            Grand total    0.00     0.00

    """
}

test "--hide-empty keeps the empty headings above a line that stays" {
  entries = "account,debit,credit\n102.1,30.00,\n102,-30.00,\n"
  result = run_on("report --hide-empty tree entries", catalogue, entries)
  expect result.exit_code == 0
  expect result.stdout == """
    Number  Account      Debits  Credits  Balance
    100     Activo         0.00     0.00     0.00  debit
    102       Bancos       0.00     0.00     0.00
    102.1       Cheques   30.00     0.00    30.00
            Grand total    0.00     0.00

    """
}

test "trial --hide-empty keeps a balance that's carried, but not a settled account" {
  entries = """
    date,account,debit,credit
    2026-12-05,105,500.00,
    2026-12-05,401,,500.00
    2026-12-20,102.1,500.00,
    2026-12-20,105,,500.00
    2027-01-10,600,80.00,
    2027-01-10,102.1,,80.00
    2027-02-01,402,20.00,
    2027-02-01,102.1,,20.00

    """

  result = run_on("trial --hide-empty tree entries 2027-01-01 2027-01-31", catalogue, entries)
  expect result.exit_code == 0
  expect result.stderr == ""
  expect result.stdout == """
    Trial balance from 2027-01-01 to 2027-01-31
    Number  Account       Opening  Debits  Credits  Moved   Closing
    100     Activo       500.00 D    0.00    80.00         420.00 D  debit
    102       Bancos     500.00 D    0.00    80.00         420.00 D
    102.1       Cheques  500.00 D    0.00    80.00         420.00 D
    400     Ingresos     500.00 C    0.00     0.00         500.00 C  credit
    401       Ventas     500.00 C    0.00     0.00         500.00 C
    600     Gastos         0.00     80.00     0.00          80.00 D  debit
            Grand total    0.00     80.00    80.00           0.00
    Entries after the period, left out: 2

    """
}

test "trial --hide-empty keeps the headings that a balance has left" {
  entries = """
    date,account,debit,credit
    2026-12-05,102.1,500.00,
    2026-12-05,401,,500.00
    2027-01-10,600,800.00,
    2027-01-10,102.1,,800.00

    """

  result = run_on("trial tree entries 1/1/2027 31/1/2027 --hide-empty", catalogue, entries)
  expect result.exit_code == 0
  expect result.stderr == ""
  expect result.stdout == """
    Trial balance from 2027-01-01 to 2027-01-31
    Number  Account        Opening  Debits  Credits     Moved   Closing
    100     Activo        500.00 D    0.00     0.00  500.00 C    0.00    debit
    102       Bancos      500.00 D    0.00     0.00  500.00 C    0.00
    200     Pasivo          0.00      0.00   800.00  500.00 D  300.00 C  credit
    202       Acreedores    0.00      0.00   800.00  500.00 D  300.00 C
    102.1       Cheques   500.00 D    0.00   800.00            300.00 C  changed sides, from 102
    400     Ingresos      500.00 C    0.00     0.00            500.00 C  credit
    401       Ventas      500.00 C    0.00     0.00            500.00 C
    600     Gastos          0.00    800.00     0.00            800.00 D  debit
            Grand total     0.00    800.00   800.00              0.00
    MOVED 102.1: from 102 to 202

    """
}

test "trial --hide-empty prints the titles and the grand total, if nothing else" {
  entries = """
    date,account,debit,credit
    2027-02-05,102.1,500.00,
    2027-02-05,401,,500.00

    """

  result = run_on("trial tree --hide-empty entries 2027-01-01 2027-01-31", catalogue, entries)
  expect result.exit_code == 0
  expect result.stderr == ""
  expect result.stdout == """
    Trial balance from 2027-01-01 to 2027-01-31
    Number  Account      Opening  Debits  Credits  Moved  Closing
            Grand total   0.00      0.00     0.00          0.00
    No entries before the period, so every Opening is 0.00
    Entries after the period, left out: 2

    """
}

test "trial --hide-empty keeps an empty flag, and the heading of a depreciated asset" {
  tree = """
    number,name,kind,parent,side,when_reversed
    100,Activo,section,,debit,
    102,Bancos,line,100,debit,
    150,Activo fijo,line,100,debit,
    153,Edificios,line,150,debit,
    154,Equipo,line,150,debit,
    171,Depreciación,offset,150,credit,
    300,Capital,section,,credit,

    """

  entries = """
    date,account,debit,credit
    2026-12-01,102,50.00,
    2026-12-01,300,,50.00
    2026-12-01,154,900.00,
    2026-12-01,171,,900.00
    2026-12-02,899,7.00,7.00

    """

  result = run_on("trial tree entries 2027-01-01 --hide-empty 2027-01-31", tree, entries)
  expect result.exit_code == 1
  expect result.stderr == "totals: the report has no place for 1 account\n"
  expect result.stdout == """
    Trial balance from 2027-01-01 to 2027-01-31
    Number  Account            Opening  Debits  Credits  Moved   Closing
    100     Activo             50.00 D    0.00     0.00          50.00 D  debit
    102       Bancos           50.00 D    0.00     0.00          50.00 D
    150       Activo fijo       0.00      0.00     0.00           0.00
    154         Equipo        900.00 D    0.00     0.00         900.00 D
    171         Depreciación  900.00 C    0.00     0.00         900.00 C  offset
    300     Capital            50.00 C    0.00     0.00          50.00 C  credit
    899                         0.00      0.00     0.00           0.00    NO PLACE: it isn't in the tree
            Grand total         0.00      0.00     0.00           0.00

    """
}

test "trial --hide-empty keeps an empty section for the sake of the lines far below it" {
  tree = """
    number,name,kind,parent,side,when_reversed
    100,Activo,section,,debit,
    105,Clientes,line,100,debit,
    150,Activo fijo,line,100,debit,
    154,Equipo,line,150,debit,
    171,Depreciacion,offset,150,credit,
    180,Anticipos,line,999,debit,
    200,Pasivo,section,,credit,
    300,Capital,section,,credit,
    600,Gastos,section,,debit,

    """

  entries = """
    date,account,debit,credit
    2022-01-10,154,800.00,
    2022-01-10,300,,800.00
    2026-12-31,600,800.00,
    2026-12-31,171,,800.00

    """

  result = run_on("trial tree entries 2027-01-01 2027-01-31 --hide-empty", tree, entries)
  expect result.exit_code == 1
  expect result.stderr == "totals: the report has no place for 1 account\n"
  expect result.stdout == """
    Trial balance from 2027-01-01 to 2027-01-31
    Number  Account            Opening  Debits  Credits  Moved   Closing
    100     Activo              0.00      0.00     0.00           0.00    debit
    150       Activo fijo       0.00      0.00     0.00           0.00
    154         Equipo        800.00 D    0.00     0.00         800.00 D
    171         Depreciacion  800.00 C    0.00     0.00         800.00 C  offset
    300     Capital           800.00 C    0.00     0.00         800.00 C  credit
    600     Gastos            800.00 D    0.00     0.00         800.00 D  debit
    180     Anticipos           0.00      0.00     0.00           0.00    NO PLACE: its parent, 999, isn't in the tree
            Grand total         0.00      0.00     0.00           0.00

    """
}

test "the other commands refuse --hide-empty" {
  with_examples(() => {
    result = run_command(
      each(
        "compare --hide-empty mexico/tree.csv mexico/entries.csv",
        "check brazil/chart.csv brazil/entries.csv --hide-empty",
        "old brazil/chart.csv --hide-empty brazil/entries.csv",
        "derive --hide-empty brazil/chart.csv",
      )
    )
    expect result.exit_code == 2 and result.stdout == "" and result.stderr.contains("--hide-empty")
  })
}

test "the help mentions --hide-empty" {
  result = run_on(each("--help", "report --help", "trial --help"))
  expect result.exit_code == 0 and result.stdout.contains("--hide-empty")
}
