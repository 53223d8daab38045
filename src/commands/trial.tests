// Examples of `trial`.
import server/scenarios { CommandResult }
import ../main { out_of_balance, run_on }

with scenarios

test "trial reads dates in any form and order, and leaves out later entries" {
  tree = """
    number;name;kind;parent;side;when_reversed
    1;Ativo;section;;debit;
    1.1;Caixa;line;1;debit;
    1.2;Veículos;line;1;debit;
    1.9;Depreciação;offset;1;credit;
    2;Capital;section;;credit;
    4;Despesas;section;;debit;

    """

  entries = """
    date;account;debit;credit
    01/03/2028;4;7,00;
    01/03/2028;9.9;;5,00
    29/02/2028;4;100,00;
    29/02/2028;1.9;;100,00
    2/1/2028;1.1;500,00;
    2/1/2028;1.2;6000,00;
    2/1/2028;2;;6500,00
    2028-01-31;4;100,00;
    2028-01-31;1.9;;100,00
    1/2/2028;4;40,50;
    1/2/2028;1.1;;40,50

    """

  result = run_on("trial tree entries 1/2/2028 29/02/2028", tree, entries)
  expect result.exit_code == 0
  expect result.stderr == ""
  expect result.stdout == """
    Trial balance from 2028-02-01 to 2028-02-29
    Number  Account           Opening  Debits  Credits  Moved     Closing
    1       Ativo          6,400.00 D    0.00   140.50         6,259.50 D  debit
    1.1       Caixa          500.00 D    0.00    40.50           459.50 D
    1.2       Veículos     6,000.00 D    0.00     0.00         6,000.00 D
    1.9       Depreciação    100.00 C    0.00   100.00           200.00 C  offset
    2       Capital        6,500.00 C    0.00     0.00         6,500.00 C  credit
    4       Despesas         100.00 D  140.50     0.00           240.50 D  debit
            Grand total        0.00    140.50   140.50             0.00
    Entries after the period, left out: 2

    """
}

const banks_tree = """
  number,name,kind,parent,side,when_reversed
  100,Activo,section,,debit,
  102,Bancos,line,100,debit,
  102.1,Cheques,line,102,debit,202
  102.10,Inversión,line,102,debit,202
  200,Pasivo,section,,credit,
  202,Acreedores,line,200,credit,
  300,Capital,section,,credit,
  600,Gastos,section,,debit,

  """

const banks_entries = """
  date,account,debit,credit
  2026-11-30,102.1,1000.00,
  2026-11-30,102.10,9000.00,
  2026-11-30,300,,10000.00
  2026-12-01,600,1400.00,
  2026-12-01,102.1,,1400.00
  2027-01-31,102.1,5000.00,
  2027-01-31,102.10,,5000.00

  """

test "trial shows the balance that an overdrawn bank took along" {
  result = run_on("trial tree entries 2026-12-01 2026-12-31", banks_tree, banks_entries)
  expect result.exit_code == 0
  expect result.stderr == ""
  expect result.stdout == """
    Trial balance from 2026-12-01 to 2026-12-31
    Number  Account            Opening    Debits   Credits       Moved      Closing
    100     Activo         10,000.00 D      0.00      0.00  1,000.00 C   9,000.00 D  debit
    102       Bancos       10,000.00 D      0.00      0.00  1,000.00 C   9,000.00 D
    102.10      Inversión   9,000.00 D      0.00      0.00               9,000.00 D
    200     Pasivo              0.00        0.00  1,400.00  1,000.00 D     400.00 C  credit
    202       Acreedores        0.00        0.00  1,400.00  1,000.00 D     400.00 C
    102.1       Cheques     1,000.00 D      0.00  1,400.00                 400.00 C  changed sides, from 102
    300     Capital        10,000.00 C      0.00      0.00              10,000.00 C  credit
    600     Gastos              0.00    1,400.00      0.00               1,400.00 D  debit
            Grand total         0.00    1,400.00  1,400.00                   0.00
    MOVED 102.1: from 102 to 202
    Entries after the period, left out: 2

    """
}

test "trial opens the next month as it closed, and the bank goes back" {
  result = run_on("trial tree entries 2027-01-01 2027-01-31", banks_tree, banks_entries)
  expect result.exit_code == 0
  expect result.stderr == ""
  expect result.stdout == """
    Trial balance from 2027-01-01 to 2027-01-31
    Number  Account            Opening    Debits   Credits     Moved      Closing
    100     Activo          9,000.00 D  5,000.00  5,000.00  400.00 C   8,600.00 D  debit
    102       Bancos        9,000.00 D  5,000.00  5,000.00  400.00 C   8,600.00 D
    102.1       Cheques       400.00 C  5,000.00      0.00             4,600.00 D
    102.10      Inversión   9,000.00 D      0.00  5,000.00             4,000.00 D
    200     Pasivo            400.00 C      0.00      0.00  400.00 D       0.00    credit
    202       Acreedores      400.00 C      0.00      0.00  400.00 D       0.00
    300     Capital        10,000.00 C      0.00      0.00            10,000.00 C  credit
    600     Gastos          1,400.00 D      0.00      0.00             1,400.00 D  debit
            Grand total         0.00    5,000.00  5,000.00                 0.00
    MOVED 102.1: from 202 to 102

    """
}

test "trial moves a pair and a section, but not a line that went along" {
  tree = """
    number,name,kind,parent,side,when_reversed
    100,Activo,section,,debit,
    102,Bancos,line,100,debit,
    113,IVA a favor,line,100,debit,213
    200,Pasivo,section,,credit,
    213,IVA por pagar,line,200,credit,113
    500,Resultado cambiario,section,,credit,600
    501,Diferencias,line,500,credit,
    600,Gastos,section,,debit,

    """

  entries = """
    date,account,debit,credit
    2026-12-20,102,150.00,
    2026-12-20,113,60.00,
    2026-12-20,213,,160.00
    2026-12-20,501,,50.00
    2027-01-15,113,,100.00
    2027-01-15,213,185.00,
    2027-01-15,501,80.00,
    2027-01-15,102,,165.00

    """

  result = run_on("trial tree entries 2027-01-15 2027-01-15", tree, entries)
  expect result.exit_code == 0
  expect result.stderr == ""
  expect result.stdout == """
    Trial balance from 2027-01-15 to 2027-01-15
    Number  Account                 Opening  Debits  Credits     Moved  Closing
    100     Activo                 210.00 D  185.00   165.00  220.00 C  10.00 D  debit
    102       Bancos               150.00 D    0.00   165.00            15.00 C
    213       IVA por pagar        160.00 C  185.00     0.00            25.00 D  changed sides, from 200
    200     Pasivo                 160.00 C    0.00   100.00  220.00 D  40.00 C  credit
    113       IVA a favor           60.00 D    0.00   100.00            40.00 C  changed sides, from 100
    600     Gastos                   0.00     80.00     0.00   50.00 C  30.00 D  debit
    500       Resultado cambiario   50.00 C   80.00     0.00            30.00 D  changed sides
    501         Diferencias         50.00 C   80.00     0.00            30.00 D
            Grand total              0.00    265.00   265.00             0.00
    MOVED 113: from 100 to 200
    MOVED 213: from 200 to 100
    MOVED 500: from the top to 600

    """
}

test "trial flags the accounts with no place" {
  tree = """
    number,name,kind,parent,side,when_reversed
    100,Activo,section,,debit,
    102,Bancos,line,100,debit,
    213,IVA por pagar,line,210,credit,
    300,Capital,section,,credit,

    """

  entries = """
    date,account,debit,credit
    2026-12-10,102,500.00,
    2026-12-10,899,30.00,
    2026-12-10,213,,80.00
    2026-12-10,300,,450.00
    2027-01-17,213,20.00,
    2027-01-17,102,,20.00

    """

  result = run_on("trial tree entries 2027-01-01 2027-01-31", tree, entries)
  expect result.exit_code == 1
  expect result.stderr == "totals: the report has no place for 2 accounts\n"
  expect result.stdout == """
    Trial balance from 2027-01-01 to 2027-01-31
    Number  Account         Opening  Debits  Credits  Moved   Closing
    100     Activo         500.00 D    0.00    20.00         480.00 D  debit
    102       Bancos       500.00 D    0.00    20.00         480.00 D
    300     Capital        450.00 C    0.00     0.00         450.00 C  credit
    213     IVA por pagar   80.00 C   20.00     0.00          60.00 C  NO PLACE: its parent, 210, isn't in the tree
    899                     30.00 D    0.00     0.00          30.00 D  NO PLACE: it isn't in the tree
            Grand total      0.00     20.00    20.00           0.00

    """
}

test "trial says so when it's given only one month's entries" {
  tree = """
    number,name,kind,parent,side,when_reversed
    100,Activo,section,,debit,
    102,Bancos,line,100,debit,
    102.10,Inversiones,line,102,debit,202
    200,Pasivo,section,,credit,
    202,Acreedores,line,200,credit,
    600,Gastos,section,,debit,

    """

  entries = """
    date,account,debit,credit
    2027-01-01,600,50000.00,
    2027-01-01,102.10,,50000.00
    2027-02-01,600,10.00,
    2027-02-01,202,,10.00

    """

  result = run_on("trial tree entries 2027-01-01 2027-01-31", tree, entries)
  expect result.exit_code == 0
  expect result.stderr == ""
  expect result.stdout == """
    Trial balance from 2027-01-01 to 2027-01-31
    Number  Account          Opening     Debits    Credits  Moved      Closing
    100     Activo            0.00         0.00       0.00              0.00    debit
    102       Bancos          0.00         0.00       0.00              0.00
    200     Pasivo            0.00         0.00  50,000.00         50,000.00 C  credit
    202       Acreedores      0.00         0.00  50,000.00         50,000.00 C
    102.10      Inversiones   0.00         0.00  50,000.00         50,000.00 C  changed sides, from 102
    600     Gastos            0.00    50,000.00       0.00         50,000.00 D  debit
            Grand total       0.00    50,000.00  50,000.00              0.00
    MOVED 102.10: from 102 to 202
    No entries before the period, so every Opening is 0.00
    Entries after the period, left out: 2

    """
}

const two_sections = """
  number,name,kind,parent,side,when_reversed
  100,Activo,section,,debit,
  300,Capital,section,,credit,

  """

const dated_entries = "date,account,debit,credit\n2027-01-10,100,5.00,\n2027-01-10,300,,5.00\n"
const real_day = "must be a real day, written as 2027-01-31 or 31/01/2027"

test "any earlier row is an entry before the period, even if it adds nothing" {
  rows = each("2026-12-31,100,,\n", "2026-12-31,100,5,\n2026-12-31,100,-5,\n", "1/1/0001,899,0,0\n")
  result = run_on("trial tree entries 2027-01-01 2027-01-31", two_sections, dated_entries + rows)
  expect result.stdout.contains("Grand total") and not result.stdout.contains("No entries")
}

test "trial warns of imbalances that cancel" {
  entries = """
    date,account,debit,credit
    2026-12-31,100,1250.00,
    2027-01-01,300,,1250.00
    2027-02-01,100,3.00,

    """

  result = run_on("trial tree entries 2027-01-01 2027-01-31", two_sections, entries)
  expect result.exit_code == 1
  expect result.stderr == out_of_balance
  expect result.stdout == """
    Trial balance from 2027-01-01 to 2027-01-31
    Number  Account         Opening  Debits   Credits  Moved     Closing
    100     Activo       1,250.00 D    0.00      0.00         1,250.00 D  debit
    300     Capital          0.00      0.00  1,250.00         1,250.00 C  credit
            Grand total  1,250.00 D    0.00  1,250.00             0.00
    Entries after the period, left out: 1
    OUT OF BALANCE before the period: debits exceed credits by 1,250.00
    OUT OF BALANCE in the period: credits exceed debits by 1,250.00

    """
}

test "trial refuses a bad row, even after the period" {
  (row, problem) = each(
    ("29/02/2027,100,1.00,", Text("date: {real_day}, on line 4")),
    ("28/02/2027,,1.00,", Text("account: can't be blank, on line 4")),
    (
      "28/02/2027,100,9999999999999999,",
      Text("line 4: the amounts add up to more than 10,000,000,000,000,000.00"),
    ),
  )
  expect run_on("trial tree entries 2027-01-01 2027-01-31", two_sections, "{dated_entries}{row}\n")
    == CommandResult { exit_code: 2, stderr: "totals: entries: {problem}\n" }
}

test "trial names the argument that it refuses" {
  (period, problem) = each(
    ("01/02/2027 31/01/2027", Text("FROM, 2027-02-01, is after TO, 2027-01-31")),
    ("2027-1-1 31/01/2027", Text("FROM: {real_day}")),
    ("01/01/2027 01/31/2027", Text("TO: {real_day}")),
  )
  expect run_on("trial tree entries {period}", two_sections, dated_entries)
    == CommandResult { exit_code: 2, stderr: "totals: {problem}\n" }
}
