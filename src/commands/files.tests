// Examples of how the commands read their files, and refuse them. sheets.tests has the details.
import server/scenarios { CommandResult, run_command }
import ../main { run_on, with_examples }

with scenarios

test "a file that can't be used is named, and nothing is printed" {
  with_examples(() => {
    expect run_command("old brazil/chart.csv nothing")
      == CommandResult { exit_code: 2, stderr: "totals: nothing: no such file or folder\n" }
    expect run_command("old brazil/chart.csv brazil/chart.csv") == CommandResult {
      exit_code: 2,
      stderr: "totals: brazil/chart.csv: line 1: there's no column named account\n",
    }
  })
}

const cash_and_sales = """
  number,name,kind,parent,side,when_reversed
  1,Caja,section,,debit,
  4,Ventas,section,,credit,

  """

test "each file has its own separator, line endings and order of columns" {
  tree = "\u{feff}number|name|kind|parent|side|when_reversed\r\n"
    + "1|Depósitos|section||debit|\r\n4|Ventas|section||credit|\r\n"
  entries = "credit\tmemo\taccount\tdebit\tmemo\n"
    + "\ta, b; c\t 1\u{a0}\t1234.5\t\n1300\t\t4\t\t\n-65.50\t\t4\t\t"
  result = run_on("report tree entries", tree, entries)
  expect result.exit_code == 0
  expect result.stderr == ""
  expect result.stdout == """
    Number  Account        Debits   Credits   Balance
    1       Depósitos    1,234.50      0.00  1,234.50  debit
    4       Ventas           0.00  1,234.50  1,234.50  credit
            Grand total  1,234.50  1,234.50

    """
}

test "a missing column is named, with the line of the header" {
  entries = "  \naccount|debit|memo\n1|5|\n"
  expect run_on("report tree entries", cash_and_sales, entries) == CommandResult {
    exit_code: 2,
    stderr: "totals: entries: line 2: there's no column named credit\n",
  }
}

test ".500 is an amount, but 0.500 is refused" {
  entries = """
    account,debit,credit
    1,.500,
    4,,0.500

    """

  expect run_on("report tree entries", cash_and_sales, entries) == CommandResult {
    exit_code: 2,
    stderr: "totals: entries: credit: can't have a thousands mark or three decimal places, on line 3\n",
  }
}

test "a tree that contradicts itself is refused, with the account's line" {
  tree = """
    number,name,kind,parent,side,when_reversed
    150,Activo fijo,section,,debit,

    171,Depreciacion,line,150,credit,

    """

  entries = "date,account,debit,credit\n"
  expect run_on("trial tree entries 2027-01-01 2027-01-31", tree, entries) == CommandResult {
    exit_code: 2,
    stderr: "totals: tree: line 4: 171 isn't on its parent's side, so its kind has to be offset\n",
  }
}

const stray_quote =
  "a stray quote may have joined rows: a cell has a line break and a whole row's separators"

test "the rows between two stray quotes aren't taken for one cell" {
  rows = each("4,,100,\"\n1,70,,Otra\n4,,70,\"\n", "\"4,,100,\n1,70,,Otra\n4\",,70,\n")
  entries = "account,debit,credit,memo\n1,100,,Venta\n{rows}"
  expect run_on("report tree entries", cash_and_sales, entries)
    == CommandResult { exit_code: 2, stderr: "totals: entries: line 3: {stray_quote}\n" }
}

// This is a known limit, which README.md gives.
test "two stray quotes can be missed in a row that's shorter than the header" {
  entries = "account,debit,credit,memo,ref\n4,,100,\"\n1,70,,\",b\n"
  one_entry = "account,debit,credit\n4,,100\n"
  expect run_on("report tree entries", cash_and_sales, entries)
    == run_on("report tree entries", cash_and_sales, one_entry)
}

test "ditto marks in a chart don't cost it an account" {
  chart = "number;name\n1;Ativo\n1.1;Bancos\n1.2;\"\n1.3;\"\n2;Passivo\n"
  expect run_on("derive chart", chart)
    == CommandResult { exit_code: 2, stderr: "totals: chart: line 4: {stray_quote}\n" }
}

test "a memo may have a line break and a few separators, or many on one line" {
  entries = """
    account,debit,credit,memo
    1,100,,"Venta de enero,
    facturas 7, 8 y 9"
    4,,100,"Facturas 7, 8, 9, 10, 11"
    1,70.50,,Otra
    4,,70,Otra
    4,,.500,Redondeo

    """

  expect run_on("report tree entries", cash_and_sales, entries) == CommandResult {
    stdout: """
      Number  Account      Debits  Credits  Balance
      1       Caja         170.50     0.00   170.50  debit
      4       Ventas         0.00   170.50   170.50  credit
              Grand total  170.50   170.50

      """,
  }
}

test "blank rows above the header don't get a file refused" {
  chart = ";;\n  \nnumber;name;parent\n1;Ativo;\n1.1;Caixa;1\n3;Receitas;\n"
  entries = ",,\n\n , ,\naccount,debit,credit\n1.1,5,\n,,\n3,,5\n"
  expect run_on("check chart entries", chart, entries)
    == CommandResult { stdout: "Lines that match the old report: 3 of 3\n" }
}

test "blank rows above the header count toward a message's line number" {
  entries = ";;\n;;\naccount;debit;credit\n1;5,50;\n4;;cinco\n"
  result = run_on("report tree entries", ",,,,,\n{cash_and_sales}", entries)
  expect result.exit_code == 2 and result.stdout == ""
  expect result.stderr.starts_with("totals: entries: credit: ")
    and result.stderr.ends_with(", on line 5\n")
}
