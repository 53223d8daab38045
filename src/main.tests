// These tests run the real main, and the real Python, on a simulated machine.
import server/scenarios { CommandResult, read_file, run_command, write_file }

with scenarios

const examples: [(Str, [u8])] = embed "../examples/"

// Runs a scene on a machine that has the folders of examples/.
pub fn with_examples(scene: fn()) {
  scenarios.run(main, autostart: false, files: examples, scene)
}

// Runs one command on a machine of its own. The command can name the file of accounts as `tree` or
// as `chart`, and the other as `entries`.
pub fn run_on(command: Str, accounts: Str = "", entries: Str = "") -> CommandResult {
  files: [(Str, [u8]); 3] = [("tree", accounts), ("chart", accounts), ("entries", entries)]
  var result = CommandResult {}
  scenarios.run(main, autostart: false, files: files, () => { result = run_command(command) })
  result
}

test "old prints the Python function's subtotals" {
  with_examples(() => {
    write_file("chart", "number,name\n1,Ativo\n1.2.01,Veículos\n2,Passivo\n")
    expect run_command("old chart brazil/entries.csv").stdout == """
      Number  Account      Balance
      1       Ativo     108,650.75
      1.2.01  Veículos   60,000.00
      2       Passivo    95,000.00

      """
  })
}

test "a file that can't be used is named, and nothing is printed" {
  with_examples(() => {
    expect run_command("old brazil/chart.csv nothing")
      == CommandResult { exit_code: 2, stderr: "totals: nothing: no such file or folder\n" }
    expect run_command("old brazil/chart.csv brazil/chart.csv") == CommandResult {
      exit_code: 2,
      stderr: "totals: brazil/chart.csv: line 1: there's no column named account\n",
    }
  })
}

test "derive prints a tree that report accepts" {
  with_examples(() => {
    tree = run_command("derive brazil/chart.csv").stdout
    expect tree.starts_with("number,name,kind,parent,side,when_reversed\n1,Ativo,section,,debit,\n")
    expect tree.contains("\n3.1.01,Vendas,line,3,credit,\n")
    write_file("tree", tree)
    result = run_command("report tree brazil/entries.csv")
    expect result.exit_code == 0 and result.stdout.contains(" 108,650.75  debit\n")
  })
}

test "check finds that the Brazilian report matches" {
  with_examples(() => {
    expect run_command("check brazil/chart.csv brazil/entries.csv")
      == CommandResult { stdout: "Lines that match the old report: 19 of 19\n" }
  })
}

test "check flags an entry that the old function drops, though every line matches" {
  with_examples(() => {
    write_file("entries", "account,debit,credit\n9.1,5,\n1.1.01,,5\n")
    expect run_command("check brazil/chart.csv entries") == CommandResult {
      exit_code: 1,
      stdout: "NO PLACE for 9.1: it isn't in the tree\nLines that match the old report: 19 of 19\n",
      stderr: "totals: the report has no place for 1 account\n",
    }
  })
}

test "check traces an entry that the old function counts, though the chart lacks it" {
  chart = "number,name\n1,Ativo\n1.1,Circulante\n"
  entries = "account,debit,credit\n1.1.3,5,\n1.1,2,\n"
  result = run_on("check chart entries", chart, entries)
  expect result.exit_code == 1
  expect result.stdout == """
    Number  Account, and why it differs   Old   New  Change
    1       Ativo                        7.00  2.00
              1.1.3 has no place                      -5.00
    1.1     Circulante                   7.00  2.00
              1.1.3 has no place                      -5.00

    NO PLACE for 1.1.3: it isn't in the tree
    Lines that match the old report: 0 of 2
    OUT OF BALANCE: debits exceed credits by 7.00

    """
}

pub const out_of_balance = "totals: the books are out of balance\n"

test "an export that lost its last row is out of balance" {
  with_examples(() => {
    whole = read_file("brazil/entries.csv") else panic("it's an example")
    write_file("entries", whole.trim_end().cut_last('\n').0)
    write_file("tree", run_command("derive brazil/chart.csv").stdout)
    result = run_command(
      each("report tree entries", "compare tree entries", "check brazil/chart.csv entries")
    )
    expect result.exit_code == 1 and result.stderr == out_of_balance
    expect result.stdout.ends_with("\nOUT OF BALANCE: debits exceed credits by 1,000.00\n")
  })
}

test "check warns of a single cent, and old doesn't warn" {
  chart = "number;name\n1;Ativo\n1.1;Caixa\n2;Passivo\n2.1;Fornecedores\n"
  entries = "account;debit;credit\n1.1;500,00;\n2.1;;500,01\n"
  expect run_on("check chart entries", chart, entries) == CommandResult {
    exit_code: 1,
    stdout: """
      Lines that match the old report: 4 of 4
      OUT OF BALANCE: credits exceed debits by 0.01

      """,
    stderr: out_of_balance,
  }

  expect run_on("old chart entries", chart, entries) == CommandResult {
    stdout: """
      Number  Account       Balance
      1       Ativo          500.00
      1.1     Caixa          500.00
      2       Passivo        500.01
      2.1     Fornecedores   500.01

      """,
  }
}

// 113 and 213 are a pair.
pub const iva_tree = """
  number,name,kind,parent,side,when_reversed
  100,Activo,section,,debit,
  102,Bancos,line,100,debit,
  110,Impuestos a favor,line,100,debit,
  113,IVA a favor,line,110,debit,213
  200,Pasivo,section,,credit,
  210,Impuestos por pagar,line,200,credit,
  213,IVA por pagar,line,210,credit,113

  """

test "the largest amounts can be reported and traced" {
  with_examples(() => {
    write_file("entries", "account,debit,credit\n102.10,,10000000000000000\n")
    result = run_command("report mexico/tree.csv entries")
    expect result.exit_code == 1 and result.stderr == out_of_balance
    expect result.stdout.ends_with(" credits exceed debits by 10,000,000,000,000,000.00\n")
    expect run_command("compare mexico/tree.csv entries").stdout
      .contains(" 20,000,000,000,000,000.00")
  })
}

test "a failure in the Python is reported, and isn't taken for a match" {
  with_examples(() => {
    legacy.Legacy.subtotals.answer_next(Map())
    expect run_command("check brazil/chart.csv brazil/entries.csv") == CommandResult {
      exit_code: 3,
      stderr: "totals: the old function failed: it gave no amount for 1\n",
    }
  })
}

const cash_and_sales = """
  number,name,kind,parent,side,when_reversed
  1,Caja,section,,debit,
  4,Ventas,section,,credit,

  """

const stray_quote =
  "a stray quote may have joined rows: a cell has a line break and a whole row's separators"

test "the rows between two stray quotes aren't taken for one cell" {
  rows = each("4,,100,\"\n1,70,,Otra\n4,,70,\"\n", "\"4,,100,\n1,70,,Otra\n4\",,70,\n")
  entries = "account,debit,credit,memo\n1,100,,Venta\n{rows}"
  expect run_on("report tree entries", cash_and_sales, entries)
    == CommandResult { exit_code: 2, stderr: "totals: entries: line 3: {stray_quote}\n" }
}

test "ditto marks in a chart don't cost it an account" {
  chart = "number;name\n1;Ativo\n1.1;Bancos\n1.2;\"\n1.3;\"\n2;Passivo\n"
  expect run_on("derive chart", chart)
    == CommandResult { exit_code: 2, stderr: "totals: chart: line 4: {stray_quote}\n" }
}

test "a memo may have a line break and a few separators, or many on one line" {
  entries = """
    account,debit,credit,memo
    1,100,,"Venta de enero,
    facturas 7, 8 y 9"
    4,,100,"Facturas 7, 8, 9, 10, 11"
    1,70.50,,Otra
    4,,70,Otra
    4,,.500,Redondeo

    """

  expect run_on("report tree entries", cash_and_sales, entries) == CommandResult {
    stdout: """
      Number  Account      Debits  Credits  Balance
      1       Caja         170.50     0.00   170.50  debit
      4       Ventas         0.00   170.50   170.50  credit
              Grand total  170.50   170.50

      """,
  }
}

const is_a_tree = "this is a tree, and check would ignore what it declares, so use compare"

test "check doesn't approve a tree that compare finds differences in" {
  with_examples(() => {
    tree = read_file("mexico/tree.csv") else panic("it's an example")
    write_file("tree", tree + "899,Por aclarar,line,600,debit,\n")
    expect run_command("compare tree mexico/entries.csv").stdout.ends_with(": 5 of 15\n")
    expect run_command("check tree mexico/entries.csv")
      == CommandResult { exit_code: 2, stderr: "totals: tree: {is_a_tree}\n" }
  })
}

test "check refuses exactly the charts with all of a tree's columns, and old and derive none" {
  declared: [(Str, Str); 4] = [
    ("when_reversed", ""),
    (" side ", "credit"),
    (`"parent"`, ""),
    ("kind", "section"),
  ]
  var header = "name,number,memo", row = "Caja,1,", missing = 0
  for (column, cell) in declared {
    if each(true, false) {
      header = "{column},{header}"
      row = "{cell},{row}"
    } else {
      missing += 1
    }
  }

  wider = "{header}\n{row}\n".replace(",", each(",", ";", "\t", "|"))
  plain = "number,name\n1,Caja\n"
  entries = "account,debit,credit\n1,5,5\n"
  expect run_on("check chart entries", wider, entries)
    == if missing == 0 {
      CommandResult { exit_code: 2, stderr: "totals: chart: {is_a_tree}\n" }
    } else {
      CommandResult { stdout: "Lines that match the old report: 1 of 1\n" }
    }

  expect run_on("old chart entries", wider, entries) == run_on("old chart entries", plain, entries)
  expect run_on("derive chart", wider) == run_on("derive chart", plain)
}

test "blank rows above the header don't get a file refused" {
  chart = ";;\n  \nnumber;name;parent\n1;Ativo;\n1.1;Caixa;1\n3;Receitas;\n"
  entries = ",,\n\n , ,\naccount,debit,credit\n1.1,5,\n,,\n3,,5\n"
  expect run_on("check chart entries", chart, entries)
    == CommandResult { stdout: "Lines that match the old report: 3 of 3\n" }
}

test "blank rows above the header count toward a message's line number" {
  entries = ";;\n;;\naccount;debit;credit\n1;5,50;\n4;;cinco\n"
  result = run_on("report tree entries", ",,,,,\n{cash_and_sales}", entries)
  expect result.exit_code == 2 and result.stdout == ""
  expect result.stderr.starts_with("totals: entries: credit: ")
    and result.stderr.ends_with(", on line 5\n")
}
