// Examples of `check`.
import server/scenarios { CommandResult, read_file, run_command, write_file }
import ../main { out_of_balance, run_on, with_examples }

with scenarios

test "check finds that the Brazilian report matches" {
  with_examples(() => {
    expect run_command("check brazil/chart.csv brazil/entries.csv")
      == CommandResult { stdout: "Lines that match the old report: 19 of 19\n" }
  })
}

test "check flags an entry that the old function drops, though every line matches" {
  with_examples(() => {
    write_file("entries", "account,debit,credit\n9.1,5,\n1.1.01,,5\n")
    expect run_command("check brazil/chart.csv entries") == CommandResult {
      exit_code: 1,
      stdout: "NO PLACE for 9.1: it isn't in the tree\nLines that match the old report: 19 of 19\n",
      stderr: "totals: the report has no place for 1 account\n",
    }
  })
}

test "check traces an entry that the old function counts, though the chart lacks it" {
  chart = "number,name\n1,Ativo\n1.1,Circulante\n"
  entries = "account,debit,credit\n1.1.3,5,\n1.1,2,\n"
  result = run_on("check chart entries", chart, entries)
  expect result.exit_code == 1
  expect result.stdout == """
    Number  Account, and why it differs   Old   New  Change
    1       Ativo                        7.00  2.00
              1.1.3 has no place                      -5.00
    1.1     Circulante                   7.00  2.00
              1.1.3 has no place                      -5.00

    NO PLACE for 1.1.3: it isn't in the tree
    Lines that match the old report: 0 of 2
    OUT OF BALANCE: debits exceed credits by 7.00

    """
}

test "check flags each unlisted account, and traces the one that the old function counts" {
  chart = """
    number,name
    1,Ativo
    1.1,Caixa
    3,Receitas

    """

  entries = """
    account,debit,credit
    1.1,20.00,
    3.7,,25.00
    9,5.00,

    """

  result = run_on("check chart entries", chart, entries)
  expect result.exit_code == 1
  expect result.stderr
    == "totals: the report has no place for 2 accounts, and 1 line differs from the old report\n"
  expect result.stdout == """
    Number  Account, and why it differs    Old   New  Change
    3       Receitas                     25.00  0.00
              3.7 has no place                        -25.00

    NO PLACE for 3.7: it isn't in the tree
    NO PLACE for 9: it isn't in the tree
    Lines that match the old report: 2 of 3

    """
}

test "check warns of a single cent, and old doesn't warn" {
  chart = "number;name\n1;Ativo\n1.1;Caixa\n2;Passivo\n2.1;Fornecedores\n"
  entries = "account;debit;credit\n1.1;500,00;\n2.1;;500,01\n"
  expect run_on("check chart entries", chart, entries) == CommandResult {
    exit_code: 1,
    stdout: """
      Lines that match the old report: 4 of 4
      OUT OF BALANCE: credits exceed debits by 0.01

      """,
    stderr: out_of_balance,
  }

  expect run_on("old chart entries", chart, entries) == CommandResult {
    stdout: """
      Number  Account       Balance
      1       Ativo          500.00
      1.1     Caixa          500.00
      2       Passivo        500.01
      2.1     Fornecedores   500.01

      """,
  }
}

const is_a_tree = "this is a tree, and check would ignore what it declares, so use compare"

test "check doesn't approve a tree that compare finds differences in" {
  with_examples(() => {
    tree = read_file("mexico/tree.csv") else panic("it's an example")
    write_file("tree", tree + "899,Por aclarar,line,600,debit,\n")
    expect run_command("compare tree mexico/entries.csv").stdout.ends_with(": 5 of 15\n")
    expect run_command("check tree mexico/entries.csv")
      == CommandResult { exit_code: 2, stderr: "totals: tree: {is_a_tree}\n" }
  })
}

test "check refuses exactly the charts with all of a tree's columns, and old and derive none" {
  declared: [(Str, Str); 4] = [
    ("when_reversed", ""),
    (" side ", "credit"),
    (`"parent"`, ""),
    ("kind", "section"),
  ]
  var header = "name,number,memo", row = "Caja,1,", missing = 0
  for (column, cell) in declared {
    if each(true, false) {
      header = "{column},{header}"
      row = "{cell},{row}"
    } else {
      missing += 1
    }
  }

  wider = "{header}\n{row}\n".replace(",", each(",", ";", "\t", "|"))
  plain = "number,name\n1,Caja\n"
  entries = "account,debit,credit\n1,5,5\n"
  expect run_on("check chart entries", wider, entries)
    == if missing == 0 {
      CommandResult { exit_code: 2, stderr: "totals: chart: {is_a_tree}\n" }
    } else {
      CommandResult { stdout: "Lines that match the old report: 1 of 1\n" }
    }

  expect run_on("old chart entries", wider, entries) == run_on("old chart entries", plain, entries)
  expect run_on("derive chart", wider) == run_on("derive chart", plain)
}
