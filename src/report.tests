import ./helpers { credit, debit, tree_of }
import ./samples

test "accounts with no place are flagged, and count in the grand total" {
  tree = tree_of([
    "A,Activo,section,,debit,",
    "1,Caja,line,A,debit,",
    "2,Bancos,line,,debit,",
    "3,Sin uso,line,2,debit,",
  ])
  report = Report(tree, [debit("1", 100), credit("2", 20), debit("9", 3), credit("9", 3)])
  expect report.lines[0].total == Turnover { debits: 100 }
  expect report.grand_total == Turnover { debits: 103, credits: 23 }
  expect report.flags.map(flag => (flag.number, flag.amount)) == [
    ("2", Turnover { credits: 20 }),
    ("3", Turnover {}),
    ("9", Turnover { debits: 3, credits: 3 }),
  ]
}

test "an empty tree flags every account that has entries" {
  report = Report(tree_of([]), [debit("1", 5)])
  expect report.flags.size == 1 and report.grand_total == Turnover { debits: 5 }
}

test "renumbering changes no amount" (rows: samples.Rows, postings: List<samples.Posting>) {
  other = each(samples.Numbering.all)
  first = Report(samples.tree(rows, :brazilian), samples.entries(postings, :brazilian))
  second = Report(samples.tree(rows, other), samples.entries(postings, other))
  expect first.lines == second.lines and first.grand_total == second.grand_total
  expect first.flags.map(flag => flag.amount) == second.flags.map(flag => flag.amount)
}
