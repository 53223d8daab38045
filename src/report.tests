import ./helpers { credit, debit, tree_of }

test "accounts with no place are flagged, and count in the grand total" {
  tree = tree_of([
    "A,Activo,section,,debit,",
    "1,Caja,line,A,debit,",
    "2,Bancos,line,,debit,",
    "3,Sin uso,line,2,debit,",
  ])
  report = Report(tree, [debit("1", 100), credit("2", 20), debit("9", 3), credit("9", 3)])
  expect report.lines[0].total == Turnover { debits: 100 }
  expect report.grand_total == Turnover { debits: 103, credits: 23 }
  expect report.flags.map(flag => (flag.number, flag.amount)) == [
    ("2", Turnover { credits: 20 }),
    ("3", Turnover {}),
    ("9", Turnover { debits: 3, credits: 3 }),
  ]
}

test "a line of a pair goes by its subtotal, with another account that has reversed into it" {
  tree = tree_of([
    "A,Activo,section,,debit,",
    "P,Pasivo,section,,credit,",
    "1,Bancos,line,A,debit,2",
    "2,Préstamos,line,P,credit,1",
    "3,Cheques,line,A,debit,2",
  ])

  // The overdraft is under the loans, so those only reverse once they're overpaid by more than it.
  (repaid, under) = each((Money(5), 1), (Money(5.01), 0))
  report = Report(tree, [credit("3", 5), debit("2", repaid)])
  expect report.lines.map(line => line.under) == [none, none, 0, under, 3]
}

test "an empty tree flags every account that has entries" {
  report = Report(tree_of([]), [debit("1", 5)])
  expect report.flags.size == 1 and report.grand_total == Turnover { debits: 5 }
}
