// Row 0 is the assets and row 1 the liabilities.
fn sections_and(take rest: List<Node>) -> Shape {
  sections: List<Node> = [
    Node { side: :debit, parent: :nowhere },
    Node { side: :credit, parent: :nowhere },
  ]

  Shape(sections + rest)
}

// Takes and returns balances as debits less credits.
fn balances(shape: Shape, own: [Int]) -> List<Int> {
  amounts = own.map(n => Turnover { debits: Money(max(n, 0)), credits: Money(max(-n, 0)) })
  add_up(shape, amounts).map(line => line.total.balance(:debit).to_int(:down))
}

const bank = Node { side: :debit, parent: :row(0), when_reversed: :row(1) }

test "an offset reduces its parent, which may have entries of its own" {
  shape =
    sections_and([Node { side: :debit, parent: :row(0) }, Node { side: :credit, parent: :row(2) }])

  expect balances(shape, [0, 0, 100, -30]) == [70, 0, 70, -30]
}

test "an overdrawn bank is a liability, and isn't netted against another bank" {
  expect balances(sections_and([bank, bank]), [0, 0, 50, -20]) == [50, -20, 50, -20]
}

test "a balance of zero stays where it is" {
  own = [Turnover {}, Turnover {}, Turnover { debits: 5, credits: 5 }]
  expect add_up(sections_and([bank]), own)[2].under == 0
}

test "a heading changes sides by its subtotal" {
  shape = sections_and([
    bank,
    Node { side: :debit, parent: :row(2) },
    Node { side: :credit, parent: :row(2) },
  ])

  expect balances(shape, [0, 0, 0, 16, -10]) == [6, 0, 6, 16, -10]
  expect balances(shape, [0, 0, 0, 16, -40]) == [0, -24, -24, 16, -40]
}

test "a line that has left a heading doesn't reverse it" {
  shape = sections_and([bank, Node { ..bank, parent: :row(2) }])
  expect balances(shape, [0, 0, 10, -25]) == [10, -25, 10, -25]
}

test "a row with no place keeps its own entries" {
  shape = sections_and([Node { ..bank, parent: :broken }, Node { ..bank, parent: :row(2) }])
  expect balances(shape, [0, 0, -3, 4]) == [0, 0, -3, 4]
}
