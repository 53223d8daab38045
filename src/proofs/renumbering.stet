// The steps of renumbering.keeps_amounts. They pair up the two trees' rows, and then show that
// places, totals, sides and flags are the same for each pair.
part of renumbering

spec fn Pairing.keeps_link(self, before: Link, after: Link) -> Bool {
  if before is :row(row) { row < @to.size and after == :row(@to[row]) } else { after == before }
}

spec fn Pairing.keeps_shape(self, a: Shape, b: Shape) -> Bool {
  @is_of(a.nodes.size) and b.nodes.size == a.nodes.size and every row, node in a.nodes {
    other = b.nodes[@to[row]]
    other.side == node.side
      and @keeps_link(node.parent, other.parent)
      and @keeps_link(node.when_reversed, other.when_reversed)
  }
}

proof fn place_is_kept(a: Tree, b: Tree, pairing: Pairing, row: Size) {
  require pairing.keeps_shape(a.shape, b.shape) and a.shape.has_place(row)
  decreases a.shape.rank(row)

  claim b.shape.has_place(pairing.to[row])

  if a.shape.nodes[row].parent is :row(above) { place_is_kept(a, b, pairing, above) }
  if a.shape.nodes[row].when_reversed is :row(above) { place_is_kept(a, b, pairing, above) }
}

proof fn places_are_kept(a: Tree, b: Tree, pairing: Pairing) {
  require pairing.keeps_shape(a.shape, b.shape)

  claim every row, to in pairing.to { a.shape.has_place(row) == b.shape.has_place(to) }

  undoing = Pairing { to: pairing.back, back: pairing.to }
  prove every row, to in pairing.to { a.shape.has_place(row) == b.shape.has_place(to) } by {
    if a.shape.has_place(row) { place_is_kept(a, b, pairing, row) }
    if b.shape.has_place(to) { place_is_kept(b, a, undoing, to) }
  }
}

// Both sums add up one table, which has each amount in its old row and its new column.
proof fn sum_is_kept(xs: [Money], ys: [Money], pairing: Pairing) {
  require pairing.is_of(xs.size) and ys.size == xs.size
  require every at, x in xs { ys[pairing.to[at]] == x }

  claim xs.sum() == ys.sum()

  rows = range_list(0, xs.size)
  prove every i in rows {
    rows.sum(j => if pairing.to.get(i) == j { (xs.get(i) else 0).units } else { 0 }) == xs[i].units
  } by {
    sum_differs_at(
      rows,
      pairing.to[i],
      j => if pairing.to.get(i) == j { (xs.get(i) else 0).units } else { 0 },
      _ => 0,
    )
  }

  prove every j in rows {
    rows.sum(i => if pairing.to.get(i) == j { (xs.get(i) else 0).units } else { 0 }) == ys[j].units
  } by {
    sum_differs_at(
      rows,
      pairing.back[j],
      i => if pairing.to.get(i) == j { (xs.get(i) else 0).units } else { 0 },
      _ => 0,
    )
  }

  sum_by_rows_or_columns(
    rows,
    rows,
    (i, j) => if pairing.to.get(i) == j { (xs.get(i) else 0).units } else { 0 },
    i => (xs.get(i) else 0).units,
    j => (ys.get(j) else 0).units,
  )
}

spec fn Pairing.keeps_books(self, a: Shape, in_a: [Line], b: Shape, in_b: [Line]) -> Bool {
  @keeps_shape(a, b)
    and rollup.is_added_up(a, in_a)
    and rollup.is_added_up(b, in_b)
    and every row, to in @to {
      a.has_place(row) == b.has_place(to) and in_a[row].own == in_b[to].own
    }
}

// Whatever is under a row, in either tree, was placed after it, so this works up from the last.
proof fn total_is_kept(
  a: Shape,
  in_a: [Line],
  b: Shape,
  in_b: [Line],
  pairing: Pairing,
  row: Size,
) {
  require pairing.keeps_books(a, in_a, b, in_b) and row < in_a.size
  decreases a.order.size - a.rank(row)

  claim in_a[row].total == in_b[pairing.to[row]].total

  prove every below in 0..in_a.size {
    if a.rank(below) > a.rank(row) { in_a[below].total == in_b[pairing.to[below]].total }
  } by {
    total_is_kept(a, in_a, b, in_b, pairing, below)
  }

  prove every below in 0..in_a.size {
    (in_a[below].under == row) == (in_b[pairing.to[below]].under == pairing.to[row])
  }

  prove every side: Side {
    rollup.total_under(in_a, row, side) == rollup.total_under(in_b, pairing.to[row], side)
  } by {
    sum_is_kept(
      in_a.map(line => if line.under == row { line.total.on(side) } else { 0 }),
      in_b.map(line => if line.under == pairing.to[row] { line.total.on(side) } else { 0 }),
      pairing,
    )
  }
}

proof fn side_is_kept(a: Shape, in_a: [Line], b: Shape, in_b: [Line], pairing: Pairing, row: Size) {
  require pairing.keeps_books(a, in_a, b, in_b) and row < in_a.size
  decreases a.rank(row)

  claim rollup.side_shown(a, in_a, row) == rollup.side_shown(b, in_b, pairing.to[row])

  total_is_kept(a, in_a, b, in_b, pairing, row)
  if in_a[row].under is some(above) { side_is_kept(a, in_a, b, in_b, pairing, above) }
}

spec fn pairing_of(a: Tree, b: Tree, renumber: fn(Text) -> Text) -> Pairing {
  claim result.to.size == a.accounts.size and result.back.size == b.accounts.size

  Pairing {
    to: a.accounts.map(
      before => b.accounts.find_where(after => after.number == renumber(before.number)) else 0
    ),
    back: b.accounts.map(
      after => a.accounts.find_where(before => renumber(before.number) == after.number) else 0
    ),
  }
}

proof fn shape_is_kept(a: Tree, b: Tree, renumber: fn(Text) -> Text) {
  require is_same_tree(a, b, renumber)

  claim pairing_of(a, b, renumber).keeps_tree(a, b)
  claim pairing_of(a, b, renumber).keeps_shape(a.shape, b.shape)
  claim every row, before in a.accounts {
    every moved, after in b.accounts {
      (after.number == renumber(before.number)) == (moved == pairing_of(a, b, renumber).to[row])
    }
  }

  pairing = pairing_of(a, b, renumber)
  prove every row, to in pairing.to {
    to < b.accounts.size and becomes(a.accounts[row], b.accounts[to], renumber)
  }

  prove every row, back in pairing.back {
    back < a.accounts.size and becomes(a.accounts[back], b.accounts[row], renumber)
  }

  prove every row, to in pairing.to { pairing.back[to] == row }
  prove every row, back in pairing.back { pairing.to[back] == row }
  prove pairing.is_of(a.accounts.size)
  prove pairing.keeps_tree(a, b)
  links_are_kept(a, b, pairing)
}

proof fn links_are_kept(a: Tree, b: Tree, pairing: Pairing) {
  require pairing.keeps_tree(a, b)

  claim pairing.keeps_shape(a.shape, b.shape)

  prove every row, to in pairing.to {
    pairing.keeps_link(a.shape.nodes[row].parent, b.shape.nodes[to].parent)
  } by {
    parent_is_kept(a, b, pairing, row)
  }

  prove every row, to in pairing.to {
    pairing.keeps_link(a.shape.nodes[row].when_reversed, b.shape.nodes[to].when_reversed)
  } by {
    reversal_is_kept(a, b, pairing, row)
  }
}

proof fn parent_is_kept(a: Tree, b: Tree, pairing: Pairing, row: Size) {
  require pairing.keeps_tree(a, b) and row < a.accounts.size

  claim pairing.keeps_link(a.shape.nodes[row].parent, b.shape.nodes[pairing.to[row]].parent)

  before = a.accounts[row]
  after = b.accounts[pairing.to[row]]
  if a.accounts.find_where(account => before.parent == account.number) is some(other) {
    prove after.parent == b.accounts[pairing.to[other]].number
  } else {
    prove every at, account in b.accounts { after.parent != account.number } by {
      prove pairing.to[pairing.back[at]] == at
    }
  }
}

// Two lines are a pair in both trees or in neither. If they are, each reverses along the other's
// parent link, which is kept.
proof fn reversal_is_kept(a: Tree, b: Tree, pairing: Pairing, row: Size) {
  require pairing.keeps_tree(a, b) and row < a.accounts.size
  require every at, to in pairing.to {
    pairing.keeps_link(a.shape.nodes[at].parent, b.shape.nodes[to].parent)
  }

  claim pairing.keeps_link(
    a.shape.nodes[row].when_reversed,
    b.shape.nodes[pairing.to[row]].when_reversed,
  )

  before = a.accounts[row]
  after = b.accounts[pairing.to[row]]
  if a.accounts.find_where(account => before.when_reversed == account.number) is some(other) {
    prove after.when_reversed == b.accounts[pairing.to[other]].number
    prove is_pair(before, a.accounts[other]) == is_pair(after, b.accounts[pairing.to[other]])
  } else {
    prove every at, account in b.accounts { after.when_reversed != account.number } by {
      prove pairing.to[pairing.back[at]] == at
    }
  }
}

proof fn entries_are_kept(in_a: [Entry], in_b: [Entry], renumber: fn(Text) -> Text) {
  require every x: Text {
    every y: Text { (renumber(x) == renumber(y)) == (x == y) }
  }

  require are_same_entries(in_a, in_b, renumber)

  claim every side: Side {
    in_a.sum(entry => entry.amount.on(side)) == in_b.sum(entry => entry.amount.on(side))
  }

  claim every side: Side {
    every number: Text {
      entered(in_a, number, side) == entered(in_b, renumber(number), side)
    }
  }

  claim every before in in_a {
    any after in in_b { after.account == renumber(before.account) }
  }

  claim every after in in_b {
    any before in in_a { after.account == renumber(before.account) }
  }

  before = in_a.map(entry => (renumber(entry.account), entry.amount))
  after = in_b.map(entry => (Text(entry.account), entry.amount))
  prove every side: Side {
    in_a.sum(entry => entry.amount.on(side)) == in_b.sum(entry => entry.amount.on(side))
  } by {
    permutation_sum(before, after, each => each.1.on(side).units)
  }

  prove every side: Side {
    every number: Text {
      entered(in_a, number, side) == entered(in_b, renumber(number), side)
    }
  } by {
    new = renumber(number)
    permutation_sum(before, after, each => if each.0 == new { each.1.on(side).units } else { 0 })
  }
}

// Whether the books name a number, and no account with a place has it.
spec fn lacks_place(tree: Tree, entries: [Entry], number: Text) -> Bool {
  (tree.accounts.any(account => account.number == number)
      or entries.any(entry => entry.account == number))
    and every row, account in tree.accounts {
      account.number != number or not tree.shape.has_place(row)
    }
}

spec fn are_flags_of(flags: [Flag], tree: Tree, entries: [Entry]) -> Bool {
  (every flag in flags {
    lacks_place(tree, entries, flag.number)
      and flag.amount.debits == entered(entries, flag.number, :debit)
      and flag.amount.credits == entered(entries, flag.number, :credit)
  })
    and (every account in tree.accounts {
      if lacks_place(tree, entries, account.number) {
        any flag in flags { flag.number == account.number }
      }
    })
    and (every entry in entries {
      if lacks_place(tree, entries, entry.account) {
        any flag in flags { flag.number == entry.account }
      }
    })
}

proof fn flags_are_known(tree: Tree, entries: [Entry]) {
  claim if Report(tree, entries) returns report { are_flags_of(report.flags, tree, entries) }

  if Report(tree, entries) returns report {
    prove every flag in report.flags { lacks_place(tree, entries, flag.number) }
  }
}

proof fn flags_are_kept(
  a: Tree,
  in_a: [Entry],
  of_a: [Flag],
  b: Tree,
  in_b: [Entry],
  of_b: [Flag],
  renumber: fn(Text) -> Text,
) {
  require is_same_tree(a, b, renumber) and are_same_entries(in_a, in_b, renumber)
  require are_flags_of(of_a, a, in_a) and are_flags_of(of_b, b, in_b)

  claim every before in of_a {
    any after in of_b { is_same_flag(before, after, renumber) }
  }

  claim every after in of_b {
    any before in of_a { is_same_flag(before, after, renumber) }
  }

  entries_are_kept(in_a, in_b, renumber)
  prove every number: Text {
    lacks_place(a, in_a, number) == lacks_place(b, in_b, renumber(number))
  } by {
    lack_is_kept(a, in_a, b, in_b, renumber, number)
  }
}

proof fn lack_is_kept(
  a: Tree,
  in_a: [Entry],
  b: Tree,
  in_b: [Entry],
  renumber: fn(Text) -> Text,
  number: Text,
) {
  require is_same_tree(a, b, renumber) and are_same_entries(in_a, in_b, renumber)

  claim lacks_place(a, in_a, number) == lacks_place(b, in_b, renumber(number))

  pairing = pairing_of(a, b, renumber)
  shape_is_kept(a, b, renumber)
  places_are_kept(a, b, pairing)
  entries_are_kept(in_a, in_b, renumber)
}
