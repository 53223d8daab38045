// The steps of differences.stet's proofs. They show that a line's regrouping stays right as the
// accounts are followed, one at a time.
part of differences

// The debits less credits of the entries whose numbers start with a line's.
spec fn net_by_prefix(tree: Tree, entries: [Entry], line: Int) -> Money {
  entries.sum(entry => if is_under_prefix(tree, entry.account, line) {
    entry.amount.debits - entry.amount.credits
  } else {
    0
  })
}

// Whether a regrouping has a true move for each of these numbers that needs one, and no other.
spec fn Regrouping.names(
  self,
  tree: Tree,
  entries: [Entry],
  lines: [Line],
  line: Int,
  numbers: [Text],
) -> Bool {
  @moves.all_distinct(each => each.number)
    and (every each in @moves {
      numbers.has(each.number)
        and move_of(tree, lines, each.number, line) == each.move
        and each.amount == gain(each.move, net_of(entries, each.number))
    })
    and every number in numbers {
      net_of(entries, number) == 0
        or move_of(tree, lines, number, line) is none
        or @moves.any(each => each.number == number)
    }
}

spec fn Regrouping.is_of(self, tree: Tree, entries: [Entry], lines: [Line], line: Int) -> Bool {
  @by_prefix == net_by_prefix(tree, entries, line)
    and (if lines.get(line) is some(shown) and tree.shape.has_place(line) {
      @by_prefix + @moves.sum(each => each.amount) == shown.total.debits - shown.total.credits
    })
    and @moves.all_distinct(each => each.number)
    and (every each in @moves {
      move_of(tree, lines, each.number, line) == each.move
        and each.amount == gain(each.move, net_of(entries, each.number))
    })
    and every entry in entries {
      net_of(entries, entry.account) == 0
        or move_of(tree, lines, entry.account, line) is none
        or @moves.any(each => each.number == entry.account)
    }
}

// Whether a regrouping is right, as far as these numbers go.
spec fn Regrouping.covers(
  self,
  tree: Tree,
  entries: [Entry],
  lines: [Line],
  line: Int,
  followed: [Text],
) -> Bool {
  @by_prefix == followed.sum(number => if is_under_prefix(tree, number, line) {
    net_of(entries, number)
  } else {
    0
  })
    and (if 0 <= line < lines.size and tree.shape.has_place(line) {
      @by_prefix + @moves.sum(each => each.amount)
        == followed.sum(number => if counts_toward(tree, lines, number, line) {
          net_of(entries, number)
        } else {
          0
        })
    })
    and @names(tree, entries, lines, line, followed)
}

spec fn are_regroupings(
  found: [Regrouping],
  tree: Tree,
  entries: [Entry],
  lines: [Line],
  followed: [Text],
) -> Bool {
  found.size == tree.accounts.size
    and followed.all_distinct(number => number)
    and every line, regrouping in found { regrouping.covers(tree, entries, lines, line, followed) }
}

spec fn move_between(is_old: Bool, is_new: Bool, is_declared: Bool) -> Move? {
  if is_old == is_new { return none }
  if is_old {
    return if is_declared { :reversed_out } else { :declared_elsewhere }
  }

  if is_declared { :declared_here } else { :reversed_in }
}

// Whether a regrouping has an earlier one's moves, and then this move, if there is one.
spec fn Regrouping.has_moved(
  self,
  earlier: Regrouping,
  number: Text,
  move: Move?,
  net: Money,
) -> Bool {
  some(made) = move else return @moves == earlier.moves
  last = @moves.last() else return false
  @moves == earlier.moves + [last]
    and last.number == number
    and last.move == made
    and last.amount == gain(made, net)
}

// Whether a regrouping is an earlier one, with one more number followed.
spec fn Regrouping.adds(
  self,
  earlier: Regrouping,
  tree: Tree,
  entries: [Entry],
  lines: [Line],
  line: Int,
  number: Text,
) -> Bool {
  net = net_of(entries, number)
  @by_prefix == earlier.by_prefix + (if is_under_prefix(tree, number, line) { net } else { 0 })
    and @has_moved(
      earlier,
      number,
      if net == 0 { none } else { move_of(tree, lines, number, line) },
      net,
    )
}

proof fn follow_one_more(
  earlier: [Regrouping],
  found: [Regrouping],
  tree: Tree,
  entries: [Entry],
  lines: [Line],
  followed: [Text],
  number: Text,
) {
  require rollup.fits(tree.shape, lines)
    and are_regroupings(earlier, tree, entries, lines, followed)
  require found.size == earlier.size and not followed.has(number)
  require every line, regrouping in found {
    regrouping.adds(earlier[line], tree, entries, lines, line, number)
  }

  claim are_regroupings(found, tree, entries, lines, followed + [number])

  prove every line, regrouping in found {
    regrouping.covers(tree, entries, lines, line, followed + [number])
  } by {
    prove earlier[line].covers(tree, entries, lines, line, followed)
    prove regrouping.adds(earlier[line], tree, entries, lines, line, number)
    prove regrouping.names(tree, entries, lines, line, followed + [number])
  }
}

proof fn followed_all(
  regrouping: Regrouping,
  tree: Tree,
  entries: [Entry],
  report: Report,
  line: Size,
  followed: [Text],
) {
  require report.is_of(tree, entries) and line < tree.accounts.size
  require followed.all_distinct(number => number)
    and every entry in entries { followed.has(entry.account) }
  require regrouping.covers(tree, entries, report.lines, line, followed)

  claim regrouping.is_of(tree, entries, report.lines, line)

  net_by_account(followed, entries, number => is_under_prefix(tree, number, line))
  net_by_account(followed, entries, number => counts_toward(tree, report.lines, number, line))
  counting.subtotal_sums_entries(tree, entries, report, line, :debit)
  counting.subtotal_sums_entries(tree, entries, report, line, :credit)
  prove regrouping.by_prefix == net_by_prefix(tree, entries, line)
}

proof fn net_by_account(numbers: [Text], entries: [Entry], is_chosen: fn(Text) -> Bool) {
  require numbers.all_distinct(number => number)
    and every entry in entries { numbers.has(entry.account) }

  claim numbers.sum(number => if is_chosen(number) { net_of(entries, number) } else { 0 })
    == entries.sum(entry => if is_chosen(entry.account) {
      entry.amount.debits - entry.amount.credits
    } else {
      0
    })

  counting.sum_by_account(numbers, entries, :debit, is_chosen)
  counting.sum_by_account(numbers, entries, :credit, is_chosen)
  prove numbers.sum(number => if is_chosen(number) { net_of(entries, number) } else { 0 })
    == numbers.sum(number => if is_chosen(number) { entered(entries, number, :debit) } else { 0 })
      - numbers.sum(number => if is_chosen(number) { entered(entries, number, :credit) } else { 0 })
  prove entries.sum(entry => if is_chosen(entry.account) {
    entry.amount.debits - entry.amount.credits
  } else {
    0
  })
    == entries.sum(entry => if is_chosen(entry.account) { entry.amount.on(:debit) } else { 0 })
      - entries.sum(entry => if is_chosen(entry.account) { entry.amount.on(:credit) } else { 0 })
}

spec fn is_item(shown: Item?, tree: Tree, report: Report, row: Size) -> Bool {
  is_balance(shown?.balance, tree, report, row)
    and if shown is some(item) {
      item.side == rollup.side_shown(tree.shape, report.lines, row)
    }
}

// The old function goes by each entry's first digit, which is that of every line it counts toward.
proof fn old_amount_is_net(tree: Tree, entries: [Entry], line: Size) {
  require line < tree.accounts.size

  spec net = net_by_prefix(tree, entries, line)
  claim prefixes.old_amount(tree.accounts[line].number, entries)
    == if prefixes.is_credit(tree.accounts[line].number) { -net } else { net }
}
