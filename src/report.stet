// Posts the entries to a tree, and finds what has no place in it.
import ./books { Entry, Money, Side, Turnover }
import ./rollup { Line }
import ./tree { Account, Tree, is_pair }

// An account that has no place in the report.
pub data Flag { number: Text, name: Text, amount: Turnover, reason: Text }

// `lines` has one for each of the tree's rows.
pub data Report { lines: List<Line>, flags: List<Flag>, grand_total: Turnover }

// Each account's own entries, by its row, or by its number if the tree doesn't list it.
data Posted { own: List<Turnover>, unlisted: Map<Text, Turnover> }

pub spec fn entered(entries: [Entry], number: Str, side: Side) -> Money {
  entries.sum(entry => if entry.account == number { entry.amount.on(side) } else { 0 })
}

// The number of the line that an account with this total has to be shown under.
spec fn home_of(account: Account, accounts: [Account], total: Turnover) -> Text? {
  is_reversed = match account.side {
    :debit => total.credits > total.debits
    :credit => total.debits > total.credits
  }

  if not is_reversed or account.when_reversed is none { return account.parent }
  if accounts.first_where(other => is_pair(account, other)) is some(other) {
    other.parent
  } else {
    account.when_reversed
  }
}

spec fn total_of_sections(tree: Tree, lines: [Line], side: Side) -> Money {
  range_list(0, lines.size).sum(row => {
    if tree.shape.has_place(row) and lines[row].under is none {
      lines[row].total.on(side)
    } else {
      0
    }
  })
}

// The claims of Report.new that other proofs build on.
pub spec fn Report.is_of(self, tree: Tree, entries: [Entry]) -> Bool {
  rollup.is_added_up(tree.shape, @lines)
    and @flags.all_distinct(flag => flag.number)
    and (every row, account in tree.accounts {
      tree.shape.has_place(row) != @flags.any(flag => flag.number == account.number)
    })
    and (every entry in entries {
      tree.accounts.any(account => account.number == entry.account)
        or @flags.any(flag => flag.number == entry.account)
    })
    and (every side: Side {
      every row, account in tree.accounts {
        @lines[row].own.on(side) == entered(entries, account.number, side)
      }
    })
    and every side: Side {
      every flag in @flags { flag.amount.on(side) == entered(entries, flag.number, side) }
    }
}

pub fn Report.new(tree: Tree, entries: [Entry]) -> Report {
  // **Every entry counts exactly once in the grand total.**
  claim every side: Side {
    result.grand_total.on(side) == entries.sum(entry => entry.amount.on(side))
  }

  // **Every line holds its own account's entries, plus the lines under it.**
  claim result.lines.size == tree.accounts.size
  claim every side: Side {
    every row, account in tree.accounts {
      result.lines[row].own.on(side) == entered(entries, account.number, side)
    }
  }

  claim every side: Side { rollup.adds_up(result.lines, side) }

  claim result.lines == rollup.add_up(tree.shape, result.lines.map(line => line.own))

  // **A line is under its declared parent, unless its balance has sent it to the other side.**
  claim every row, line in result.lines {
    if tree.shape.has_place(row) {
      every other, account in tree.accounts {
        (line.under == other)
          == (home_of(tree.accounts[row], tree.accounts, line.total) == account.number)
      }
    }
  }

  // **A line of a pair is never under a heading of the wrong side for its balance,** or under the
  // other line.
  claim every row, line in result.lines {
    every other, account in tree.accounts {
      if is_pair(tree.accounts[row], account) and line.under is some(above) {
        side = tree.accounts[above].side
        above != other and line.total.on(side) >= line.total.on(side.opposite())
      }
    }
  }

  // **No amount is hidden under a line that isn't shown,** and only a section stands at the top.
  claim every row, line in result.lines {
    if line.under is some(above) {
      tree.shape.has_place(above)
    } else {
      tree.accounts[row].kind is :section or not tree.shape.has_place(row)
    }
  }

  // **No account is silently left out,** whether the tree names it or only an entry does.
  claim every row, account in tree.accounts {
    tree.shape.has_place(row) != result.flags.any(flag => flag.number == account.number)
  }

  claim every entry in entries {
    tree.find(entry.account) is not none or result.flags.any(flag => flag.number == entry.account)
  }

  // **No account is flagged twice,** and none is made up.
  claim result.flags.all_distinct(flag => flag.number)
  claim every flag in result.flags {
    tree.find(flag.number) is not none or entries.any(entry => entry.account == flag.number)
  }

  claim every flag in result.flags {
    every side: Side { flag.amount.on(side) == entered(entries, flag.number, side) }
  }

  // **A reader who adds up the sections and the flags gets the grand total.**
  claim every side: Side {
    total_of_sections(tree, result.lines, side) + result.flags.sum(flag => flag.amount.on(side))
      == result.grand_total.on(side)
  }

  claim result.is_of(tree, entries)

  posted = post(tree, entries)
  lines = rollup.add_up(tree.shape, posted.own)
  prove every row in 0..lines.size {
    every side: Side {
      tree.shape.has_place(row) or rollup.total_under(lines, row, side) == 0
    }
  }

  prove every side: Side {
    rollup.total_under(lines, none, side)
      == total_of_sections(tree, lines, side) + total_unplaced(tree, posted.own, side)
  }

  Report { flags: flags_of(tree, posted), grand_total: grand_total(lines, posted.unlisted), lines }
}

fn post(tree: Tree, entries: [Entry]) -> Posted {
  claim result.is_for(tree, entries)
  claim every number, _ in result.unlisted { entries.any(entry => entry.account == number) }

  var posted = Posted { own: List.filled(tree.accounts.size, Turnover {}), unlisted: Map() }
  for at, entry in entries {
    invariant posted.is_for(tree, entries[..at])

    if tree.find(entry.account) is some(row) {
      posted.own[row] = posted.own[row].plus(entry.amount)
    } else {
      edit amount = posted.unlisted.get_or_insert(entry.account, Turnover {})
      amount = amount.plus(entry.amount)
    }
  }

  posted
}

spec fn Posted.is_for(self, tree: Tree, entries: [Entry]) -> Bool {
  @own.size == tree.accounts.size
    and (every entry in entries {
      tree.find(entry.account) is not none or @unlisted.has(entry.account)
    })
    and (every side: Side {
      @own.sum(each => each.on(side)) + @unlisted.values().sum(each => each.on(side))
        == entries.sum(entry => entry.amount.on(side))
    })
    and (every side: Side {
      every number, amount in @unlisted {
        tree.find(number) is none and amount.on(side) == entered(entries, number, side)
      }
    })
    and every side: Side {
      every row, account in tree.accounts {
        @own[row].on(side) == entered(entries, account.number, side)
      }
    }
}

spec fn total_unplaced(tree: Tree, own: [Turnover], side: Side) -> Money {
  range_list(0, own.size).sum(row => if tree.shape.has_place(row) { 0 } else { own[row].on(side) })
}

fn flags_of(tree: Tree, posted: Posted) -> List<Flag> {
  require posted.own.size == tree.accounts.size
  proved require every number, _ in posted.unlisted { tree.find(number) is none }

  claim every row, account in tree.accounts {
    tree.shape.has_place(row) != result.any(flag => flag.number == account.number)
  }

  claim every number, _ in posted.unlisted { result.any(flag => flag.number == number) }

  claim every flag in result {
    posted.unlisted.get(flag.number) == flag.amount
      or (tree.find(flag.number) is some(row) and posted.own[row] == flag.amount)
  }

  claim result.all_distinct(flag => flag.number)
  claim every side: Side {
    result.sum(flag => flag.amount.on(side))
      == total_unplaced(tree, posted.own, side)
        + posted.unlisted.values().sum(each => each.on(side))
  }

  var flags = List<Flag>()
  for row, account in tree.accounts {
    invariant flags.all_distinct(flag => flag.number)
    invariant every flag in flags { tree.find(flag.number) is some(done) and done < row }
    invariant every side: Side {
      flags.sum(flag => flag.amount.on(side)) == total_unplaced(tree, posted.own[..row], side)
    }

    reason = tree.why_unplaced(row) else continue
    flags.push(Flag { number: account.number, name: account.name, amount: posted.own[row], reason })
  }

  for number, amount in posted.unlisted {
    invariant flags.all_distinct(flag => flag.number)
    invariant every flag in flags { not _rest.has(flag.number) }
    invariant every side: Side {
      flags.sum(flag => flag.amount.on(side)) + _rest.entry_list().sum(each => each.value.on(side))
        == total_unplaced(tree, posted.own, side)
          + posted.unlisted.values().sum(each => each.on(side))
    }

    flags.push(Flag { number, name: "", amount, reason: "it isn't in the tree" })
  }

  flags
}

// This adds up the sections and the accounts with no place, as a reader would, and not the entries.
fn grand_total(lines: [Line], unlisted: Map<Text, Turnover>) -> Turnover {
  claim every side: Side {
    result.on(side)
      == rollup.total_under(lines, none, side) + unlisted.values().sum(each => each.on(side))
  }

  books.total(lines.filter(line => line.under is none).map(line => line.total))
    .plus(books.total(unlisted.values()))
}
