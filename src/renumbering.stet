// Proves that renumbering changes no amount, even if the files are then sorted again.
part proofs/renumbering, proofs/renumbered_trial

import time { Date }
import ./books { DatedEntry, Entry, Money, Side }
import ./dates { Period }
import ./outline { balance_of }
import ./report { Flag, Report, entered }
import ./rollup { Line }
import ./shape { Link, Shape }
import ./counting { counts_toward, is_within }
import ./tree { Account, Tree, is_pair }
import ./trial { Figures, Time, Trial, entries_before, entries_up_to, entered_at }

// Whether `after` is `before` with new numbers. Its name may have changed too.
spec fn becomes(before: Account, after: Account, renumber: fn(Text) -> Text) -> Bool {
  after.number == renumber(before.number)
    and after.kind == before.kind
    and after.side == before.side
    and after.parent == before.parent.map(number => renumber(number))
    and after.when_reversed == before.when_reversed.map(number => renumber(number))
}

// Whether `renumber` keeps different numbers apart, and turns one tree's rows into the other's.
spec fn is_same_tree(a: Tree, b: Tree, renumber: fn(Text) -> Text) -> Bool {
  (every x: Text {
    every y: Text { (renumber(x) == renumber(y)) == (x == y) }
  })
    and a.accounts.size == b.accounts.size
    and (every before in a.accounts {
      any after in b.accounts { becomes(before, after, renumber) }
    })
    and (every after in b.accounts {
      any before in a.accounts { becomes(before, after, renumber) }
    })
}

spec fn are_same_entries(in_a: [Entry], in_b: [Entry], renumber: fn(Text) -> Text) -> Bool {
  is_permutation(
    in_a.map(entry => (renumber(entry.account), entry.amount)),
    in_b.map(entry => (Text(entry.account), entry.amount)),
  )
}

spec fn is_same_flag(before: Flag, after: Flag, renumber: fn(Text) -> Text) -> Bool {
  after.number == renumber(before.number) and after.amount == before.amount
}

spec fn heading_of(tree: Tree, report: Report, row: Size) -> Text? {
  above = try report.lines.get(row)?.under
  Text((try tree.accounts.get(above)).number)
}

// **Renumbering accounts without changing the tree never changes an amount,** in whatever order the
// tree's rows and the entries then come.
pub proof fn keeps_amounts(
  a: Tree,
  in_a: [Entry],
  b: Tree,
  in_b: [Entry],
  renumber: fn(Text) -> Text,
) {
  require is_same_tree(a, b, renumber) and are_same_entries(in_a, in_b, renumber)

  claim if Report(a, in_a) returns first and Report(b, in_b) returns second {
    every row, before in a.accounts {
      every moved, after in b.accounts {
        if after.number == renumber(before.number) {
          a.shape.has_place(row) == b.shape.has_place(moved)
            and first.lines[row].own == second.lines[moved].own
            and first.lines[row].total == second.lines[moved].total
            and balance_of(a, first, row) == balance_of(b, second, moved)
        }
      }
    }
  }

  // Each line stays under the same heading.
  claim if Report(a, in_a) returns first and Report(b, in_b) returns second {
    every row, before in a.accounts {
      every moved, after in b.accounts {
        if after.number == renumber(before.number) {
          heading_of(b, second, moved) == heading_of(a, first, row).map(number => renumber(number))
        }
      }
    }
  }

  // The same accounts are flagged, with the same amounts.
  claim if Report(a, in_a) returns first and Report(b, in_b) returns second {
    (every before in first.flags {
      any after in second.flags { is_same_flag(before, after, renumber) }
    })
      and (every after in second.flags {
        any before in first.flags { is_same_flag(before, after, renumber) }
      })
  }

  claim if Report(a, in_a) returns first and Report(b, in_b) returns second {
    first.grand_total == second.grand_total
  }

  shape_is_kept(a, b, renumber)
  entries_are_kept(in_a, in_b, renumber)
  keeps_lines(a, in_a, b, in_b, pairing_of(a, b, renumber))
  if Report(a, in_a) returns first and Report(b, in_b) returns second {
    flags_are_known(a, in_a)
    flags_are_kept(a, in_a, first.flags, b, in_b, second.flags, renumber)
  }
}

// Row `at` of one list is row `to[at]` of the other, and `back` undoes that.
spec data Pairing { to: List<Size>, back: List<Size> }

spec fn Pairing.is_of(self, count: Int) -> Bool {
  @to.size == count
    and @back.size == count
    and (every at in 0..count { @to[at] < count and @back[@to[at]] == at })
    and (every at in 0..count { @back[at] < count and @to[@back[at]] == at })
}

// Whether two `parent` or `when_reversed` cells are both blank, name paired rows, or both name no
// row.
spec fn Pairing.keeps_cell(self, a: Tree, in_a: Text?, b: Tree, in_b: Text?) -> Bool {
  @is_of(a.accounts.size)
    and b.accounts.size == a.accounts.size
    and (in_a is none) == (in_b is none)
    and every row, to in @to {
      (in_a == a.accounts[row].number) == (in_b == b.accounts[to].number)
    }
}

// Whether paired rows differ only in their numbers and names.
spec fn Pairing.keeps_tree(self, a: Tree, b: Tree) -> Bool {
  @is_of(a.accounts.size)
    and b.accounts.size == a.accounts.size
    and every row, before in a.accounts {
      after = b.accounts[@to[row]]
      after.kind == before.kind
        and after.side == before.side
        and @keeps_cell(a, before.parent, b, after.parent)
        and @keeps_cell(a, before.when_reversed, b, after.when_reversed)
    }
}

// The part of that rule that's about lines. It goes by rows alone, so it holds even if numbers that
// the tree doesn't list are merged or split, which would change the flags.
proof fn keeps_lines(a: Tree, in_a: [Entry], b: Tree, in_b: [Entry], pairing: Pairing) {
  require pairing.keeps_tree(a, b)
  require every side: Side {
    every row, to in pairing.to {
      entered(in_a, a.accounts[row].number, side) == entered(in_b, b.accounts[to].number, side)
    }
  }

  claim if Report(a, in_a) returns first and Report(b, in_b) returns second {
    every row, to in pairing.to {
      a.shape.has_place(row) == b.shape.has_place(to)
        and first.lines[row].own == second.lines[to].own
        and first.lines[row].total == second.lines[to].total
        and first.lines[row].under.map(above => pairing.to[above]) == second.lines[to].under
        and balance_of(a, first, row) == balance_of(b, second, to)
    }
  }

  links_are_kept(a, b, pairing)
  places_are_kept(a, b, pairing)
  if Report(a, in_a) returns first and Report(b, in_b) returns second {
    prove every row, to in pairing.to {
      first.lines[row].own.on(:debit) == second.lines[to].own.on(:debit)
        and first.lines[row].own.on(:credit) == second.lines[to].own.on(:credit)
    }

    prove every row, to in pairing.to {
      first.lines[row].total == second.lines[to].total
        and balance_of(a, first, row) == balance_of(b, second, to)
    } by {
      total_is_kept(a.shape, first.lines, b.shape, second.lines, pairing, row)
      side_is_kept(a.shape, first.lines, b.shape, second.lines, pairing, row)
    }
  }
}

spec fn are_same_dated_entries(
  in_a: [DatedEntry],
  in_b: [DatedEntry],
  renumber: fn(Text) -> Text,
) -> Bool {
  is_permutation(
    in_a.map(each => (each.date, renumber(each.entry.account), each.entry.amount)),
    in_b.map(each => (each.date, Text(each.entry.account), each.entry.amount)),
  )
}

// **Nor does it change an amount in a trial balance,** on a line, a flag or the grand total.
pub proof fn keeps_trial_balance(
  a: Tree,
  in_a: [DatedEntry],
  first: Trial,
  b: Tree,
  in_b: [DatedEntry],
  second: Trial,
  period: Period,
  renumber: fn(Text) -> Text,
) {
  require is_same_tree(a, b, renumber) and are_same_dated_entries(in_a, in_b, renumber)
  require first.is_of(a, in_a, period) and second.is_of(b, in_b, period)

  claim every row, before in a.accounts {
    every moved, after in b.accounts {
      if after.number == renumber(before.number) { first.lines[row] == second.lines[moved] }
    }
  } by {
    line_is_kept(a, in_a, first, b, in_b, second, period, renumber, row, moved)
  }

  claim every at, before in first.closing.flags {
    every moved, after in second.closing.flags {
      if after.number == renumber(before.number) { first.flags[at] == second.flags[moved] }
    }
  } by {
    figures_are_kept(
      in_a,
      first.flags[at],
      number => number == before.number,
      in_b,
      second.flags[moved],
      number => number == after.number,
      period,
      renumber,
    )
  }

  claim first.grand_total == second.grand_total

  figures_are_kept(
    in_a,
    first.grand_total,
    _ => true,
    in_b,
    second.grand_total,
    _ => true,
    period,
    renumber,
  )
}
