// The steps of Trial.new's claims. They turn sums of each report's entries into sums by date.
part of trial

// One side of the entries on the accounts that `holds` chooses.
spec fn held(entries: [Entry], side: Side, holds: fn(Text) -> Bool) -> Money {
  entries.sum(entry => if holds(entry.account) { entry.amount.on(side) } else { 0 })
}

proof fn split_by_date(entries: [DatedEntry], period: Period, holds: fn(Text) -> Bool) {
  claim every side: Side {
    held(entries_before(entries, period), side, holds)
      == entered_at(entries, period, :before, side, holds)
  }

  claim every side: Side {
    held(entries_up_to(entries, period), side, holds)
      == entered_at(entries, period, :before, side, holds)
        + entered_at(entries, period, :during, side, holds)
  }
}

proof fn line_is_right(
  tree: Tree,
  entries: [DatedEntry],
  period: Period,
  opening: Report,
  closing: Report,
  earlier: [rollup.Line],
  row: Size,
) {
  require opening.is_of(tree, entries_before(entries, period))
  require closing.is_of(tree, entries_up_to(entries, period))
  require earlier.size == closing.lines.size and row < earlier.size
  require every at, line in earlier {
    line.own == opening.lines[at].own and line.under == closing.lines[at].under
  }

  require every side: Side { rollup.adds_up(earlier, side) }

  claim figures(opening.lines[row].total, earlier[row].total, closing.lines[row].total)
    .are_of(entries, period, number => counts_toward(tree, closing.lines, number, row))

  prove earlier.map(line => line.under) == closing.lines.map(line => line.under)

  split_by_date(entries, period, number => counts_toward(tree, closing.lines, number, row))
  prove every side: Side {
    earlier[row].total.on(side) == held(
      entries_before(entries, period),
      side,
      number => counts_toward(tree, closing.lines, number, row),
    )
  } by {
    counting.line_holds_its_entries(tree, entries_before(entries, period), earlier, row, side)
  }

  prove every side: Side {
    closing.lines[row].total.on(side) == held(
      entries_up_to(entries, period),
      side,
      number => counts_toward(tree, closing.lines, number, row),
    )
  } by {
    counting.subtotal_sums_entries(tree, entries_up_to(entries, period), closing, row, side)
  }
}

proof fn flag_is_right(
  tree: Tree,
  entries: [DatedEntry],
  period: Period,
  opening: Report,
  closing: Report,
  flag: Flag,
  earlier: Turnover,
) {
  require opening.is_of(tree, entries_before(entries, period))
  require closing.is_of(tree, entries_up_to(entries, period))
  require closing.flags.has(flag) and is_amount_of(earlier, flag.number, opening.flags)

  claim figures(earlier, earlier, flag.amount)
    .are_of(entries, period, number => number == flag.number)

  split_by_date(entries, period, number => number == flag.number)
  prove every side: Side {
    earlier.on(side) == entered(entries_before(entries, period), flag.number, side)
  }
}

spec fn is_amount_of(amount: Turnover, number: Text, flags: [Flag]) -> Bool {
  if flags.any(flag => flag.number == number) {
    flags.any(flag => flag.number == number and flag.amount == amount)
  } else {
    amount == Turnover {}
  }
}

// Later entries never take a flag away.
proof fn stays_flagged(tree: Tree, entries: [DatedEntry], period: Period, following: Period) {
  require period.to <= following.to

  claim if Report(tree, entries_up_to(entries, period)) returns first
      and Report(tree, entries_up_to(entries, following)) returns next {
    every flag in first.flags { next.flags.any(later => later.number == flag.number) }
  }

  prove every entry in entries_up_to(entries, period) {
    entries_up_to(entries, following).has(entry)
  }

  if Report(tree, entries_up_to(entries, period)) returns first
      and Report(tree, entries_up_to(entries, following)) returns next {
    prove every flag in first.flags { next.flags.any(later => later.number == flag.number) } by {
      if tree.find(flag.number) is some(row) {
        prove not tree.shape.has_place(row)
      } else {
        prove entries_up_to(entries, following).any(entry => entry.account == flag.number)
      }
    }
  }
}

proof fn sums_carry_over(entries: [DatedEntry], period: Period, following: Period, number: Text) {
  require every date: Date { (date <= period.to) == (date < following.from) }

  claim every side: Side {
    entered_at(entries, following, :before, side, each => each == number)
      == entered_at(entries, period, :before, side, each => each == number)
        + entered_at(entries, period, :during, side, each => each == number)
  }
}
