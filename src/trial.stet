// Works out a period's trial balance from the reports at its two ends.
part proofs/trial

import time { Date }
import ./books { DatedEntry, Entry, Money, Side, Turnover }
import ./dates { Period }
import ./report { Flag, Report, entered }
import ./rollup
import ./counting { counts_toward }
import ./tree { Tree }

// The amounts on one row. Each balance is its debits less its credits, whatever the section.
pub data Figures { opening: Money, turnover: Turnover, moved: Money, closing: Money }

pub fn Figures.is_empty(self) -> Bool {
  @opening == 0 and @turnover == Turnover {} and @moved == 0 and @closing == 0
}

pub data Trial {
  opening: Report,       // of the entries before the period
  closing: Report,       // of those up to its end
  lines: List<Figures>,  // for each of the tree's rows
  flags: List<Figures>,  // for each of the closing report's flags
  grand_total: Figures,
  has_earlier_entries: Bool,
  left_out: Size,  // how many entries come after the period
}

pub type Time = before | during | after

pub spec fn time_of(date: Date, period: Period) -> Time {
  if period.from <= date <= period.to {
    :during
  } else if date < period.from {
    :before
  } else {
    :after
  }
}

// One side of the entries at one time, on the accounts that `holds` chooses.
pub spec fn entered_at(
  entries: [DatedEntry],
  period: Period,
  time: Time,
  side: Side,
  holds: fn(Text) -> Bool,
) -> Money {
  entries.sum(each => if time_of(each.date, period) == time and holds(each.entry.account) {
    each.entry.amount.on(side)
  } else {
    0
  })
}

// Whether these are the figures of a row that holds these accounts in the closing report.
pub spec fn Figures.are_of(
  self,
  entries: [DatedEntry],
  period: Period,
  holds: fn(Text) -> Bool,
) -> Bool {
  @turnover.debits == entered_at(entries, period, :during, :debit, holds)
    and @turnover.credits == entered_at(entries, period, :during, :credit, holds)
    and @opening + @moved
      == entered_at(entries, period, :before, :debit, holds)
        - entered_at(entries, period, :before, :credit, holds)
}

spec fn Figures.add_up(self) -> Bool {
  @opening + @turnover.debits - @turnover.credits + @moved == @closing
}

pub fn Trial.new(tree: Tree, entries: [DatedEntry], period: Period) -> Trial {
  claim result.opening == Report(tree, entries_before(entries, period))
  claim result.closing == Report(tree, entries_up_to(entries, period))
  claim result.fits(tree)

  // **On every row, Opening, Debits, Credits and Moved add up to Closing.**
  claim every row in result.lines { row.add_up() }
  claim every row in result.flags { row.add_up() }
  claim result.grand_total.add_up()

  // **A line's Opening and Closing are its balances in the two reports.**
  claim every row, line in result.lines {
    line.opening == result.opening.lines[row].total.balance(:debit)
      and line.closing == result.closing.lines[row].total.balance(:debit)
  }

  // **Its Debits, Credits and Moved go by the accounts that it holds in the closing report.**
  claim every row, line in result.lines {
    line.are_of(entries, period, number => counts_toward(tree, result.closing.lines, number, row))
  }

  // **An account with no place has its own figures.**
  claim every at, flag in result.closing.flags {
    result.flags[at].are_of(entries, period, number => number == flag.number)
      and result.flags[at].moved == 0
  }

  // **Every entry up to the period's end counts exactly once in the grand total,** and the others
  // are counted as left out.
  claim result.grand_total.are_of(entries, period, _ => true) and result.grand_total.moved == 0
  claim every side: Side {
    result.opening.grand_total.on(side) == entered_at(entries, period, :before, side, _ => true)
  }

  claim result.left_out == entries.count(each => time_of(each.date, period) is :after)

  claim result.has_earlier_entries == entries.any(each => time_of(each.date, period) is :before)

  claim result.is_of(tree, entries, period)

  opening = Report(tree, entries_before(entries, period))
  closing = Report(tree, entries_up_to(entries, period))
  earlier = rollup.add_up_as(tree.shape, closing.lines, opening.lines.map(line => line.own))
  lines = List.filled_by(
    earlier.size,
    row => figures(opening.lines[row].total, earlier[row].total, closing.lines[row].total),
  )

  prove every row, line in lines {
    line.are_of(entries, period, number => counts_toward(tree, closing.lines, number, row))
  } by {
    line_is_right(tree, entries, period, opening, closing, earlier, row)
  }

  amounts = opening_amounts(opening.flags, closing.flags)
  flags =
    List.filled_by(amounts.size, at => figures(amounts[at], amounts[at], closing.flags[at].amount))
  prove every at, flag in closing.flags {
    flags[at].are_of(entries, period, number => number == flag.number)
  } by {
    flag_is_right(tree, entries, period, opening, closing, flag, amounts[at])
  }

  proof split_by_date(entries, period, _ => true)
  Trial {
    lines,
    flags,
    grand_total: figures(opening.grand_total, opening.grand_total, closing.grand_total),
    has_earlier_entries: entries.any(each => each.date < period.from),
    left_out: entries.count(each => each.date > period.to),
    opening,
    closing,
  }
}

// **Each row's Closing is its Opening in the next period.**
pub proof fn closing_opens_next(
  tree: Tree,
  entries: [DatedEntry],
  period: Period,
  following: Period,
) {
  // The periods don't overlap, and no day lies between them.
  require every date: Date { (date <= period.to) == (date < following.from) }

  claim if Trial(tree, entries, period) returns first
      and Trial(tree, entries, following) returns next {
    next.grand_total.opening == first.grand_total.closing
      and every row, line in first.lines { next.lines[row].opening == line.closing }
  }

  claim if Trial(tree, entries, period) returns first
      and Trial(tree, entries, following) returns next {
    every at, flag in first.closing.flags {
      any later in 0..next.flags.size {
        next.closing.flags[later].number == flag.number
          and next.flags[later].opening == first.flags[at].closing
      }
    }
  }

  filter_same(entries, each => each.date <= period.to, each => each.date < following.from)
  prove period.to < following.from
  stays_flagged(tree, entries, period, following)
  if Trial(tree, entries, period) returns first and Trial(tree, entries, following) returns next {
    prove every at, flag in first.closing.flags {
      every later, same in next.closing.flags {
        if same.number == flag.number { next.flags[later].opening == first.flags[at].closing }
      }
    } by {
      sums_carry_over(entries, period, following, flag.number)
    }
  }
}

// **With no entries before the period, every Opening is zero,** as the line under the table says.
pub proof fn opens_at_zero(tree: Tree, entries: [DatedEntry], period: Period) {
  claim if Trial(tree, entries, period) returns found and not found.has_earlier_entries {
    found.grand_total.opening == 0
      and (every row in found.flags { row.opening == 0 })
      and every row in found.lines { row.opening == 0 }
  }

  if Trial(tree, entries, period) returns found and not found.has_earlier_entries {
    prove entries_before(entries, period).is_empty()
    prove every row, line in found.lines { line.opening == 0 } by {
      counting.subtotal_sums_entries(
        tree,
        entries_before(entries, period),
        found.opening,
        row,
        :debit,
      )
      counting.subtotal_sums_entries(
        tree,
        entries_before(entries, period),
        found.opening,
        row,
        :credit,
      )
    }
  }
}

// The claims of Trial.new that other proofs build on.
pub spec fn Trial.is_of(self, tree: Tree, entries: [DatedEntry], period: Period) -> Bool {
  @fits(tree)
    and @opening.is_of(tree, entries_before(entries, period))
    and @closing.is_of(tree, entries_up_to(entries, period))
    and (every row, line in @lines {
      line.add_up()
        and line.opening == @opening.lines[row].total.debits - @opening.lines[row].total.credits
        and line.are_of(entries, period, number => counts_toward(tree, @closing.lines, number, row))
    })
    and (every at, flag in @closing.flags {
      @flags[at].add_up()
        and @flags[at].moved == 0
        and @flags[at].are_of(entries, period, number => number == flag.number)
    })
    and @grand_total.add_up()
    and @grand_total.moved == 0
    and @grand_total.are_of(entries, period, _ => true)
}

pub spec fn Trial.fits(self, tree: Tree) -> Bool {
  rollup.fits(tree.shape, @opening.lines)
    and rollup.fits(tree.shape, @closing.lines)
    and @lines.size == tree.accounts.size
    and @flags.size == @closing.flags.size
}

pub fn entries_before(entries: [DatedEntry], period: Period) -> List<Entry> {
  claim result
    == entries.filter(each => time_of(each.date, period) is :before).map(each => each.entry)

  entries.filter(each => each.date < period.from).map(each => each.entry)
}

pub fn entries_up_to(entries: [DatedEntry], period: Period) -> List<Entry> {
  claim result
    == entries.filter(each => time_of(each.date, period) is not :after).map(each => each.entry)

  entries.filter(each => each.date <= period.to).map(each => each.entry)
}

// The rows that stand under different headings in the two reports, in the tree's order.
pub fn Trial.moved_rows(self) -> List<Size> {
  require @opening.lines.size == @closing.lines.size

  claim every row in result { row < @closing.lines.size }
  claim every row, line in @closing.lines {
    result.has(row) == (line.under != @opening.lines[row].under)
  }

  claim every at in 1..result.size { result[at - 1] < result[at] }

  var rows = List<Size>()
  for row, line in @closing.lines {
    if line.under != @opening.lines[row].under { rows.push(row) }
  }

  rows
}

// `earlier` is the part of `closing` that was entered before the period. It differs from `opening`
// only for a heading that has gained or lost a line.
fn figures(opening: Turnover, earlier: Turnover, closing: Turnover) -> Figures {
  Figures {
    opening: opening.balance(:debit),
    turnover: closing.minus(earlier),
    moved: earlier.balance(:debit) - opening.balance(:debit),
    closing: closing.balance(:debit),
  }
}

// Returns what each of the closing flags held at the opening. An account that the tree doesn't list
// had no flag then if its first entry is in the period.
fn opening_amounts(opening: [Flag], closing: [Flag]) -> List<Turnover> {
  claim result.size == closing.size
  claim every at, flag in closing { is_amount_of(result[at], flag.number, opening) }

  amounts = Map.of(opening, flag => (flag.number, flag.amount))
  closing.map(flag => amounts.get(flag.number) else Turnover {})
}
