import time { Date }
import ./books { Entry }
import ./helpers { credit, debit, tree_of }
import ./samples { DatedPosting, Day, Rows }

fn on(day: Day, take entry: Entry) -> DatedEntry { DatedEntry { date: samples.date(day), entry } }

fn banks() -> Tree {
  tree_of([
    "A,Activo,section,,debit,",
    "P,Pasivo,section,,credit,",
    "1,Cheques,line,A,debit,P",
  ])
}

test "a line changes sides by its closing balance, and not by the period's entries" {
  entries = [on(0, debit("1", 92_000.50)), on(1, credit("1", 50_000))]
  trial = Trial(banks(), entries, samples.period(1, 1))
  expect trial.closing.lines[2].under == 0
  expect trial.lines[0] == Figures {
    opening: 92_000.50,
    turnover: Turnover { credits: 50_000 },
    moved: 0,
    closing: 42_000.50,
  }
}

test "a line that changes sides takes its earlier balance from one heading to the other" {
  trial = Trial(banks(), [on(1, credit("1", 14)), on(0, debit("1", 10))], samples.period(1, 1))
  expect trial.lines == [
    Figures { opening: 10, turnover: Turnover {}, moved: -10, closing: 0 },
    Figures { opening: 0, turnover: Turnover { credits: 14 }, moved: 10, closing: -4 },
    Figures { opening: 10, turnover: Turnover { credits: 14 }, moved: 0, closing: -4 },
  ]
}

test "accounts with no place have their own figures, unless they only come after the period" {
  entries = [
    on(3, debit("7", 1)),
    on(2, debit("8", 2)),
    on(0, credit("9", 5)),
    on(1, debit("9", 3)),
  ]
  trial = Trial(banks(), entries, samples.period(1, 2))
  expect trial.closing.flags.map(flag => flag.number) == ["8", "9"] and trial.left_out == 1
  expect trial.flags == [
    Figures { opening: 0, turnover: Turnover { debits: 2 }, moved: 0, closing: 2 },
    Figures { opening: -5, turnover: Turnover { debits: 3 }, moved: 0, closing: -2 },
  ]
  expect trial.grand_total
    == Figures { opening: -5, turnover: Turnover { debits: 5 }, moved: 0, closing: 0 }
}

test "a period may span the whole calendar, with no entries" {
  from = Date { year: 1, month: 1, day: 1 }
  trial = Trial(banks(), [], Period { from, to: Date { year: 9999, month: 12, day: 31 } })
  expect trial.grand_total == Figures { opening: 0, turnover: Turnover {}, moved: 0, closing: 0 }
}

test "every row adds up, and opens the next period as it closed" (
  rows: Rows,
  postings: List<DatedPosting>,
) {
  tree = samples.tree(each(samples.variants(rows)), :mexican)
  entries = samples.dated_entries(postings, :mexican)
  first = Trial(tree, entries, samples.period(1, 2))
  next = Trial(tree, entries, samples.period(3, 4))
  for row in first.lines + first.flags + [first.grand_total] {
    expect row.opening + row.turnover.debits - row.turnover.credits + row.moved == row.closing
  }

  expect next.lines.map(row => row.opening) == first.lines.map(row => row.closing)
  expect next.grand_total.opening == first.grand_total.closing
  for at, flag in first.closing.flags {
    later = next.closing.flags.find_where(each => each.number == flag.number)
      else panic("it's still flagged")
    expect next.flags[later].opening == first.flags[at].closing
  }
}
