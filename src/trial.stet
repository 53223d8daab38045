// Works out a period's trial balance from the reports at its two ends.
import ./books { DatedEntry, Money, Turnover }
import ./dates { Period }
import ./report { Flag, Report }
import ./rollup
import ./tree { Tree }

// The amounts on one row. Each balance is its debits less its credits, whatever the section.
pub data Figures { opening: Money, turnover: Turnover, moved: Money, closing: Money }

pub data Trial {
  opening: Report,       // of the entries before the period
  closing: Report,       // of those up to its end
  lines: List<Figures>,  // for each of the tree's rows
  flags: List<Figures>,  // for each of the closing report's flags
  grand_total: Figures,
  left_out: Size,  // how many entries come after the period
}

pub fn Trial.new(tree: Tree, entries: [DatedEntry], period: Period) -> Trial {
  opening = Report(tree, entries.filter(each => each.date < period.from).map(each => each.entry))
  closing = Report(tree, entries.filter(each => each.date <= period.to).map(each => each.entry))
  Trial {
    lines: line_figures(tree, opening, closing),
    flags: flag_figures(opening.flags, closing.flags),
    grand_total: figures(opening.grand_total, opening.grand_total, closing.grand_total),
    left_out: entries.count(each => each.date > period.to),
    opening,
    closing,
  }
}

// The rows that stand under different headings in the two reports, in the tree's order.
pub fn Trial.moved_rows(self) -> List<Size> {
  var rows = List<Size>()
  for row, line in @closing.lines {
    if line.under != @opening.lines[row].under { rows.push(row) }
  }

  rows
}

// `earlier` is the part of `closing` that was entered before the period. It differs from `opening`
// only for a heading that has gained or lost a line.
fn figures(opening: Turnover, earlier: Turnover, closing: Turnover) -> Figures {
  Figures {
    opening: opening.balance(:debit),
    turnover: closing.minus(earlier),
    moved: earlier.balance(:debit) - opening.balance(:debit),
    closing: closing.balance(:debit),
  }
}

fn line_figures(tree: Tree, opening: Report, closing: Report) -> List<Figures> {
  earlier = rollup.add_up_as(tree.shape, closing.lines, opening.lines.map(line => line.own))
  List.filled_by(
    earlier.size,
    row => figures(opening.lines[row].total, earlier[row].total, closing.lines[row].total),
  )
}

// An account that the tree doesn't list has no opening flag if its first entry is in the period.
fn flag_figures(opening: [Flag], closing: [Flag]) -> List<Figures> {
  amounts = Map.of(opening, flag => (flag.number, flag.amount))
  closing.map(flag => {
    earlier = amounts.get(flag.number) else Turnover {}
    figures(earlier, earlier, flag.amount)
  })
}
