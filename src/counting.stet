// Proves which entries count toward each subtotal. Nothing here runs.
import ./books { Entry, Money, Side, Turnover }
import ./report { Report, entered }
import ./rollup { Line }
import ./shape { Shape }
import ./tree { Tree }

// Whether a row is `top`, or is shown under it at any depth.
pub spec fn is_within(shape: Shape, lines: [Line], row: Int, top: Int) -> Bool {
  shape.leads_to(lines.map(line => line.under), row, top)
}

pub spec fn counts_toward(tree: Tree, lines: [Line], number: Text, top: Int) -> Bool {
  tree.accounts.find_where(account => account.number == number) is some(row)
    and is_within(tree.shape, lines, row, top)
}

// **An entry counts once in its own line and in each line above that, and in no other.**
pub proof fn subtotal_sums_entries(
  tree: Tree,
  entries: [Entry],
  report: Report,
  top: Size,
  side: Side,
) {
  require report.is_of(tree, entries) and top < tree.accounts.size

  claim report.lines[top].total.on(side)
    == entries.sum(entry => if counts_toward(tree, report.lines, entry.account, top) {
      entry.amount.on(side)
    } else {
      0
    })

  line_holds_its_entries(tree, entries, report.lines, top, side)
}

// The same, wherever the lines stand, and not just where these entries would put them.
pub proof fn line_holds_its_entries(
  tree: Tree,
  entries: [Entry],
  lines: [Line],
  top: Size,
  side: Side,
) {
  require rollup.fits(tree.shape, lines) and rollup.adds_up(lines, side) and top < lines.size
  require every row, account in tree.accounts {
    lines[row].own.on(side) == entered(entries, account.number, side)
  }

  claim lines[top].total.on(side)
    == entries.sum(entry => if counts_toward(tree, lines, entry.account, top) {
      entry.amount.on(side)
    } else {
      0
    })

  subtotal_sums_rows(tree.shape, lines, top, side)
  numbers = tree.accounts.map(account => Text(account.number))
  sum_by_account(numbers, entries, side, number => counts_toward(tree, lines, number, top))
  prove every row, number in numbers {
    counts_toward(tree, lines, number, top) == is_within(tree.shape, lines, row, top)
  }

  prove range_list(0, numbers.size)
      .sum(row => if is_within(tree.shape, lines, row, top) { own_at(lines, row, side) } else { 0 })
    == numbers.sum(number => if counts_toward(tree, lines, number, top) {
      entered(entries, number, side)
    } else {
      0
    })
}

spec fn own_at(lines: [Line], row: Int, side: Side) -> Money {
  if lines.get(row) is some(line) { line.own.on(side) } else { 0 }
}

spec fn total_at(lines: [Line], row: Int, side: Side) -> Money {
  if lines.get(row) is some(line) { line.total.on(side) } else { 0 }
}

// Add up the equation for each subtotal within `top`. Every one but its own is on both sides.
proof fn subtotal_sums_rows(shape: Shape, lines: [Line], top: Size, side: Side) {
  require rollup.fits(shape, lines) and rollup.adds_up(lines, side) and top < lines.size

  claim lines[top].total.on(side)
    == range_list(0, lines.size)
      .sum(row => if is_within(shape, lines, row, top) { own_at(lines, row, side) } else { 0 })

  rows = range_list(0, lines.size)
  prove every row in rows {
    rows.sum(below => passed_up(shape, lines, top, side, row, below))
      == received(shape, lines, top, side, row)
  } by {
    prove lines[row].total.on(side)
      == lines[row].own.on(side) + rollup.total_under(lines, row, side)
    cases is_within(shape, lines, row, top)
  }

  prove every below in rows {
    rows.sum(row => passed_up(shape, lines, top, side, row, below))
      == given(shape, lines, top, side, below)
  } by {
    if lines[below].under is some(above) {
      prove is_within(shape, lines, above, top)
        == (below != top and is_within(shape, lines, below, top))
      sum_differs_at(rows, above, row => passed_up(shape, lines, top, side, row, below), _ => 0)
    }
  }

  sum_by_rows_or_columns(
    rows,
    rows,
    (row, below) => passed_up(shape, lines, top, side, row, below),
    row => received(shape, lines, top, side, row),
    below => given(shape, lines, top, side, below),
  )
  sum_differs_at(
    rows,
    top,
    row => given(shape, lines, top, side, row),
    row => if is_within(shape, lines, row, top) { total_at(lines, row, side).units } else { 0 },
  )
}

// These three are in cents, which std's lemmas need.
spec fn passed_up(shape: Shape, lines: [Line], top: Size, side: Side, row: Int, below: Int) -> Int {
  if is_within(shape, lines, row, top) and lines.get(below)?.under == row {
    total_at(lines, below, side).units
  } else {
    0
  }
}

spec fn received(shape: Shape, lines: [Line], top: Size, side: Side, row: Int) -> Int {
  if is_within(shape, lines, row, top) {
    (total_at(lines, row, side) - own_at(lines, row, side)).units
  } else {
    0
  }
}

spec fn given(shape: Shape, lines: [Line], top: Size, side: Side, row: Int) -> Int {
  if row != top and is_within(shape, lines, row, top) {
    total_at(lines, row, side).units
  } else {
    0
  }
}

// Adding up some accounts' totals is the same as adding up their entries.
pub proof fn sum_by_account(
  numbers: [Text],
  entries: [Entry],
  side: Side,
  is_chosen: fn(Text) -> Bool,
) {
  require numbers.all_distinct(number => number)
  require every entry in entries {
    if is_chosen(entry.account) { numbers.has(entry.account) }
  }

  decreases entries.size

  claim numbers.sum(number => if is_chosen(number) { entered(entries, number, side) } else { 0 })
    == entries.sum(entry => if is_chosen(entry.account) { entry.amount.on(side) } else { 0 })

  last = entries.last() else return
  earlier = entries[..entries.size - 1]
  sum_by_account(numbers, earlier, side, is_chosen)
  if numbers.find(last.account) is some(at) {
    sum_differs_at(
      numbers,
      at,
      number => if is_chosen(number) { entered(entries, number, side).units } else { 0 },
      number => if is_chosen(number) { entered(earlier, number, side).units } else { 0 },
    )
  }
}
