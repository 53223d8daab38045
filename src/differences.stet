// Compares the new report with the old function's, and traces each difference to its causes.
import ./books { Money, Side }
import ./outline { Item }
import ./prefixes
import ./report { Report }
import ./rollup
import ./tree { Tree }

// Why an account counts toward a line in only one of the two reports.
pub type Move = declared_here | declared_elsewhere | reversed_in | reversed_out | unplaced

pub type Cause =
  | account(number: Text, Move)
  | shown_as(Side)  // The old function shows the line on the other side.
  | line_unplaced
  | unexplained  // The old function didn't do what prefixes.stet says.

pub data Step { cause: Cause, effect: Money }

// `after` is none if the line has no place in the new report.
pub type Difference {
  pub readonly row: Size,
  pub readonly before: Money,
  pub readonly after: Money?,
  pub readonly steps: List<Step>,
}
  // **The steps lead from the old amount to the new one, to the cent.**
  claim @before + @steps.sum(step => step.effect) == (@after else 0)

// How a line's two sets of accounts differ. Both amounts are debits less credits.
data Trail { by_prefix: Money = 0, moves: List<(Text, Move, Money)> = [] }

// `before` has the old function's amount for each of the tree's rows.
pub fn find(tree: Tree, report: Report, before: [Money]) -> List<Difference> {
  require before.size == tree.accounts.size
  proved require rollup.fits(tree.shape, report.lines)

  var shown = List<Item?>.filled(before.size, none)
  for item in outline.items(tree, report) { shown[item.row] = item }
  between(tree, before, shown, trails(tree, report))
}

fn between(tree: Tree, before: [Money], shown: [Item?], trails: [Trail]) -> List<Difference> {
  // **A line is listed if its amount differs, and only then.**
  claim every row, amount in before {
    shown[row]?.balance == amount or result.any(difference => difference.row == row)
  }

  claim every difference in result {
    difference.row < before.size
      and difference.before == before[difference.row]
      and difference.after == shown[difference.row]?.balance
      and difference.after != difference.before
  }

  var found = List<Difference>()
  for row, amount in before {
    after = shown[row]?.balance
    if after == amount { continue }
    var steps = steps_to(shown[row], prefixes.side(tree.accounts[row].number), trails[row])
    rest = (after else 0) - amount - steps.sum(step => step.effect)
    if rest != 0 { steps.push(Step { cause: :unexplained, effect: rest }) }
    found.push(Difference { row, before: amount, after, steps })
  }

  found
}

fn on_side(side: Side, debits_less_credits: Money) -> Money {
  if side is :debit { debits_less_credits } else { -debits_less_credits }
}

// These come from the books alone, and not from the old amount, so that they can disagree with it.
fn steps_to(shown: Item?, old_side: Side, trail: Trail) -> List<Step> {
  expected = on_side(old_side, trail.by_prefix)
  item = shown else return [Step { cause: :line_unplaced, effect: -expected }]

  var steps = List<Step>()
  if item.side != old_side and expected != 0 {
    steps.push(Step { cause: :shown_as(item.side), effect: -expected * 2 })
  }

  for (number, move, amount) in trail.moves {
    steps.push(Step { cause: :account(number, move), effect: on_side(item.side, amount) })
  }

  steps
}

// Follows each account up through both reports, and returns a trail for each of the tree's rows.
fn trails(tree: Tree, report: Report) -> List<Trail> {
  var found = List.filled(tree.accounts.size, Trail {})
  for row, account in tree.accounts {
    net = report.lines[row].own.balance(:debit)
    if net == 0 or not tree.shape.has_place(row) { continue }
    old_rows = rows_by_prefix(tree, account.number)
    new_rows = path_from(row, at => report.lines[at].under)
    declared_rows = path_from(row, at => tree.shape.nodes[at].parent.target())
    for at in old_rows {
      found[at].by_prefix += net
      if new_rows.has(at) { continue }
      move: Move = if declared_rows.has(at) { :reversed_out } else { :declared_elsewhere }
      found[at].moves.push((account.number, move, -net))
    }

    for at in new_rows {
      if old_rows.has(at) { continue }
      move: Move = if declared_rows.has(at) { :declared_here } else { :reversed_in }
      found[at].moves.push((account.number, move, net))
    }
  }

  for flag in report.flags {
    net = flag.amount.balance(:debit)
    if net == 0 { continue }
    for at in rows_by_prefix(tree, flag.number) {
      found[at].by_prefix += net
      found[at].moves.push((flag.number, :unplaced, -net))
    }
  }

  found
}

fn rows_by_prefix(tree: Tree, number: Str) -> Set<Size> {
  Set.of(prefixes.of(number).filter_map(prefix => tree.find(prefix)))
}

fn path_from(row: Size, above: fn(Size) -> Size?) -> Set<Size> {
  var path = Set<Size>(), next: Size? = row
  while next is some(at) {
    path.add(at)
    next = above(at)
  }

  path
}
