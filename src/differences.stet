// Compares the new report with the old function's, and traces each difference to its causes.
part proofs/differences

import ./books { Entry, Money, Side }
import ./outline { Item, balance_of }
import ./prefixes
import ./report { Flag, Report, entered }
import ./rollup { Line }
import ./shape { Shape }
import ./counting { counts_toward, is_within }
import ./tree { Tree }

// Why an account counts toward a line in only one of the two reports.
pub type Move = declared_here | declared_elsewhere | reversed_in | reversed_out | unplaced

pub type Cause =
  | account(number: Text, Move)
  | shown_as(Side)  // The old function shows the line on the other side.
  | line_unplaced
  | unexplained  // The old function didn't do what prefixes.stet says.

pub data Step { cause: Cause, effect: Money }

// `after` is none if the line has no place in the new report.
pub type Difference {
  pub readonly row: Size,
  pub readonly before: Money,
  pub readonly after: Money?,
  pub readonly steps: List<Step>,
}
  // **The steps lead from the old amount to the new one, to the cent.**
  claim @before + @steps.sum(step => step.effect) == (@after else 0)

// An account that has joined or left a line, and the debits less credits that the line gains by it.
data MovedAccount { number: Text, move: Move, amount: Money }

// How a line's two sets of accounts differ. `by_prefix` is the old set's debits less credits.
data Regrouping { by_prefix: Money = 0, moves: List<MovedAccount> = [] }

// Why an account counts toward a line in only one of the reports, or none if it's both or neither.
spec fn move_of(tree: Tree, lines: [Line], number: Text, line: Int) -> Move? {
  by_prefix = is_under_prefix(tree, number, line)
  found = tree.accounts.find_where(account => account.number == number)
  if found is some(row) and tree.shape.has_place(row) {
    is_declared = tree.shape.leads_to(tree.shape.nodes.map(node => node.parent.target()), row, line)
    if is_within(tree.shape, lines, row, line) == by_prefix { return none }
    if by_prefix {
      return if is_declared { :reversed_out } else { :declared_elsewhere }
    }

    return if is_declared { :declared_here } else { :reversed_in }
  }

  if by_prefix { :unplaced } else { none }
}

spec fn is_under_prefix(tree: Tree, number: Text, line: Int) -> Bool {
  tree.accounts.get(line) is some(account) and number.starts_with(account.number)
}

spec fn net_of(entries: [Entry], number: Text) -> Money {
  entered(entries, number, :debit) - entered(entries, number, :credit)
}

// What a move adds to a line, as debits less credits.
spec fn gain(move: Move, net: Money) -> Money {
  if move is :declared_here | :reversed_in { net } else { -net }
}

// Whether a step says something true of a line, whose amount in the old report was `before`.
spec fn Step.is_true(
  self,
  tree: Tree,
  entries: [Entry],
  lines: [Line],
  row: Size,
  before: Money,
) -> Bool {
  account = tree.accounts.get(row) else return false
  by_prefix = prefixes.old_amount(account.number, entries)
  side = rollup.side_shown(tree.shape, lines, row)
  match @cause {
    :account(number, move) => {
      amount = gain(move, net_of(entries, number))
      tree.shape.has_place(row)
        and move_of(tree, lines, number, row) == move
        and @effect == if side == :debit { amount } else { -amount }
    }
    :shown_as(new_side) => tree.shape.has_place(row)
      and side == new_side
      and (new_side is :credit) != prefixes.is_credit(account.number)
      and @effect == by_prefix * -2
    :line_unplaced => not tree.shape.has_place(row) and @effect == -by_prefix
    :unexplained => before != by_prefix and @effect == by_prefix - before
  }
}

// Whether the steps are all true, give no cause twice, and name every account that has moved.
spec fn Difference.is_traced(self, tree: Tree, entries: [Entry], lines: [Line]) -> Bool {
  (every step in @steps { step.is_true(tree, entries, lines, @row, @before) })
    and @steps.all_distinct(step => step.cause)
    and every entry in entries {
      if tree.shape.has_place(@row)
          and net_of(entries, entry.account) != 0
          and move_of(tree, lines, entry.account, @row) is some(move) {
        @steps.any(step => step.cause == :account(entry.account, move))
      }
    }
}

// Whether an amount is a row's Balance in the new report, or none if it has no place there.
spec fn is_balance(amount: Money?, tree: Tree, report: Report, row: Size) -> Bool {
  if tree.shape.has_place(row) {
    amount is some(shown) and shown == balance_of(tree, report, row)
  } else {
    amount is none
  }
}

// `before` has the old function's amount for each of the tree's rows.
pub fn find(
  tree: Tree,
  entries: ProofOnly<List<Entry>>,
  report: Report,
  before: [Money],
) -> List<Difference> {
  require before.size == tree.accounts.size
  proved require report.is_of(tree, entries)

  // **A line is listed once if its amount differs, and only then.**
  claim result.all_distinct(difference => difference.row)
  claim every row, amount in before {
    is_balance(amount, tree, report, row) or result.any(difference => difference.row == row)
  }

  claim every difference in result {
    difference.row < before.size
      and difference.before == before[difference.row]
      and is_balance(difference.after, tree, report, difference.row)
      and difference.after != difference.before
  }

  // **Each cause has the right account, reason and amount.** All that's ever unexplained is how far
  // the Python is from prefixes.old_amount.
  claim every difference in result { difference.is_traced(tree, entries, report.lines) }

  shown = items_by_row(tree, report)
  var found = List<Difference>()
  for row, regrouping in regroupings(tree, entries, report) {
    invariant every difference in found {
      difference.row < row and difference.is_traced(tree, entries, report.lines)
    }

    if shown[row]?.balance == before[row] { continue }
    found.push(trace_line(tree, entries, report, row, before[row], shown[row], regrouping))
  }

  found
}

fn items_by_row(tree: Tree, report: Report) -> List<Item?> {
  proved require rollup.fits(tree.shape, report.lines)

  claim result.size == tree.accounts.size
  claim every row, shown in result { is_item(shown, tree, report, row) }

  var found = List<Item?>.filled(tree.accounts.size, none)
  items = outline.items(tree, report)
  for item in items {
    invariant every row, shown in found {
      if shown is some(each) { each.row == row and items.has(each) }
    }

    found[item.row] = item
  }

  found
}

fn trace_line(
  tree: Tree,
  entries: ProofOnly<List<Entry>>,
  report: Report,
  row: Size,
  before: Money,
  shown: Item?,
  regrouping: Regrouping,
) -> Difference {
  proved require row < tree.accounts.size and report.lines.size == tree.accounts.size
  proved require is_item(shown, tree, report, row)
    and regrouping.is_of(tree, entries, report.lines, row)

  claim result.row == row and result.before == before and result.after == shown?.balance
  claim result.is_traced(tree, entries, report.lines)

  after = shown?.balance
  var steps = steps_to(shown, prefixes.side(tree.accounts[row].number), regrouping)
  proof old_amount_is_net(tree, entries, row)
  prove (after else 0) - steps.sum(step => step.effect)
    == prefixes.old_amount(tree.accounts[row].number, entries)
  prove every step in steps {
    step.cause is not :unexplained and step.is_true(tree, entries, report.lines, row, before)
  }

  prove steps.all_distinct(step => step.cause)
  prove every each in regrouping.moves {
    shown is none or steps.any(step => step.cause == :account(each.number, each.move))
  }

  rest = (after else 0) - before - steps.sum(step => step.effect)
  if rest != 0 { steps.push(Step { cause: :unexplained, effect: rest }) }
  Difference { row, before, after, steps }
}

fn on_side(side: Side, debits_less_credits: Money) -> Money {
  if side is :debit { debits_less_credits } else { -debits_less_credits }
}

// These come from the books alone, and not from the old amount, so that they can disagree with it.
fn steps_to(shown: Item?, old_side: Side, regrouping: Regrouping) -> List<Step> {
  expected = on_side(old_side, regrouping.by_prefix)
  item = shown else return [Step { cause: :line_unplaced, effect: -expected }]

  var steps = List<Step>()
  if item.side != old_side and expected != 0 {
    steps.push(Step { cause: :shown_as(item.side), effect: -expected * 2 })
  }

  spec first = steps
  for at, moved in regrouping.moves {
    invariant steps.size == first.size + at and steps[..first.size] == first
    invariant every done in 0..at {
      each = regrouping.moves[done]
      steps[first.size + done].cause == :account(each.number, each.move)
        and steps[first.size + done].effect
          == if item.side is :debit { each.amount } else { -each.amount }
    }

    invariant steps.sum(step => step.effect)
      == first.sum(step => step.effect)
        + if item.side is :debit {
          regrouping.moves[..at].sum(each => each.amount)
        } else {
          -regrouping.moves[..at].sum(each => each.amount)
        }

    effect = on_side(item.side, moved.amount)
    steps.push(Step { cause: :account(moved.number, moved.move), effect })
  }

  steps
}

// Follows each account up through both reports, and returns a regrouping for each of the tree's
// rows.
fn regroupings(tree: Tree, entries: ProofOnly<List<Entry>>, report: Report) -> List<Regrouping> {
  proved require report.is_of(tree, entries)

  claim result.size == tree.accounts.size
  claim every line, regrouping in result { regrouping.is_of(tree, entries, report.lines, line) }

  shown_under = report.lines.map(line => line.under)
  declared_under = tree.shape.nodes.map(node => node.parent.target())
  var found = List.filled(tree.accounts.size, Regrouping {})
  spec var followed = List<Text>()
  for row, account in tree.accounts {
    invariant are_regroupings(found, tree, entries, report.lines, followed)
    invariant every at, each in tree.accounts {
      followed.has(each.number) == (at < row and tree.shape.has_place(at))
    }

    invariant every number in followed { tree.accounts.any(each => each.number == number) }

    if not tree.shape.has_place(row) { continue }
    spec earlier = found
    net = report.lines[row].own.balance(:debit)
    prove net == net_of(entries, account.number)
    if net != 0 {
      old_rows = rows_by_prefix(tree, account.number)
      new_rows = path_from(tree.shape, row, shown_under)
      declared_rows = path_from(tree.shape, row, declared_under)
      add_placed(edit found, account.number, net, old_rows, new_rows, declared_rows)
    }

    prove tree.accounts.find_where(each => each.number == account.number) == row
    prove every line, regrouping in found {
      regrouping.adds(earlier[line], tree, entries, report.lines, line, account.number)
    }

    proof follow_one_more(earlier, found, tree, entries, report.lines, followed, account.number)
    spec followed = followed + [account.number]
  }

  spec placed = followed
  for at, flag in report.flags {
    invariant are_regroupings(found, tree, entries, report.lines, followed)
    invariant followed == placed + report.flags[..at].map(each => each.number)

    spec earlier = found
    net = flag.amount.balance(:debit)
    prove net == net_of(entries, flag.number)
    if net != 0 {
      add_unplaced(edit found, flag.number, net, rows_by_prefix(tree, flag.number))
    }

    prove every row, account in tree.accounts {
      account.number != flag.number or not tree.shape.has_place(row)
    }

    prove every line, regrouping in found {
      regrouping.adds(earlier[line], tree, entries, report.lines, line, flag.number)
    }

    prove not followed.has(flag.number)
    proof follow_one_more(earlier, found, tree, entries, report.lines, followed, flag.number)
    spec followed = followed + [flag.number]
  }

  prove every flag in report.flags { followed.has(flag.number) }
  prove every account in tree.accounts { followed.has(account.number) }
  prove every entry in entries { followed.has(entry.account) }
  prove every line, regrouping in found { regrouping.is_of(tree, entries, report.lines, line) } by {
    followed_all(regrouping, tree, entries, report, line, followed)
  }

  found
}

fn add_placed(
  edit found: List<Regrouping>,
  number: Str,
  net: Money,
  old_rows: Set<Size>,
  new_rows: Set<Size>,
  declared_rows: Set<Size>,
) {
  claim found.size == (old found).size
  claim every at, regrouping in found {
    regrouping.by_prefix == (old found)[at].by_prefix + (if old_rows.has(at) { net } else { 0 })
      and regrouping.has_moved(
        (old found)[at],
        number,
        move_between(old_rows.has(at), new_rows.has(at), declared_rows.has(at)),
        net,
      )
  }

  for at in old_rows {
    invariant every line, regrouping in found {
      is_done = old_rows.has(line) and not _rest.has(line)
      regrouping.by_prefix == (old found)[line].by_prefix + (if is_done { net } else { 0 })
        and regrouping.has_moved(
          (old found)[line],
          number,
          if is_done {
            move_between(true, new_rows.has(line), declared_rows.has(line))
          } else {
            none
          },
          net,
        )
    }

    found[at].by_prefix += net
    if new_rows.has(at) { continue }
    move: Move = if declared_rows.has(at) { :reversed_out } else { :declared_elsewhere }
    found[at].moves.push(MovedAccount { number, move, amount: -net })
  }

  for at in new_rows {
    invariant every line, regrouping in found {
      regrouping.by_prefix
          == (old found)[line].by_prefix + (if old_rows.has(line) { net } else { 0 })
        and regrouping.has_moved(
          (old found)[line],
          number,
          if old_rows.has(line) or not _rest.has(line) {
            move_between(old_rows.has(line), new_rows.has(line), declared_rows.has(line))
          } else {
            none
          },
          net,
        )
    }

    if old_rows.has(at) { continue }
    move: Move = if declared_rows.has(at) { :declared_here } else { :reversed_in }
    found[at].moves.push(MovedAccount { number, move, amount: net })
  }
}

fn add_unplaced(edit found: List<Regrouping>, number: Str, net: Money, old_rows: Set<Size>) {
  claim found.size == (old found).size
  claim every at, regrouping in found {
    regrouping.by_prefix == (old found)[at].by_prefix + (if old_rows.has(at) { net } else { 0 })
      and regrouping.has_moved(
        (old found)[at],
        number,
        if old_rows.has(at) { :unplaced } else { none },
        net,
      )
  }

  for at in old_rows {
    invariant every line, regrouping in found {
      is_done = old_rows.has(line) and not _rest.has(line)
      regrouping.by_prefix == (old found)[line].by_prefix + (if is_done { net } else { 0 })
        and regrouping.has_moved(
          (old found)[line],
          number,
          if is_done { :unplaced } else { none },
          net,
        )
    }

    found[at].by_prefix += net
    found[at].moves.push(MovedAccount { number, move: :unplaced, amount: -net })
  }
}

fn rows_by_prefix(tree: Tree, number: Str) -> Set<Size> {
  claim every row, account in tree.accounts {
    result.has(row) == number.starts_with(account.number)
  }

  Set.of(prefixes.of(number).filter_map(prefix => tree.find(prefix)))
}

fn path_from(shape: Shape, row: Size, above: [Size?]) -> Set<Size> {
  proved require shape.has_place(row)
  proved require every at, next in above {
    if shape.has_place(at) and next is some(up) { shape.rank(up) < shape.rank(at) }
  }

  claim every top in 0..above.size { result.has(top) == shape.leads_to(above, row, top) }

  var path = Set<Size>(), next: Size? = row
  while next is some(at) {
    invariant every top in 0..above.size {
      shape.leads_to(above, row, top)
        == (path.has(top) or (next is some(rest) and shape.leads_to(above, rest, top)))
    }

    path.add(at)
    next = above[at]
  }

  path
}
