// Lays out what the commands print.
import printf
import unicode
import ./books { Listing, Money, Turnover }
import ./dates { Period }
import ./differences { Cause, Difference, Move }
import ./outline { Item }
import ./report { Flag, Report }
import ./rollup
import ./tree { Account, Tree }
import ./trial { Figures, Trial }

fn figure(amount: Money) -> Text { amount.text().with_commas() }

// The words on a row, which are the same in a report and a trial balance.
data Label { number: Text = "", name: Text, note: Text = "" }

const total_label = Label { name: "Grand total" }

fn line_label(tree: Tree, report: Report, item: Item) -> Label {
  account = tree.accounts[item.row]
  has_moved = rollup.changes_sides(tree.shape.nodes[item.row], report.lines[item.row].total)
  Label {
    number: account.number,
    name: "  ".repeat(item.depth) + account.name,
    note: note_on(account, has_moved),
  }
}

fn flag_label(flag: Flag) -> Label {
  Label { number: flag.number, name: flag.name, note: "NO PLACE: {flag.reason}" }
}

fn note_on(account: Account, has_moved: Bool) -> Text {
  if has_moved {
    return if account.parent is some(parent) {
      "changed sides, from {parent}"
    } else {
      "changed sides"
    }
  }

  match account.kind {
    :section => account.side.name
    :line => ""
    :offset => "offset"
  }
}

pub fn old_report(chart: [Listing], amounts: [Money]) -> Text {
  require amounts.size == chart.size

  var rows: List<List<Text>> = [["Number", "Account", "Balance"]]
  for row, listing in chart {
    rows.push([listing.number, listing.name, figure(amounts[row])])
  }

  unicode.format_table(rows, [:left, :left, :right])
}

pub fn report_table(tree: Tree, report: Report, hide_empty: Bool) -> Text {
  proved require rollup.fits(tree.shape, report.lines)

  rows = report_rows(tree, report, hide_empty)
  unicode.format_table(rows, [:left, :left, :right, :right, :right])
}

// The lines that a report prints.
fn report_items(tree: Tree, report: Report, hide_empty: Bool) -> List<Item> {
  proved require rollup.fits(tree.shape, report.lines)

  // **Only the option leaves a line out,** and just if it's all zeros and heads no line that stays.
  claim if not hide_empty { result == outline.items(tree, report) }
  claim if hide_empty {
    result == outline.items(tree, report).filter(item => {
      total = report.lines[item.row].total
      total.debits != 0
        or total.credits != 0
        or item.balance != 0
        or outline.heads_any(report, item.row, result)
    })
  }

  // **No amount goes missing from the page,** or is read under the wrong heading.
  claim every row, line in report.lines {
    if tree.shape.has_place(row) and (line.total.debits != 0 or line.total.credits != 0) {
      result.any(item => item.row == row)
    }
  }

  claim outline.is_under_headings(report, result)

  if not hide_empty { return outline.items(tree, report) }
  outline.without_empty(tree, report, report.lines.map(line => line.total == Turnover {}))
}

// Whether a row of the report has these under Number, Debits, Credits and Balance.
spec fn shows(cells: [Text], number: Str, total: Turnover, balance: Str) -> Bool {
  cells.size == 6
    and cells[0] == number
    and cells[2] == figure(total.debits)
    and cells[3] == figure(total.credits)
    and cells[4] == balance
}

fn report_rows(tree: Tree, report: Report, hide_empty: Bool) -> List<List<Text>> {
  proved require rollup.fits(tree.shape, report.lines)

  // **The table has a row for each of those lines, for each flag and for the grand total,** and no
  // other.
  spec shown = report_items(tree, report, hide_empty)
  claim result.size == 1 + shown.size + report.flags.size + 1
  claim result[0] == ["Number", "Account", "Debits", "Credits", "Balance"]
  claim every at, item in shown {
    shows(
      result[1 + at],
      tree.accounts[item.row].number,
      report.lines[item.row].total,
      figure(item.balance),
    )
  }

  claim every at, flag in report.flags {
    cells = result[1 + shown.size + at]
    shows(cells, flag.number, flag.amount, "") and cells[5].starts_with("NO PLACE")
  }

  claim shows(result[result.size - 1], "", report.grand_total, "")

  var rows: List<List<Text>> = [["Number", "Account", "Debits", "Credits", "Balance"]]
  for item in report_items(tree, report, hide_empty) {
    total = report.lines[item.row].total
    rows.push(report_row(line_label(tree, report, item), total, figure(item.balance)))
  }

  for flag in report.flags { rows.push(report_row(flag_label(flag), flag.amount, "")) }

  rows.push(report_row(total_label, report.grand_total, ""))
  rows
}

fn report_row(take label: Label, total: Turnover, balance: Str) -> List<Text> {
  Label { number, name, note } = take label
  [number, name, figure(total.debits), figure(total.credits), balance, note]
}

// Returns the line to print for books that don't balance, or none if they do.
pub fn imbalance(grand_total: Turnover, when: Str = "") -> Text? {
  spec debits = grand_total.debits
  spec credits = grand_total.credits
  claim (result is none) == (debits == credits)
  claim if debits > credits {
    result == "OUT OF BALANCE{when}: debits exceed credits by {figure(debits - credits)}\n"
  }

  claim if credits > debits {
    result == "OUT OF BALANCE{when}: credits exceed debits by {figure(credits - debits)}\n"
  }

  excess = grand_total.balance(:debit)
  if excess > 0 {
    return "OUT OF BALANCE{when}: debits exceed credits by {figure(excess)}\n"
  }

  if excess < 0 {
    return "OUT OF BALANCE{when}: credits exceed debits by {figure(-excess)}\n"
  }

  none
}

// All that `trial` prints, but for the lines on the balance.
pub fn trial_balance(tree: Tree, trial: Trial, period: Period, hide_empty: Bool) -> Text {
  proved require trial.fits(tree)

  var text = "Trial balance from {period.from} to {period.to}\n"
  add_trial_table(edit text, trial_rows(tree, trial, hide_empty))
  for row in trial.moved_rows() { text.add(move_line(tree, trial, row)) }
  if not trial.has_earlier_entries {
    text.add("No entries before the period, so every Opening is 0.00\n")
  }

  if trial.left_out > 0 {
    text.add("Entries after the period, left out: {trial.left_out}\n")
  }

  text
}

spec fn has_amount(figures: Figures) -> Bool {
  figures.opening != 0
    or figures.turnover.debits != 0
    or figures.turnover.credits != 0
    or figures.moved != 0
    or figures.closing != 0
}

// The lines that a trial balance prints.
fn trial_items(tree: Tree, trial: Trial, hide_empty: Bool) -> List<Item> {
  proved require trial.fits(tree)

  // **They're the closing report's lines,** in the same order. Only the option leaves one out, and
  // just if it's all zeros and heads no line that stays.
  claim if not hide_empty { result == outline.items(tree, trial.closing) }
  claim if hide_empty {
    result == outline.items(tree, trial.closing).filter(
      item => has_amount(trial.lines[item.row])
        or outline.heads_any(trial.closing, item.row, result)
    )
  }

  // **No amount goes missing from the page,** or is read under the wrong heading.
  claim every row, line in trial.lines {
    if tree.shape.has_place(row) and has_amount(line) { result.any(item => item.row == row) }
  }

  claim outline.is_under_headings(trial.closing, result)

  if not hide_empty { return outline.items(tree, trial.closing) }
  outline.without_empty(tree, trial.closing, trial.lines.map(line => line.is_empty()))
}

// Whether a row of a trial balance has this number, and these figures under their titles.
spec fn shows_figures(cells: [Text], number: Str, figures: Figures) -> Bool {
  cells.size == 8
    and cells[0] == number
    and cells[2] == with_side(figures.opening)
    and cells[3] == figure(figures.turnover.debits)
    and cells[4] == figure(figures.turnover.credits)
    and (if figures.moved == 0 { cells[5] == "" } else { cells[5] == with_side(figures.moved) })
    and cells[6] == with_side(figures.closing)
}

fn trial_rows(tree: Tree, trial: Trial, hide_empty: Bool) -> List<List<Text>> {
  proved require trial.fits(tree)

  // **The table has a row for each of those lines, for each flag and for the grand total,** and no
  // other.
  spec shown = trial_items(tree, trial, hide_empty)
  claim result.size == 1 + shown.size + trial.flags.size + 1
  claim result[0] == ["Number", "Account", "Opening", "Debits", "Credits", "Moved", "Closing"]
  claim every at, item in shown {
    shows_figures(result[1 + at], tree.accounts[item.row].number, trial.lines[item.row])
  }

  claim every at, flag in trial.closing.flags {
    cells = result[1 + shown.size + at]
    shows_figures(cells, flag.number, trial.flags[at]) and cells[7].starts_with("NO PLACE")
  }

  claim shows_figures(result[result.size - 1], "", trial.grand_total)

  var rows: List<List<Text>> = [
    ["Number", "Account", "Opening", "Debits", "Credits", "Moved", "Closing"],
  ]
  for item in trial_items(tree, trial, hide_empty) {
    rows.push(trial_row(line_label(tree, trial.closing, item), trial.lines[item.row]))
  }

  for at, flag in trial.closing.flags { rows.push(trial_row(flag_label(flag), trial.flags[at])) }

  rows.push(trial_row(total_label, trial.grand_total))
  rows
}

fn trial_row(take label: Label, figures: Figures) -> List<Text> {
  Label { number, name, note } = take label
  [
    number,
    name,
    with_side(figures.opening),
    figure(figures.turnover.debits),
    figure(figures.turnover.credits),
    if figures.moved == 0 { "" } else { with_side(figures.moved) },
    with_side(figures.closing),
    note,
  ]
}

// Writes debits less credits with a letter in place of a sign. Zero has spaces there, so that the
// digits line up.
fn with_side(balance: Money) -> Text {
  if balance > 0 { return "{figure(balance)} D" }
  if balance < 0 { return "{figure(-balance)} C" }
  "0.00  "
}

// Lines up rows that have the balances above. A zero Closing with no note after it would leave its
// spaces at the end of the line, so they're dropped once the columns are set.
fn add_trial_table(edit text: Text, rows: [List<Text>]) {
  grid = unicode.format_table(rows, [:left, :left, :right, :right, :right, :right, :right])
  for line in grid.lines() { text.add("{line.trim_end()}\n") }
}

fn move_line(tree: Tree, trial: Trial, row: Size) -> Text {
  from = heading_name(tree, trial.opening.lines[row].under)
  to = heading_name(tree, trial.closing.lines[row].under)
  printf.replace_control_chars("MOVED {tree.accounts[row].number}: from {from} to {to}") + "\n"
}

fn heading_name(tree: Tree, heading: Size?) -> Str {
  if heading is some(row) { tree.accounts[row].number } else { "the top" }
}

pub fn comparison(tree: Tree, report: Report, found: [Difference]) -> Text {
  var text = if found.is_empty() { "" } else { difference_table(tree, found) + "\n" }
  for flag in report.flags {
    text += printf.replace_control_chars("NO PLACE for {flag.number}: {flag.reason}") + "\n"
  }

  count = tree.accounts.size
  text + "Lines that match the old report: {count - found.size} of {count}\n"
}

fn difference_table(tree: Tree, found: [Difference]) -> Text {
  var rows: List<List<Text>> = [["Number", "Account, and why it differs", "Old", "New", "Change"]]
  for difference in found {
    account = tree.accounts[difference.row]
    after = if difference.after is some(amount) { figure(amount) } else { "no place" }
    rows.push([account.number, account.name, figure(difference.before), after])
    for step in difference.steps {
      rows.push(["", "  {explain(step.cause)}", "", "", figure(step.effect)])
    }
  }

  unicode.format_table(rows, [:left, :left, :right, :right, :right])
}

fn explain(cause: Cause) -> Text {
  match cause {
    :account(number, move) => "{number} {describe(move)}"
    :shown_as(side) => "now shown on the {side.name} side"
    :line_unplaced => "this line has no place"
    :unexplained => "UNEXPLAINED by the old numbering"
  }
}

table describe(move: Move) -> Str {
  :declared_here      => "belongs here, by the tree"
  :declared_elsewhere => "only shares the prefix"
  :reversed_in        => "came here by changing sides"
  :reversed_out       => "left by changing sides"
  :unplaced           => "has no place"
}
