// Lays out what the commands print.
import printf
import unicode
import ./books { Listing, Money, Turnover }
import ./differences { Cause, Difference, Move }
import ./outline
import ./report { Report }
import ./rollup
import ./tree { Account, Tree }

fn figure(amount: Money) -> Text { amount.text().with_commas() }

pub fn old_report(chart: [Listing], amounts: [Money]) -> Text {
  require amounts.size == chart.size

  var rows: List<List<Text>> = [["Number", "Account", "Balance"]]
  for row, listing in chart {
    rows.push([listing.number, listing.name, figure(amounts[row])])
  }

  unicode.format_table(rows, [:left, :left, :right])
}

pub fn new_report(tree: Tree, report: Report) -> Text {
  proved require rollup.fits(tree.shape, report.lines)

  var rows: List<List<Text>> = [["Number", "Account", "Debits", "Credits", "Balance"]]
  for item in outline.items(tree, report) {
    account = tree.accounts[item.row]
    total = report.lines[item.row].total
    name = "  ".repeat(item.depth) + account.name
    note = note_on(account, rollup.changes_sides(tree.shape.nodes[item.row], total))
    rows.push(report_row(account.number, name, total, figure(item.balance), note))
  }

  for flag in report.flags {
    rows.push(report_row(flag.number, flag.name, flag.amount, "", "NO PLACE: {flag.reason}"))
  }

  rows.push(report_row("", "Grand total", report.grand_total, "", ""))
  unicode.format_table(rows, [:left, :left, :right, :right, :right])
}

fn report_row(number: Str, name: Str, total: Turnover, balance: Str, note: Str) -> List<Text> {
  [number, name, figure(total.debits), figure(total.credits), balance, note]
}

fn note_on(account: Account, has_moved: Bool) -> Text {
  if has_moved {
    return if account.parent is some(parent) {
      "changed sides, from {parent}"
    } else {
      "changed sides"
    }
  }

  match account.kind {
    :section => account.side.name
    :line => ""
    :offset => "offset"
  }
}

pub fn comparison(tree: Tree, report: Report, found: [Difference]) -> Text {
  var text = if found.is_empty() { "" } else { difference_table(tree, found) + "\n" }
  for flag in report.flags {
    text += printf.replace_control_chars("NO PLACE for {flag.number}: {flag.reason}") + "\n"
  }

  count = tree.accounts.size
  text + "Lines that match the old report: {count - found.size} of {count}\n"
}

fn difference_table(tree: Tree, found: [Difference]) -> Text {
  var rows: List<List<Text>> = [["Number", "Account, and why it differs", "Old", "New", "Change"]]
  for difference in found {
    account = tree.accounts[difference.row]
    after = if difference.after is some(amount) { figure(amount) } else { "no place" }
    rows.push([account.number, account.name, figure(difference.before), after])
    for step in difference.steps {
      rows.push(["", "  {explain(step.cause)}", "", "", figure(step.effect)])
    }
  }

  unicode.format_table(rows, [:left, :left, :right, :right, :right])
}

fn explain(cause: Cause) -> Text {
  match cause {
    :account(number, move) => "{number} {describe(move)}"
    :shown_as(side) => "now shown on the {side.name} side"
    :line_unplaced => "this line has no place"
    :unexplained => "UNEXPLAINED by the old numbering"
  }
}

table describe(move: Move) -> Str {
  :declared_here      => "belongs here, by the tree"
  :declared_elsewhere => "only shares the prefix"
  :reversed_in        => "came here by changing sides"
  :reversed_out       => "left by changing sides"
  :unplaced           => "has no place"
}
