// Lays out what the commands print.
import unicode
import ./books { Listing, Money, Turnover }
import ./outline
import ./report { Report }
import ./rollup
import ./tree { Account, Tree }

fn figure(amount: Money) -> Text { amount.text().with_commas() }

pub fn old_report(chart: [Listing], amounts: [Money]) -> Text {
  require amounts.size == chart.size

  var rows: List<List<Text>> = [["Number", "Account", "Balance"]]
  for row, listing in chart {
    rows.push([listing.number, listing.name, figure(amounts[row])])
  }

  unicode.format_table(rows, [:left, :left, :right])
}

pub fn new_report(tree: Tree, report: Report) -> Text {
  var rows: List<List<Text>> = [["Number", "Account", "Debits", "Credits", "Balance"]]
  for item in outline.items(tree, report) {
    account = tree.accounts[item.row]
    total = report.lines[item.row].total
    name = "  ".repeat(item.depth) + account.name
    note = note_on(account, rollup.changes_sides(tree.shape.nodes[item.row], total))
    rows.push(report_row(account.number, name, total, figure(item.balance), note))
  }

  for flag in report.flags {
    rows.push(report_row(flag.number, flag.name, flag.amount, "", "NO PLACE: {flag.reason}"))
  }

  rows.push(report_row("", "Grand total", report.grand_total, "", ""))
  unicode.format_table(rows, [:left, :left, :right, :right, :right])
}

fn report_row(number: Str, name: Str, total: Turnover, balance: Str, note: Str) -> List<Text> {
  [number, name, figure(total.debits), figure(total.credits), balance, note]
}

fn note_on(account: Account, has_moved: Bool) -> Text {
  if has_moved {
    return if account.parent is some(parent) {
      "changed sides, from {parent}"
    } else {
      "changed sides"
    }
  }

  match account.kind {
    :section => account.side.name
    :line => ""
    :offset => "offset"
  }
}
