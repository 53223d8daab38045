// Lays out what the commands print.
import unicode
import ./books { Listing, Money }

fn figure(amount: Money) -> Text { amount.text().with_commas() }

pub fn old_report(chart: [Listing], amounts: [Money]) -> Text {
  require amounts.size == chart.size

  var rows: List<List<Text>> = [["Number", "Account", "Balance"]]
  for row, listing in chart {
    rows.push([listing.number, listing.name, figure(amounts[row])])
  }

  unicode.format_table(rows, [:left, :left, :right])
}
