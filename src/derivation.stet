// Proves that a tree that's derived from the old numbering gives the old report's amounts.
import ./books { Entry, Listing, Money, Side }
import ./outline { balance_of }
import ./prefixes { derive, is_derived, old_amount }
import ./report { Report }
import ./rollup { Line }
import ./counting { counts_toward, is_within }
import ./tree { Tree }

spec fn unlisted(entries: [Entry], chart: [Listing]) -> [Entry] {
  entries.filter(entry => not chart.any(listing => listing.number == entry.account))
}

pub proof fn gives_old_amounts(chart: [Listing], entries: [Entry]) {
  // **Every line has a place, and shows the old amount,** if the chart lists every entry's account.
  claim if derive(chart) returns tree and Report(tree, entries) returns report {
    if every entry in entries { chart.any(listing => listing.number == entry.account) } {
      every row, listing in chart {
        tree.shape.has_place(row)
          and balance_of(tree, report, row) == old_amount(listing.number, entries)
      }
    }
  }

  // **Otherwise it differs by just the unlisted accounts,** which Report flags.
  claim if derive(chart) returns tree and Report(tree, entries) returns report {
    every row, listing in chart {
      tree.shape.has_place(row)
        and balance_of(tree, report, row) + old_amount(listing.number, unlisted(entries, chart))
          == old_amount(listing.number, entries)
    }
  }

  if derive(chart) returns tree and Report(tree, entries) returns report {
    prove every row in 0..chart.size { tree.shape.has_place(row) } by {
      has_a_place(tree, chart, row)
    }

    prove follows_prefixes(tree, chart, report.lines)
    prove every row, listing in chart {
      balance_of(tree, report, row) + old_amount(listing.number, unlisted(entries, chart))
        == old_amount(listing.number, entries)
    } by {
      counting.subtotal_sums_entries(tree, entries, report, row, :debit)
      counting.subtotal_sums_entries(tree, entries, report, row, :credit)
      keeps_its_side(tree, chart, report.lines, row)
      prove every below, account in tree.accounts {
        is_within(tree.shape, report.lines, below, row)
          == account.number.starts_with(listing.number)
      } by {
        is_under_its_prefixes(tree, chart, report.lines, below, row)
      }

      adds_up_by_prefix(
        chart,
        entries,
        listing.number,
        number => counts_toward(tree, report.lines, number, row),
      )
    }
  }
}

proof fn adds_up_by_prefix(
  chart: [Listing],
  entries: [Entry],
  line: Text,
  counts: fn(Text) -> Bool,
) {
  require not line.is_empty()
  require every entry in entries {
    counts(entry.account)
      == (entry.account.starts_with(line) and chart.any(each => each.number == entry.account))
  }

  spec net = entries.sum(entry => if counts(entry.account) { entry.amount.on(:debit) } else { 0 })
    - entries.sum(entry => if counts(entry.account) { entry.amount.on(:credit) } else { 0 })
  claim old_amount(line, entries) - old_amount(line, unlisted(entries, chart))
    == if prefixes.is_credit(line) { -net } else { net }
}

spec fn follows_prefixes(tree: Tree, chart: [Listing], lines: [Line]) -> Bool {
  tree.accounts.size == chart.size
    and is_derived(tree.accounts, chart)
    and rollup.fits(tree.shape, lines)
    and every row, line in lines {
      line.under == tree.shape.nodes[row].parent.target() and tree.shape.has_place(row)
    }
}

proof fn has_a_place(tree: Tree, chart: [Listing], row: Size) {
  require tree.accounts.size == chart.size and is_derived(tree.accounts, chart) and row < chart.size
  decreases tree.accounts[row].number.size

  claim tree.shape.has_place(row)

  if tree.shape.nodes[row].parent is :row(above) { has_a_place(tree, chart, above) }
}

proof fn keeps_its_side(tree: Tree, chart: [Listing], lines: [Line], row: Size) {
  require follows_prefixes(tree, chart, lines) and row < chart.size
  decreases tree.shape.rank(row)

  claim rollup.side_shown(tree.shape, lines, row) == tree.accounts[row].side

  if lines[row].under is some(above) { keeps_its_side(tree, chart, lines, above) }
}

proof fn is_under_its_prefixes(tree: Tree, chart: [Listing], lines: [Line], row: Size, top: Size) {
  require follows_prefixes(tree, chart, lines) and row < chart.size and top < chart.size
  decreases tree.shape.rank(row)

  claim is_within(tree.shape, lines, row, top)
    == tree.accounts[row].number.starts_with(tree.accounts[top].number)

  if lines[row].under is some(above) { is_under_its_prefixes(tree, chart, lines, above, top) }
}
