// Compares what's printed with the slow model.
import ./slow { Model }
import ./samples { Id, Numbering, Posting, Rows }
import ./tree { Account }

fn print(model: Model, account: Account, depth: Int, sign: Int) -> Text {
  var text = "{account.number} {depth} {model.debits_less_credits(account.number) * sign}\n"
  for child in model.shown_under(account.number) { text += print(model, child, depth + 1, sign) }
  text
}

test "the lines, their order and their balances match the model" (
  rows: Rows,
  postings: List<Posting>,
) {
  numbering = each(Numbering.all)
  tree = samples.tree(each(samples.variants(rows)), numbering)
  entries = samples.entries(postings, numbering)
  model = Model { accounts: tree.accounts, entries }
  var expected = ""
  for section in model.sections() {
    expected += print(model, section, 0, if section.side is :debit { 1 } else { -1 })
  }

  shown = items(tree, Report(tree, entries))
  expect shown
      .map(item => "{tree.accounts[item.row].number} {item.depth} {item.balance}\n")
      .join("")
    == expected
}

test "every account is either shown or flagged, once" (rows: Rows, postings: List<Posting>) {
  tree = samples.tree(each(samples.variants(rows)), :mexican)
  entries = samples.entries(postings, :mexican)
  report = Report(tree, entries)
  var numbers = Set.of(tree.accounts.map(account => Text(account.number)))
  for entry in entries { numbers.add(entry.account) }

  shown = items(tree, report)
  printed =
    shown.map(item => Text(tree.accounts[item.row].number)) + report.flags.map(flag => flag.number)
  expect printed.sorted() == numbers.keys().sorted()

  sections = shown.filter(item => item.depth == 0).map(item => report.lines[item.row].total)
  expect books.total(sections + report.flags.map(flag => flag.amount)) == report.grand_total
}

// Generated amounts seldom cancel under a heading, so this chooses the empty rows freely.
test "a line stays just if it isn't empty, or holds one that isn't" (
  rows: Rows,
  postings: List<Posting>,
  used: List<Id>,
) {
  tree = samples.tree(each(samples.variants(rows)), :mexican)
  entries = samples.entries(postings, :mexican)
  model = Model { accounts: tree.accounts, entries }
  report = Report(tree, entries)
  is_empty = List.filled_by(tree.accounts.size, row => not used.any(id => id == row))
  expect without_empty(tree, report, is_empty) == items(tree, report).filter(item => {
    used.any(
      id => model.counts_toward(Numbering.mexican.number(id), tree.accounts[item.row].number)
    )
  })
}
