// Compares what's printed with a slow model, which works from the accounts' numbers by recursion.
import ./books { Entry }
import ./samples { Numbering, Posting, Rows }
import ./tree { Account }

data Model { accounts: [Account], entries: [Entry] }

fn Model.has_place(self, number: Str, steps: Int = 9) -> Bool {
  account = @accounts.first_where(each => each.number == number) else return false
  if steps == 0 { return false }
  if account.when_reversed is some(other) and not @has_place(other, steps - 1) { return false }
  if account.parent is some(parent) {
    @has_place(parent, steps - 1)
  } else {
    account.kind is :section
  }
}

fn Model.debits_less_credits(self, number: Str) -> Money {
  own = @entries.filter(entry => entry.account == number)
  var sum = own.sum(entry => entry.amount.debits - entry.amount.credits)
  for child in @shown_under(number) { sum += @debits_less_credits(child.number) }
  sum
}

fn Model.is_moved(self, account: Account) -> Bool {
  if account.when_reversed is none { return false }
  net = @debits_less_credits(account.number)
  if account.side is :debit { net < 0 } else { net > 0 }
}

fn Model.shown_under(self, number: Str) -> List<Account> {
  @accounts.filter(account => {
    @has_place(account.number)
      and ((account.parent == number and not @is_moved(account))
        or (account.when_reversed == number and @is_moved(account)))
  })
}

fn Model.print(self, account: Account, depth: Int, sign: Int) -> Text {
  var text = "{account.number} {depth} {@debits_less_credits(account.number) * sign}\n"
  for child in @shown_under(account.number) { text += @print(child, depth + 1, sign) }
  text
}

test "the lines, their order and their balances match the model" (
  rows: Rows,
  postings: List<Posting>,
) {
  numbering = each(Numbering.all)
  tree = samples.tree(rows, numbering)
  entries = samples.entries(postings, numbering)
  model = Model { accounts: tree.accounts, entries }
  var expected = ""
  for account in tree.accounts {
    if account.kind is :section
        and model.has_place(account.number)
        and not model.is_moved(account) {
      expected += model.print(account, 0, if account.side is :debit { 1 } else { -1 })
    }
  }

  shown = items(tree, Report(tree, entries))
  expect shown
      .map(item => "{tree.accounts[item.row].number} {item.depth} {item.balance}\n")
      .join("")
    == expected
}

test "every account is either shown or flagged, once" (rows: Rows, postings: List<Posting>) {
  tree = samples.tree(rows, :mexican)
  entries = samples.entries(postings, :mexican)
  report = Report(tree, entries)
  var numbers = Set.of(tree.accounts.map(account => Text(account.number)))
  for entry in entries { numbers.add(entry.account) }

  shown = items(tree, report)
  printed =
    shown.map(item => Text(tree.accounts[item.row].number)) + report.flags.map(flag => flag.number)
  expect printed.sorted() == numbers.keys().sorted()

  sections = shown.filter(item => item.depth == 0).map(item => report.lines[item.row].total)
  expect books.total(sections + report.flags.map(flag => flag.amount)) == report.grand_total
}
