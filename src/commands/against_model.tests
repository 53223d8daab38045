// Runs each command on generated books, reads what it prints back by column, and compares that with
// the slow model.
import server/scenarios { CommandResult }
import ../books { Entry, Money, Turnover }
import ../columns
import ../differences
import ../helpers
import ../main { run_on }
import ../samples { DatedPosting, Day, Numbering, Rows }
import ../sheets
import ../slow { Model }
import ../tree { Account, Tree }

with scenarios

// Drawn amounts are small whole numbers. Times this, they have cents, and most need a comma.
const unit: Money = 456.07

// Few drawn books balance by chance, so they're also tried with each way to make them balance.
type Balancing = as_drawn | by_one_entry | by_other_halves

// Generated books. Only `trial` goes by the days.
data Books { tree: Tree, journal: List<DayEntry> }
data DayEntry { day: Day, entry: Entry }

fn draw_books(rows: Rows, postings: [DatedPosting], numbering: Numbering) -> Books {
  drawn = postings.map(each => DayEntry {
    day: each.day,
    entry: samples.entries([each.posting], numbering, unit)[0],
  })

  journal = drawn + balancing_entries(drawn, each(Balancing.all), numbering.number(0))
  Books { tree: samples.tree(rows, numbering), journal }
}

// One entry balances the books as a whole, and the other halves balance each day.
fn balancing_entries(drawn: [DayEntry], balancing: Balancing, account: Str) -> List<DayEntry> {
  match balancing {
    :as_drawn => []
    :by_one_entry => [
      DayEntry { day: 0, entry: helpers.credit(account, net(drawn.map(each => each.entry))) },
    ]
    :by_other_halves => drawn.map(half => {
      amount = Turnover { debits: half.entry.amount.credits, credits: half.entry.amount.debits }
      DayEntry { day: half.day, entry: Entry { account, amount } }
    })
  }
}

fn Books.run(self, command: Str) -> CommandResult {
  var entries = "date,account,debit,credit\n"
  for each in @journal {
    amount = each.entry.amount
    entries.add("{samples.date(each.day)},{each.entry.account},{amount.debits},{amount.credits}\n")
  }

  run_on(command, sheets.write_tree(@tree), entries)
}

fn Books.model(self) -> Model { @model_of(_ => true) }

// This goes by the days' positions in the list of samples, and compares no dates.
fn Books.model_of(self, is_chosen: fn(Day) -> Bool) -> Model {
  chosen = @journal.filter(each => is_chosen(each.day))
  Model { accounts: @tree.accounts, entries: chosen.map(each => each.entry) }
}

// Checks that a command warned just if the books don't balance, and returns the rest of its output.
fn before_imbalance(result: CommandResult, model: Model) -> Text {
  expect result.stderr.contains("out of balance") == (model.imbalance() is not none)
  expected = model.imbalance() else return result.stdout
  last = result.stdout.lines().last() else panic("nothing was printed")
  expect last.replace(",", "") == expected
  result.stdout.strip_suffix("{last}\n") else panic("the last line isn't ended")
}

fn turnover(entries: [Entry]) -> Text {
  debits = entries.sum(entry => entry.amount.debits)
  "Debits={debits} Credits={entries.sum(entry => entry.amount.credits)}"
}

fn lines_from(model: Model, account: Account, depth: Int) -> List<Text> {
  number = account.number
  note: Text = if model.is_moved(account) {
    " Note=changed sides" + (account.parent.map(parent => ", from {parent}") else "")
  } else {
    match account.kind {
      :section => " Note={account.side.name}"
      :offset => " Note=offset"
      :line => ""
    }
  }

  balance = model.balance(number) else panic("it's under a section")
  figures = "{turnover(model.entries_in(number))} Balance={balance}"
  own: List<Text> = ["Number={number} Indent={depth * 2} Name={account.name} {figures}{note}"]
  own + model.shown_under(number).flat_map(child => lines_from(model, child, depth + 1))
}

fn has_amount(row: Str) -> Bool {
  row.words().any(word => {
    (title, some(value)) = word.cut('=') else return false
    title is "Opening" | "Debits" | "Credits" | "Moved" | "Closing" | "Balance" and value != "0.00"
  })
}

fn number_of(row: Str) -> Str { row.trim_prefix("Number=").cut(' ').0 }

// The model's rows that --hide-empty has to print, going by the amounts that each shows.
fn not_empty(rows: [Text], model: Model) -> List<Text> {
  used = rows.filter(row => has_amount(row))
  rows.filter(
    row => row.contains("Grand total")
      or row.contains("NO PLACE")
      or used.any(other => model.counts_toward(number_of(other), number_of(row)))
  )
}

test "report prints each of the model's figures in its row and column" (
  rows: Rows,
  postings: List<DatedPosting>,
  numbering: Numbering,
) {
  books = draw_books(each(samples.variants(rows)), postings, numbering)
  model = books.model()
  var expected = model.sections().flat_map(section => lines_from(model, section, 0))
  unplaced = model.numbers().filter(number => not model.has_place(number))
  for number in unplaced {
    listed = model.accounts.first_where(account => account.number == number)
    name = listed.map(account => " Indent=0 Name={account.name}") else ""
    expected.push("Number={number}{name} {turnover(model.entries_in(number))} Note=NO PLACE")
  }

  expected.push("Indent=0 Name=Grand total {turnover(model.entries)}")
  result = books.run("report tree entries")
  output = before_imbalance(result, model)

  // The reason for a flag follows a colon, and tree.tests has those.
  expect columns.read(output).map(row => Text(row.cut(':').0)) == expected
  expect result.exit_code == if unplaced.is_empty() and model.imbalance() is none { 0 } else { 1 }

  short = books.run("report --hide-empty tree entries")
  expect columns.read(before_imbalance(short, model)).map(row => Text(row.cut(':').0))
    == not_empty(expected, model)
  expect short.exit_code == result.exit_code and short.stderr == result.stderr
}

test "old prints each of the model's figures in its row" (
  rows: Rows,
  postings: List<DatedPosting>,
  numbering: Numbering,
) {
  books = draw_books(rows, postings, numbering)
  model = books.model()
  result = books.run("old tree entries")
  expect result.exit_code == 0
  expect columns.read(result.stdout) == model.accounts.map(
    each => "Number={each.number} Indent=0 Name={each.name} Balance={model.old_amount(each.number)}"
  )
}

fn wording(cause: differences.Cause) -> Text {
  match cause {
    :account(number, :declared_here) => "{number} belongs here, by the tree"
    :account(number, :declared_elsewhere) => "{number} only shares the prefix"
    :account(number, :reversed_in) => "{number} came here by changing sides"
    :account(number, :reversed_out) => "{number} left by changing sides"
    :account(number, :unplaced) => "{number} has no place"
    :shown_as(side) => "now shown on the {side.name} side"
    :line_unplaced => "this line has no place"
    :unexplained => panic("the model explains everything")
  }
}

// Returns each line's row with its causes' rows, which may be printed in any order.
fn grouped(rows: [Text]) -> List<List<Text>> {
  var groups = List<List<Text>>()
  for row in rows {
    if row.starts_with("Number=") { groups.push([]) }
    groups[groups.size - 1].push(row)
  }

  groups.map(group => group.sorted())
}

test "compare prints each of the model's differences in its row and column" (
  rows: Rows,
  postings: List<DatedPosting>,
  numbering: Numbering,
) {
  books = draw_books(each(samples.variants(rows)), postings, numbering)
  model = books.model()
  differing =
    model.accounts.filter(each => model.balance(each.number) != model.old_amount(each.number))
  var expected = List<Text>()
  for account in differing {
    before = model.old_amount(account.number)
    after = model.balance(account.number).map(amount => amount.text()) else "no place"
    expected.push("Number={account.number} Indent=0 Name={account.name} Old={before} New={after}")
    for step in model.steps(account.number, before) {
      expected.push("Indent=2 Name={wording(step.cause)} Change={step.effect}")
    }
  }

  result = books.run("compare tree entries")
  output = before_imbalance(result, model)
  printed = if output.starts_with("Number") { columns.read(output) } else { [] }
  expect grouped(printed) == grouped(expected)

  unplaced = model.numbers().filter(number => not model.has_place(number))
  flagged = output.lines().filter_map(line => line.cut(':').0.strip_prefix("NO PLACE for "))
  expect flagged.map(number => Text(number)) == unplaced

  count = model.accounts.size
  expect output.ends_with("old report: {count - differing.size} of {count}\n")
  is_clean = differing.is_empty() and unplaced.is_empty() and model.imbalance() is none
  expect result.exit_code == if is_clean { 0 } else { 1 }
}

// The books before a period and up to its end, and the entries in it.
data Stages { opening: Model, closing: Model, during: Model }

fn net(entries: [Entry]) -> Money {
  entries.sum(entry => entry.amount.debits - entry.amount.credits)
}

fn lettered(balance: Money) -> Text {
  "{balance.abs()} {if balance > 0 { "D" } else if balance < 0 { "C" } else { "_" }}"
}

fn trial_figures(opening: Money, during: [Entry], moved: Money, closing: Money) -> Text {
  if_moved = if moved == 0 { "" } else { " Moved={lettered(moved)}" }
  "Opening={lettered(opening)} {turnover(during)}{if_moved} Closing={lettered(closing)}"
}

fn Stages.figures(self, line: Str) -> Text {
  opening = @opening.debits_less_credits(line)
  earlier = @opening.entries.filter(entry => @closing.counts_toward(entry.account, line))
  during = @during.entries.filter(entry => @closing.counts_toward(entry.account, line))
  trial_figures(opening, during, net(earlier) - opening, @closing.debits_less_credits(line))
}

// The closing report's rows, each with a trial balance's figures in place of its own.
fn Stages.rows(self) -> List<Text> {
  var rows = List<Text>()
  for row in @closing.sections().flat_map(section => lines_from(@closing, section, 0)) {
    number = number_of(row)
    note = row.cut_text(" Note=").1.map(text => " Note={text}") else ""
    rows.push("{row.cut_text(" Debits=").0} {@figures(number)}{note}")
  }

  for number in @closing.numbers().filter(number => not @closing.has_place(number)) {
    listed = @closing.accounts.first_where(account => account.number == number)
    name = listed.map(account => " Indent=0 Name={account.name}") else ""
    rows.push("Number={number}{name} {@figures(number)} Note=NO PLACE")
  }

  total = trial_figures(net(@opening.entries), @during.entries, 0, net(@closing.entries))
  rows + ["Indent=0 Name=Grand total {total}"]
}

// The lines after the table, without the commas in their figures.
fn Stages.remarks(self, left_out: Int) -> List<Text> {
  var lines = List<Text>()
  for account in @closing.accounts {
    from = @opening.heading(account.number) else "the top"
    to = @closing.heading(account.number) else "the top"
    if from != to { lines.push("MOVED {account.number}: from {from} to {to}") }
  }

  if @opening.entries.is_empty() {
    lines.push("No entries before the period so every Opening is 0.00")
  }

  if left_out > 0 { lines.push("Entries after the period left out: {left_out}") }
  if @opening.imbalance() is some(line) { lines.push(line.replace(":", " before the period:")) }
  if @during.imbalance() is some(line) { lines.push(line.replace(":", " in the period:")) }
  lines
}

test "trial prints each of the model's figures in its row and column" (
  rows: Rows,
  postings: List<DatedPosting>,
  numbering: Numbering,
  days: (Day, Day),
) {
  books = draw_books(each(samples.variants(rows)), postings, numbering)
  (from, to) = (min(days.0, days.1), max(days.0, days.1))
  stages = Stages {
    opening: books.model_of(day => day < from),
    closing: books.model_of(day => day <= to),
    during: books.model_of(day => from <= day <= to),
  }

  command = "trial tree entries {samples.date(from)} {samples.date(to)}"
  result = books.run(command)
  lines = result.stdout.lines()
  end = 1 + (lines.find_where(line => line.contains("Grand total")) else panic("it's printed"))
  expect lines[0] == "Trial balance from {samples.date(from)} to {samples.date(to)}"
  expect columns.read(lines[1..end].join("\n")).map(row => Text(row.cut(':').0)) == stages.rows()
  expect lines[end..].map(line => line.replace(",", ""))
    == stages.remarks(books.journal.size - stages.closing.entries.size)
  expect not result.stdout.contains(" \n")

  is_flagged = stages.closing.numbers().any(number => not stages.closing.has_place(number))
  is_out = net(stages.opening.entries) != 0 or net(stages.during.entries) != 0
  expect result.stderr.contains("no place") == is_flagged
  expect result.stderr.contains("out of balance") == is_out
  expect result.exit_code == if is_flagged or is_out { 1 } else { 0 }

  short = books.run("{command} --hide-empty")
  kept = short.stdout.lines()
  kept_end = kept.size - (lines.size - end)
  expect columns.read(kept[1..kept_end].join("\n")).map(row => Text(row.cut(':').0))
    == not_empty(stages.rows(), stages.closing)
  expect kept[0] == lines[0] and kept[kept_end..] == lines[end..]
  expect short.exit_code == result.exit_code and short.stderr == result.stderr
}
