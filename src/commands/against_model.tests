// Runs each command on generated books, reads what it prints back by column, and compares that with
// the slow model.
import server/scenarios { CommandResult }
import ../books { Entry, Money, Turnover }
import ../columns { TableRow, zero_balance }
import ../differences
import ../helpers
import ../main { run_on }
import ../samples { DatedPosting, Day, Numbering, Rows }
import ../sheets
import ../slow { Model }
import ../tree { Account, Tree }

with scenarios

// ## The books

// Drawn amounts are small whole numbers. Times this, they have cents, and most need a comma.
const unit: Money = 456.07

// Few drawn books balance by chance, so they're also tried with each way to make them balance.
type Balancing = as_drawn | by_one_entry | by_other_halves

// Generated books. Only `trial` goes by the days.
data Books { tree: Tree, journal: List<DayEntry> }
data DayEntry { day: Day, entry: Entry }

fn draw_books(rows: Rows, postings: [DatedPosting], numbering: Numbering) -> Books {
  drawn = postings.map(each => DayEntry {
    day: each.day,
    entry: samples.entries([each.posting], numbering, unit)[0],
  })

  journal = drawn + balancing_entries(drawn, each(Balancing.all), numbering.number(0))
  Books { tree: samples.tree(rows, numbering), journal }
}

// One entry balances the books as a whole, and the other halves balance each day.
fn balancing_entries(drawn: [DayEntry], balancing: Balancing, account: Str) -> List<DayEntry> {
  match balancing {
    :as_drawn => []
    :by_one_entry => [
      DayEntry { day: 0, entry: helpers.credit(account, net(drawn.map(each => each.entry))) },
    ]
    :by_other_halves => drawn.map(half => {
      amount = Turnover { debits: half.entry.amount.credits, credits: half.entry.amount.debits }
      DayEntry { day: half.day, entry: Entry { account, amount } }
    })
  }
}

fn Books.run(self, command: Str) -> CommandResult {
  var entries = "date,account,debit,credit\n"
  for each in @journal {
    amount = each.entry.amount
    entries.add("{samples.date(each.day)},{each.entry.account},{amount.debits},{amount.credits}\n")
  }

  run_on(command, sheets.write_tree(@tree), entries)
}

fn Books.model(self) -> Model { @model_of(_ => true) }

// This goes by the days' positions in the list of samples, and compares no dates.
fn Books.model_of(self, is_chosen: fn(Day) -> Bool) -> Model {
  chosen = @journal.filter(each => is_chosen(each.day))
  Model { accounts: @tree.accounts, entries: chosen.map(each => each.entry) }
}

fn net(entries: [Entry]) -> Money {
  entries.sum(entry => entry.amount.debits - entry.amount.credits)
}

// ## What several commands print

// Checks that a command warned just if the books don't balance, and returns the rest of its output.
fn before_imbalance(result: CommandResult, model: Model) -> Text {
  expect result.stderr.contains("out of balance") == (model.imbalance() is not none)
  expected = model.imbalance() else return result.stdout
  last = result.stdout.lines().last() else panic("nothing was printed")
  expect last.replace(",", "") == expected
  result.stdout.strip_suffix("{last}\n") else panic("the last line isn't ended")
}

// The reason for a flag follows a colon. It's left out here, since tree.tests has those.
fn read_table(text: Str) -> List<TableRow> {
  columns.read(text).map(row => TableRow { ..row, note: row.note.cut(':').0 })
}

fn turnover(entries: [Entry]) -> Map<Text, Text> {
  Map.of_pairs([
    ("Debits", entries.sum(entry => entry.amount.debits).text()),
    ("Credits", entries.sum(entry => entry.amount.credits).text()),
  ])
}

fn unplaced(model: Model) -> List<Text> {
  model.numbers().filter(number => not model.has_place(number))
}

fn note_for(model: Model, account: Account) -> Text {
  if model.is_moved(account) {
    return "changed sides" + (account.parent.map(parent => ", from {parent}") else "")
  }

  match account.kind {
    :section => account.side.name
    :offset => "offset"
    :line => ""
  }
}

// A line and all that are under it, without their figures.
fn lines_from(model: Model, account: Account, depth: Int) -> List<TableRow> {
  note = note_for(model, account)
  own: List<TableRow> = [
    TableRow { number: account.number, indent: depth * 2, name: account.name, note },
  ]
  own + model.shown_under(account.number).flat_map(child => lines_from(model, child, depth + 1))
}

// The rows of a report or a trial balance. `figures_of` gives those of a line or a flag.
fn expected_rows(
  model: Model,
  grand_total: Map<Text, Text>,
  figures_of: fn(Str) -> Map<Text, Text>,
) -> List<TableRow> {
  var rows = model.sections().flat_map(section => lines_from(model, section, 0))
  for number in unplaced(model) {
    listed = model.accounts.first_where(account => account.number == number)
    rows.push(TableRow { number, name: listed?.name else "", note: "NO PLACE" })
  }

  for edit row in rows { row.figures = figures_of(row.number) }
  rows + [TableRow { name: "Grand total", figures: grand_total }]
}

// The rows that --hide-empty has to print, going by the amounts that each shows.
fn not_empty(rows: [TableRow], model: Model) -> List<TableRow> {
  used = rows.filter(row => row.figures.any((_, text) => text != "0.00" and text != zero_balance))
  rows.filter(
    row => row.name == "Grand total"
      or row.note == "NO PLACE"
      or used.any(other => model.counts_toward(other.number, row.number))
  )
}

// ## report

fn report_figures(model: Model, number: Str) -> Map<Text, Text> {
  var figures = turnover(model.entries_in(number))
  if model.has_place(number) {
    figures["Balance"] = (model.balance(number) else panic("it's under a section")).text()
  }

  figures
}

test "report prints each of the model's figures in its row and column" (
  rows: Rows,
  postings: List<DatedPosting>,
  numbering: Numbering,
) {
  books = draw_books(each(samples.variants(rows)), postings, numbering)
  model = books.model()
  expected = expected_rows(model, turnover(model.entries), number => report_figures(model, number))

  result = books.run("report tree entries")
  expect read_table(before_imbalance(result, model)) == expected
  is_clean = unplaced(model).is_empty() and model.imbalance() is none
  expect result.exit_code == if is_clean { 0 } else { 1 }

  short = books.run("report --hide-empty tree entries")
  expect read_table(before_imbalance(short, model)) == not_empty(expected, model)
  expect short.exit_code == result.exit_code and short.stderr == result.stderr
}

// ## trial

// The books before a period and up to its end, and the entries in it.
data Stages { opening: Model, closing: Model, during: Model }

fn lettered(balance: Money) -> Text {
  if balance == 0 { return zero_balance }
  "{balance.abs()} {if balance > 0 { "D" } else { "C" }}"
}

fn trial_figures(opening: Money, during: [Entry], moved: Money, closing: Money) -> Map<Text, Text> {
  var figures = turnover(during)
  figures["Opening"] = lettered(opening)
  if moved != 0 { figures["Moved"] = lettered(moved) }
  figures["Closing"] = lettered(closing)
  figures
}

fn Stages.figures(self, line: Str) -> Map<Text, Text> {
  opening = @opening.debits_less_credits(line)
  earlier = @opening.entries.filter(entry => @closing.counts_toward(entry.account, line))
  during = @during.entries.filter(entry => @closing.counts_toward(entry.account, line))
  trial_figures(opening, during, net(earlier) - opening, @closing.debits_less_credits(line))
}

fn Stages.rows(self) -> List<TableRow> {
  total = trial_figures(net(@opening.entries), @during.entries, 0, net(@closing.entries))
  expected_rows(@closing, total, number => @figures(number))
}

// The lines after the table, without the commas in their figures.
fn Stages.remarks(self, left_out: Int) -> List<Text> {
  var lines = List<Text>()
  for account in @closing.accounts {
    from = @opening.heading(account.number) else "the top"
    to = @closing.heading(account.number) else "the top"
    if from != to { lines.push("MOVED {account.number}: from {from} to {to}") }
  }

  if @opening.entries.is_empty() {
    lines.push("No entries before the period so every Opening is 0.00")
  }

  if left_out > 0 { lines.push("Entries after the period left out: {left_out}") }
  if @opening.imbalance() is some(line) { lines.push(line.replace(":", " before the period:")) }
  if @during.imbalance() is some(line) { lines.push(line.replace(":", " in the period:")) }
  lines
}

test "trial prints each of the model's figures in its row and column" (
  rows: Rows,
  postings: List<DatedPosting>,
  numbering: Numbering,
  days: (Day, Day),
) {
  books = draw_books(each(samples.variants(rows)), postings, numbering)
  (from, to) = (min(days.0, days.1), max(days.0, days.1))
  stages = Stages {
    opening: books.model_of(day => day < from),
    closing: books.model_of(day => day <= to),
    during: books.model_of(day => from <= day <= to),
  }

  command = "trial tree entries {samples.date(from)} {samples.date(to)}"
  result = books.run(command)
  lines = result.stdout.lines()
  end = 1 + (lines.find_where(line => line.contains("Grand total")) else panic("it's printed"))
  expect lines[0] == "Trial balance from {samples.date(from)} to {samples.date(to)}"
  expect read_table(lines[1..end].join("\n")) == stages.rows()
  expect lines[end..].map(line => line.replace(",", ""))
    == stages.remarks(books.journal.size - stages.closing.entries.size)
  expect not result.stdout.contains(" \n")

  is_flagged = not unplaced(stages.closing).is_empty()
  is_out = net(stages.opening.entries) != 0 or net(stages.during.entries) != 0
  expect result.stderr.contains("no place") == is_flagged
  expect result.stderr.contains("out of balance") == is_out
  expect result.exit_code == if is_flagged or is_out { 1 } else { 0 }

  short = books.run("{command} --hide-empty")
  kept = short.stdout.lines()
  kept_end = kept.size - (lines.size - end)
  expect read_table(kept[1..kept_end].join("\n")) == not_empty(stages.rows(), stages.closing)
  expect kept[0] == lines[0] and kept[kept_end..] == lines[end..]
  expect short.exit_code == result.exit_code and short.stderr == result.stderr
}

// ## old

test "old prints each of the model's figures in its row" (
  rows: Rows,
  postings: List<DatedPosting>,
  numbering: Numbering,
) {
  books = draw_books(rows, postings, numbering)
  model = books.model()
  result = books.run("old tree entries")
  expect result.exit_code == 0
  expect columns.read(result.stdout) == model.accounts.map(account => TableRow {
    number: account.number,
    name: account.name,
    figures: Map.of_pairs([("Balance", model.old_amount(account.number).text())]),
  })
}

// ## compare

fn wording(cause: differences.Cause) -> Text {
  match cause {
    :account(number, :declared_here) => "{number} belongs here, by the tree"
    :account(number, :declared_elsewhere) => "{number} only shares the prefix"
    :account(number, :reversed_in) => "{number} came here by changing sides"
    :account(number, :reversed_out) => "{number} left by changing sides"
    :account(number, :unplaced) => "{number} has no place"
    :shown_as(side) => "now shown on the {side.name} side"
    :line_unplaced => "this line has no place"
    :unexplained => panic("the model explains everything")
  }
}

// A line's row, and then its causes' rows.
fn difference_rows(model: Model, account: Account) -> List<TableRow> {
  before = model.old_amount(account.number)
  after = model.balance(account.number).map(amount => amount.text()) else "no place"
  figures: Map<Text, Text> = Map.of_pairs([("Old", before.text()), ("New", after)])
  own: List<TableRow> = [TableRow { number: account.number, name: account.name, figures }]
  own + model.steps(account.number, before).map(step => TableRow {
    indent: 2,
    name: wording(step.cause),
    figures: Map.of_pairs([("Change", step.effect.text())]),
  })
}

// Returns each line's row with its causes' rows, which may be printed in any order.
fn grouped(rows: [TableRow]) -> List<List<TableRow>> {
  var groups = List<List<TableRow>>()
  for row in rows {
    if row.number != "" { groups.push([]) }
    groups[groups.size - 1].push(row)
  }

  groups.map(group => group.sorted_by(row => row.name[..]))
}

test "compare prints each of the model's differences in its row and column" (
  rows: Rows,
  postings: List<DatedPosting>,
  numbering: Numbering,
) {
  books = draw_books(each(samples.variants(rows)), postings, numbering)
  model = books.model()
  differing =
    model.accounts.filter(each => model.balance(each.number) != model.old_amount(each.number))
  expected = differing.flat_map(account => difference_rows(model, account))

  result = books.run("compare tree entries")
  output = before_imbalance(result, model)
  printed = if output.starts_with("Number") { columns.read(output) } else { [] }
  expect grouped(printed) == grouped(expected)

  flagged = output.lines().filter_map(line => line.cut(':').0.strip_prefix("NO PLACE for "))
  expect flagged.map(number => Text(number)) == unplaced(model)

  count = model.accounts.size
  expect output.ends_with("old report: {count - differing.size} of {count}\n")
  is_clean = differing.is_empty() and unplaced(model).is_empty() and model.imbalance() is none
  expect result.exit_code == if is_clean { 0 } else { 1 }
}
