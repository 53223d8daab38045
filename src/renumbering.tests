import random
import ./outline
import ./samples { DatedPosting, Numbering, Posting, Rows }

// Each account's figures, under its Id in place of its number, and sorted.
fn figures(tree: Tree, entries: [Entry], numbering: Numbering) -> List<Text> {
  report = Report(tree, entries)
  var found: List<Text> = ["total {report.grand_total}"]
  for item in outline.items(tree, report) {
    id = numbering.id(tree.accounts[item.row].number)
    found.push("{id} at depth {item.depth}: {report.lines[item.row].total} {item.balance}")
  }

  for flag in report.flags {
    found.push("{numbering.id(flag.number)} flagged: {flag.amount}")
  }

  found.sorted()
}

test "renumbering changes no figure, in whatever order the files then come" (
  drawn: Rows,
  postings: List<Posting>,
  seed: u32,
) {
  rows = each(samples.variants(drawn))
  other = each(Numbering.all)
  var accounts = copy samples.tree(rows, other).accounts, entries = samples.entries(postings, other)
  var rng = random.new(seed)
  rng.shuffle(edit accounts)
  rng.shuffle(edit entries)
  expect figures(Tree(accounts), entries, other)
    == figures(samples.tree(rows, :brazilian), samples.entries(postings, :brazilian), :brazilian)
}

fn trial_figures(tree: Tree, entries: [DatedEntry], numbering: Numbering) -> List<Text> {
  trial = Trial(tree, entries, samples.period(2, 4))
  var found: List<Text> = ["total {trial.grand_total}, and {trial.left_out} left out"]
  for row, account in tree.accounts {
    found.push("{numbering.id(account.number)}: {trial.lines[row]}")
  }

  for at, flag in trial.closing.flags {
    found.push("{numbering.id(flag.number)} flagged: {trial.flags[at]}")
  }

  found.sorted()
}

test "renumbering changes no figure of a trial balance" (
  drawn: Rows,
  postings: List<DatedPosting>,
  seed: u32,
) {
  rows = each(samples.variants(drawn))
  other = each(Numbering.all)
  var accounts = copy samples.tree(rows, other).accounts
  var entries = samples.dated_entries(postings, other)
  var rng = random.new(seed)
  rng.shuffle(edit accounts)
  rng.shuffle(edit entries)
  expect trial_figures(Tree(accounts), entries, other) == trial_figures(
    samples.tree(rows, :brazilian),
    samples.dated_entries(postings, :brazilian),
    :brazilian,
  )
}
