import random
import ./outline
import ./samples { DatedPosting, Numbering, Posting, Rows }

// Each account's figures and heading, with Ids in place of numbers.
fn figures(tree: Tree, entries: [Entry], numbering: Numbering) -> List<Text> {
  report = Report(tree, entries)
  var found: List<Text> = ["total {report.grand_total}"]
  ids = tree.accounts.map(account => numbering.id(account.number))
  for row, line in report.lines {
    heading = line.under.map(above => "{ids[above]}") else "nothing"
    found.push("{ids[row]} under {heading}: {line.own} {line.total}")
  }

  for item in outline.items(tree, report) {
    found.push("{ids[item.row]} at depth {item.depth}: {item.balance}")
  }

  for flag in report.flags {
    found.push("{numbering.id(flag.number)} flagged: {flag.amount}")
  }

  found
}

test "renumbering changes no figure, in whatever order the files then come" (
  drawn: Rows,
  postings: List<Posting>,
  seed: u32,
) {
  rows = each(samples.variants(drawn))
  other = each(Numbering.all)
  var accounts = copy samples.tree(rows, other).accounts, entries = samples.entries(postings, other)
  expected =
    figures(samples.tree(rows, :brazilian), samples.entries(postings, :brazilian), :brazilian)

  // Until the files are sorted again, the lines and the flags keep their order too.
  expect figures(Tree(accounts), entries, other) == expected

  var rng = random.new(seed)
  rng.shuffle(edit accounts)
  rng.shuffle(edit entries)
  expect figures(Tree(accounts), entries, other).sorted() == expected.sorted()
}

fn trial_figures(tree: Tree, entries: [DatedEntry], numbering: Numbering) -> List<Text> {
  trial = Trial(tree, entries, samples.period(2, 4))
  var found: List<Text> = ["total {trial.grand_total}, and {trial.left_out} left out"]
  for row, account in tree.accounts {
    found.push("{numbering.id(account.number)}: {trial.lines[row]}")
  }

  for at, flag in trial.closing.flags {
    found.push("{numbering.id(flag.number)} flagged: {trial.flags[at]}")
  }

  found.sorted()
}

test "renumbering changes no figure of a trial balance" (
  drawn: Rows,
  postings: List<DatedPosting>,
  seed: u32,
) {
  rows = each(samples.variants(drawn))
  other = each(Numbering.all)
  var accounts = copy samples.tree(rows, other).accounts
  var entries = samples.dated_entries(postings, other)
  var rng = random.new(seed)
  rng.shuffle(edit accounts)
  rng.shuffle(edit entries)
  expect trial_figures(Tree(accounts), entries, other) == trial_figures(
    samples.tree(rows, :brazilian),
    samples.dated_entries(postings, :brazilian),
    :brazilian,
  )
}
