import random
import ./outline
import ./samples { Numbering, Posting, Rows }

// Each account's figures, under its Id in place of its number, and sorted.
fn figures(tree: Tree, entries: [Entry], numbering: Numbering) -> List<Text> {
  report = Report(tree, entries)
  var found: List<Text> = ["total {report.grand_total}"]
  for item in outline.items(tree, report) {
    id = numbering.id(tree.accounts[item.row].number)
    found.push("{id} at depth {item.depth}: {report.lines[item.row].total} {item.balance}")
  }

  for flag in report.flags {
    found.push("{numbering.id(flag.number)} flagged: {flag.amount}")
  }

  found.sorted()
}

test "renumbering changes no figure, in whatever order the files then come" (
  drawn: Rows,
  postings: List<Posting>,
  seed: u32,
) {
  rows = each(samples.variants(drawn))
  other = each(Numbering.all)
  var accounts = copy samples.tree(rows, other).accounts, entries = samples.entries(postings, other)
  var rng = random.new(seed)
  rng.shuffle(edit accounts)
  rng.shuffle(edit entries)
  expect figures(Tree(accounts), entries, other)
    == figures(samples.tree(rows, :brazilian), samples.entries(postings, :brazilian), :brazilian)
}
