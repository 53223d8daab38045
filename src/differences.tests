// The old amounts come from the real Python, unless a test gives its own.
import ./books { Entry, Listing }
import ./helpers { credit, debit, tree_of }
import ./legacy
import ./samples { Numbering, Posting, Rows }
import ./slow { Model }

fn compared(tree: Tree, entries: [Entry]) -> List<Difference> {
  find(tree, proof_only(entries), Report(tree, entries), legacy.amounts(tree.chart(), entries))
}

fn traced(rows: [Str], entries: [Entry]) -> List<(Text, Cause, Money)> {
  tree = tree_of(rows)
  compared(tree, entries).flat_map(difference => {
    difference.steps.map(
      step => (Text(tree.accounts[difference.row].number), step.cause, step.effect)
    )
  })
}

test "an account that the prefixes misgroup is named on both lines" {
  rows: List<Str> = ["100,,section,,debit,", "1.1,,line,100,debit,", "1.10,,line,100,debit,"]
  expect traced(rows, [debit("1.10", 7)]) == [
    ("100", :account("1.10", :declared_here), 7),
    ("1.1", :account("1.10", :declared_elsewhere), -7),
  ]
}

test "a wrong side is told apart from a wrong group" {
  rows: List<Str> = ["4,,section,,credit,", "5,,offset,4,debit,"]
  expect traced(rows, [credit("4", 10), debit("5", 3)]) == [
    ("4", :shown_as(:credit), 20),
    ("4", :account("5", :declared_here), -3),
    ("5", :shown_as(:credit), -6),
  ]
}

test "a change of sides is traced where it left and where it arrived" {
  rows: List<Str> = ["1,,section,,debit,", "11,,line,1,debit,2", "2,,section,,credit,"]
  expect traced(rows, [credit("11", 5)]) == [
    ("1", :account("11", :reversed_out), 5),
    ("11", :shown_as(:credit), 10),
    ("2", :account("11", :reversed_in), 5),
  ]
}

test "what has no place is traced, whether or not the tree lists it" {
  rows: List<Str> = ["1,,section,,debit,", "11,,line,,debit,"]
  expect traced(rows, [debit("11", 5), debit("19", 2)]) == [
    ("1", :account("11", :unplaced), -5),
    ("1", :account("19", :unplaced), -2),
    ("11", :line_unplaced, -5),
  ]
}

test "an old amount that the prefixes don't account for is called unexplained" {
  tree = tree_of(["1,,section,,debit,"])
  entries: List<Entry> = [debit("1", 5)]
  found = find(tree, proof_only(entries), Report(tree, entries), [5.01])
  expect found.map(difference => difference.steps)
    == [[Step { cause: :unexplained, effect: -0.01 }]]
}

test "no difference from the real function is unexplained" (rows: Rows, postings: List<Posting>) {
  numbering = each(Numbering.all)
  for difference in compared(samples.tree(rows, numbering), samples.entries(postings, numbering)) {
    expect difference.steps.all(step => step.cause != :unexplained)
  }
}

fn in_any_order(steps: [Step]) -> List<Text> { steps.map(step => "{step}").sorted() }

test "each cause has the model's account, reason and amount" (rows: Rows, postings: List<Posting>) {
  numbering = each(Numbering.all)
  tree = samples.tree(each(samples.variants(rows)), numbering)
  entries = samples.entries(postings, numbering)
  model = Model { accounts: tree.accounts, entries }
  found = compared(tree, entries)
  for row, before in legacy.amounts(tree.chart(), entries) {
    line = tree.accounts[row].number
    after = model.balance(line)
    listed = found.filter(difference => difference.row == row)
    expect listed.map(
      difference => (difference.before, difference.after, in_any_order(difference.steps))
    )
      == if after == before {
        []
      } else {
        [(before, after, in_any_order(model.steps(line, before)))]
      }
  }
}

test "a derived tree gives the old amounts" (ids: List<samples.Id>, postings: List<Posting>) {
  numbering = each(Numbering.all)
  listed = Set.of(ids + postings.map(posting => posting.account)).keys()
  chart = listed.map(id => Listing { number: numbering.number(id), name: "" })
  expect compared(prefixes.derive(chart), samples.entries(postings, numbering)).is_empty()
}

test "a derived tree differs only by the accounts that its chart leaves out" (
  ids: List<samples.Id>,
  postings: List<Posting>,
) {
  numbering = each(Numbering.all)
  chart = Set.of(ids).keys().map(id => Listing { number: numbering.number(id), name: "" })
  for difference in compared(prefixes.derive(chart), samples.entries(postings, numbering)) {
    expect difference.steps.all(
      step => step.cause is :account(number, :unplaced) and not ids.has(numbering.id(number))
    )
  }
}
