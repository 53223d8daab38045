import ./helpers { tree_of }

// Reads a row after those of two sections, on line 4 of its file.
fn refusal(row: Str) -> Text {
  _ = tree_of(["A,,section,,debit,", "P,,section,,credit,", row]) catch e { return e.message }
  "accepted"
}

test "a tree that contradicts itself is refused" {
  expect refusal("A,,line,A,debit,") == "line 4: A is listed twice"
  expect refusal("1,,section,A,debit,") == "line 4: 1 is a section, so it can't have a parent"
  expect refusal("1,,line,A,credit,")
    == "line 4: 1 isn't on its parent's side, so its kind has to be offset"
  expect refusal("1,,offset,A,debit,")
    == "line 4: 1 is an offset, so it can't be on its parent's side"
  expect refusal("1,,line,A,debit,A")
    == "line 4: 1 has to name a line of the other side in when_reversed"
}

expect refusal("1,,line,A,debit,P") == "accepted"
expect refusal("1,,offset,A,credit,A") == "accepted"
expect refusal("1,,line,A,,").contains("side")
expect refusal("1,,Line,A,debit,") == "kind: must be section, line or offset, on line 4"

test "each account with no place has a reason" {
  tree = tree_of([
    "A,,section,,debit,",
    "1,,line, ,debit,",
    "2,,line,X,debit,",
    "3,,line,2,debit,",
    "4,,line,A,debit,X",
    "5,,line,5,credit,",
    "6,,line,A,debit,5",
  ])

  expect tree.why_unplaced(0) is none
  expect tree.why_unplaced(1) == "it has no parent"
  expect tree.why_unplaced(2) == "its parent, X, isn't in the tree"
  expect tree.why_unplaced(3) == "its parent, 2, has no place"
  expect tree.why_unplaced(4) == "its when_reversed, X, isn't in the tree"
  expect tree.why_unplaced(5) == "its parent, 5, has no place"
  expect tree.why_unplaced(6) == "its when_reversed, 5, has no place"
}

test "numbers are compared as they're written" {
  tree = tree_of(["1.1,,section,,debit,", "1.10,,section,,debit,"])
  expect tree.find("1.10") == 1 and tree.find("01.1") is none
}
