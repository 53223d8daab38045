import ./helpers { tree_of }

// Reads a row after those of two sections, on line 4 of its file.
fn refusal(row: Str) -> Text {
  _ = tree_of(["A,,section,,debit,", "P,,section,,credit,", row]) catch e { return e.message }
  "accepted"
}

test "a tree that contradicts itself is refused" {
  expect refusal("A,,line,A,debit,") == "line 4: A is listed twice"
  expect refusal("1,,section,A,debit,") == "line 4: 1 is a section, so it can't have a parent"
  expect refusal("1,,line,A,credit,")
    == "line 4: 1 isn't on its parent's side, so its kind has to be offset"
  expect refusal("1,,offset,A,debit,")
    == "line 4: 1 is an offset, so it can't be on its parent's side"
  expect refusal("1,,line,A,debit,A")
    == "line 4: 1 has to name a line of the other side in when_reversed"
}

expect refusal("1,,line,A,debit,P") == "accepted"
expect refusal("1,,offset,A,credit,A") == "accepted"
expect refusal("1,,line,A,,").contains("side")
expect refusal("1,,Line,A,debit,") == "kind: must be section, line or offset, on line 4"

test "each account with no place has a reason" {
  tree = tree_of([
    "A,,section,,debit,",
    "1,,line, ,debit,",
    "2,,line,X,debit,",
    "3,,line,2,debit,",
    "4,,line,A,debit,X",
    "5,,line,5,credit,",
    "6,,line,A,debit,5",
  ])

  expect tree.why_unplaced(0) is none
  expect tree.why_unplaced(1) == "it has no parent"
  expect tree.why_unplaced(2) == "its parent, X, isn't in the tree"
  expect tree.why_unplaced(3) == "its parent, 2, has no place"
  expect tree.why_unplaced(4) == "its when_reversed, X, isn't in the tree"
  expect tree.why_unplaced(5) == "its parent, 5, has no place"
  expect tree.why_unplaced(6) == "its when_reversed, 5, has no place"
}

// Gives the reason, if any, for each of the rows, which come after two sections.
fn reasons(rows: [Str]) -> List<Text> {
  sections: List<Str> = ["A,,section,,debit,", "P,,section,,credit,"]
  tree = tree_of(sections + rows)
  List.filled_by(rows.size, at => tree.why_unplaced(2 + at) else "")
}

test "a pair has a place exactly when both of its parents have one" {
  expect reasons(["1,,line,A,debit,2", "2,,line,P,credit,1"]) == ["", ""]
  expect reasons(["1,,line,A,debit,2", "2,,line,,credit,1"])
    == ["its when_reversed, 2, has no place", "it has no parent"]
  expect reasons(["1,,line,X,debit,2", "2,,line,3,credit,1", "3,,line,,credit,"])
    == ["its parent, X, isn't in the tree", "its parent, 3, has no place", "it has no parent"]
}

test "a section or an offset makes a loop, and not a pair" {
  other = each("2,,section,,credit,1", "2,,offset,A,credit,1")
  expect reasons([each("1,,line,A,debit,2", "1,,offset,P,debit,2"), other])
    == ["its when_reversed, 2, has no place", "its when_reversed, 1, has no place"]
}

test "a pair has no place if one of its parents could end up under it" {
  expect reasons(["1,,line,A,debit,2", "2,,line,3,credit,1", "3,,offset,1,credit,"]) == [
    "its when_reversed, 2, has no place",
    "its parent, 3, has no place",
    "its parent, 1, has no place",
  ]

  expect reasons(["1,,line,A,debit,2", "2,,line,3,credit,1", "3,,line,P,credit,1"]) == [
    "its when_reversed, 2, has no place",
    "its parent, 3, has no place",
    "its when_reversed, 1, has no place",
  ]
}

test "four lines that name each other in turn are a loop" {
  rows: List<Str> = [
    "1,,line,A,debit,2", "2,,line,P,credit,3", "3,,line,A,debit,4", "4,,line,P,credit,1",
  ]
  expect reasons(rows) == [2, 3, 4, 1].map(next => "its when_reversed, {next}, has no place")
}

test "a pair that contradicts itself is refused for the line at fault" {
  expect refusal("1,,line,A,debit,2\n2,,line,X,debit,1")
    == "line 4: 1 has to name a line of the other side in when_reversed"
  expect refusal("1,,line,A,debit,2\n2,,line,A,credit,1")
    == "line 5: 2 isn't on its parent's side, so its kind has to be offset"
}

test "numbers are compared as they're written" {
  tree = tree_of(["1.1,,section,,debit,", "1.10,,section,,debit,"])
  expect tree.find("1.10") == 1 and tree.find("01.1") is none
}
