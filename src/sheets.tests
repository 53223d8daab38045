import ./helpers { credit, debit }

fn refusal_of_entries(rows: Str) -> Text {
  _ = read_entries("account,debit,credit\n{rows}") catch e { return e.message }
  "accepted"
}

test "entries are found by their columns' names, and blank rows are skipped" {
  expect read_entries("memo,credit,debit,account\nrent,,12.5, 601 \n,,,\n\nrefund,-3,,102\n")
    == [debit("601", 12.50), credit("102", -3)]
}

test "a file with semicolons has decimal commas" {
  expect read_entries("\u{feff}account;debit;credit\r\n1.10;1234,50;\r\n")
    == [debit("1.10", 1234.50)]
}

test "an amount is never rounded or guessed" {
  expect read_entries("account;debit;credit\n1;1.500;\n") fails BadSheet { .. }
  expect refusal_of_entries("1,{each("0.001", "\"1,500\"", "$5", "(5)", "1e30")},")
    .contains("line 2")
}

test "an amount needs an account" { expect refusal_of_entries(",5,").contains("can't be blank") }

test "a missing column is refused, even with no rows" {
  expect read_entries("account,debit\n") fails BadSheet {
    message: "line 1: there's no column named credit",
  }

  expect read_chart("") fails BadSheet { message: "line 1: there's no column named number" }
}

test "amounts that are too large to add up are refused, whatever their signs" {
  expect refusal_of_entries("1,9999999999999999.99,\n1,,-0.01") == "accepted"
  expect refusal_of_entries("1,9999999999999999.99,\n1,,-0.02")
    == "line 3: the amounts add up to more than 10,000,000,000,000,000.00"
  expect refusal_of_entries("1,-92233720368547758.08,").starts_with("line 2")
}

test "a chart can't list a number twice" {
  expect read_chart("number,name\n1,Ativo\n1,Passivo\n") fails BadSheet {
    message: "line 3: 1 is listed twice",
  }
}

test "spaces around a column's name are ignored, as they are around a cell" {
  expect read_entries("account, debit, credit\n601, , 4\n") == [credit("601", 4)]
}
