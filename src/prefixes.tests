import ./sheets

fn derived(numbers: Str) -> Text {
  tree = derive(numbers.words().map(number => Listing { number, name: "" }))
  tree.accounts.map(account => "{account.number}<{account.parent else ""}").join(" ")
}

test derived {
  "1 1.1 1.1.01"     => "1< 1.1<1 1.1.01<1.1"
  "3.1.01 3"         => "3.1.01<3 3<"
  "100 102.1 102.10" => "100< 102.1< 102.10<102.1"
  "ñ ñu"             => "ñ< ñu<ñ"
  ""                 => ""
}

expect ["1.2", "2", "31", "4", "x"].map(number => side(number))
  == [:debit, :credit, :credit, :debit, :debit]

test "a derived tree reads back as it was written" {
  tree = derive([
    Listing { number: "1", name: `Ativo; "a", b` },
    Listing { number: "1,1", name: "Duas\nlinhas" },
    Listing { number: "2", name: "" },
  ])

  expect sheets.read_tree(sheets.write_tree(tree)).accounts == tree.accounts
}
