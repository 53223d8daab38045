// Short ways to write the values that tests need.
import ./books { Entry, Money, Number, Turnover }
import ./sheets
import ./tree { Tree }

pub fn debit(take account: Number, amount: Money) -> Entry {
  Entry { account, amount: Turnover { debits: amount } }
}

pub fn credit(take account: Number, amount: Money) -> Entry {
  Entry { account, amount: Turnover { credits: amount } }
}

pub fn tree_of(rows: [Str]) -> Tree {
  sheets.read_tree("number,name,kind,parent,side,when_reversed\n" + rows.join("\n"))
}
