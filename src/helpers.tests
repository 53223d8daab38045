// Short ways to write the values that tests need.
import ./books { Entry, Money, Number, Turnover }

pub fn debit(take account: Number, amount: Money) -> Entry {
  Entry { account, amount: Turnover { debits: amount } }
}

pub fn credit(take account: Number, amount: Money) -> Entry {
  Entry { account, amount: Turnover { credits: amount } }
}
