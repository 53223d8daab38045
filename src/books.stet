// The amounts and entries that every report is made from.

pub type Money = Decimal(2)

// An account's number is only a label. It needn't be made of digits.
pub type Number = Text where not it.is_empty(), "can't be blank"

pub type Side = debit | credit

pub data Turnover { debits: Money = 0, credits: Money = 0 }

pub data Entry { account: Number, amount: Turnover }

// A row of a chart of accounts in the old package, which has nothing but numbers and names.
pub data Listing { number: Number, name: Text }
