// The amounts and entries that every report is made from.
import time { Date }

pub type Money = Decimal(2)

// The entries' amounts, taken without their signs, may add up to this much. No subtotal is larger,
// and tracing a difference needs only a few times as much, so all of them fit in a Money.
pub const max_volume: Money = 10_000_000_000_000_000

// An account's number is only a label. It needn't be made of digits.
pub type Number = Text where not it.is_empty(), "can't be blank"

pub type Side = debit | credit

pub fn Side.opposite(self) -> Side {
  if self is :debit { :credit } else { :debit }
}

pub data Turnover { debits: Money = 0, credits: Money = 0 }

pub fn Turnover.on(self, side: Side) -> Money {
  match side {
    :debit => @debits
    :credit => @credits
  }
}

pub fn Turnover.plus(self, other: Turnover) -> Turnover {
  Turnover { debits: @debits + other.debits, credits: @credits + other.credits }
}

pub fn Turnover.minus(self, other: Turnover) -> Turnover {
  Turnover { debits: @debits - other.debits, credits: @credits - other.credits }
}

pub fn total(amounts: [Turnover]) -> Turnover {
  Turnover { debits: amounts.sum(each => each.debits), credits: amounts.sum(each => each.credits) }
}

// The balance as it's shown on one side of the books, which is negative if it lies on the other.
pub fn Turnover.balance(self, side: Side) -> Money {
  match side {
    :debit => @debits - @credits
    :credit => @credits - @debits
  }
}

pub data Entry { account: Number, amount: Turnover }

// Only a trial balance reads the dates.
pub data DatedEntry { date: Date, entry: Entry }

// A row of a chart of accounts in the old package, which has nothing but numbers and names.
pub data Listing { number: Number, name: Text }
