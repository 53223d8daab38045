// A slow model of the report, which works from the accounts' numbers by recursion. It shares no
// code with the real one.
import ./books { Entry, Money, Side }
import ./differences { Move, Step }
import ./tree { Account }

pub data Model { accounts: List<Account>, entries: List<Entry> }

// The other line of an account's pair, if it's in one.
pub fn Model.partner(self, account: Account) -> Account? {
  @accounts.first_where(other => {
    [account.kind, other.kind] == [:line, :line]
      and account.when_reversed == other.number
      and other.when_reversed == account.number
  })
}

pub fn Model.has_place(self, number: Str, steps: Int = 9) -> Bool {
  account = @accounts.first_where(each => each.number == number) else return false
  if steps == 0 { return false }
  if @partner(account) is some(other) {
    (some(first), some(second)) = (account.parent, other.parent) else return false
    return @has_place(first, steps - 1) and @has_place(second, steps - 1)
  }

  if account.when_reversed is some(other) and not @has_place(other, steps - 1) { return false }
  if account.parent is some(parent) {
    @has_place(parent, steps - 1)
  } else {
    account.kind is :section
  }
}

// Every account that the tree or the entries name, once.
pub fn Model.numbers(self) -> List<Text> {
  Set.of(
    @accounts.map(account => Text(account.number)) + @entries.map(entry => Text(entry.account))
  ).keys()
}

pub fn Model.own_net(self, number: Str) -> Money {
  own = @entries.filter(entry => entry.account == number)
  own.sum(entry => entry.amount.debits - entry.amount.credits)
}

pub fn Model.debits_less_credits(self, number: Str) -> Money {
  var sum = @own_net(number)
  for child in @shown_under(number) { sum += @debits_less_credits(child.number) }
  sum
}

pub fn Model.is_moved(self, account: Account) -> Bool {
  if account.when_reversed is none { return false }
  net = @debits_less_credits(account.number)
  if account.side is :debit { net < 0 } else { net > 0 }
}

pub fn Model.shown_under(self, number: Str) -> List<Account> {
  @accounts.filter(account => {
    if_moved = if @partner(account) is some(other) { other.parent } else { account.when_reversed }
    @has_place(account.number)
      and ((account.parent == number and not @is_moved(account))
        or (if_moved == number and @is_moved(account)))
  })
}

// Whether an account is `line`, or is shown under it at any depth.
pub fn Model.counts_toward(self, number: Str, line: Str) -> Bool {
  number == line or @shown_under(line).any(child => @counts_toward(number, child.number))
}

// The same, if no line ever changed sides.
pub fn Model.is_declared_under(self, number: Str, line: Str) -> Bool {
  number == line
    or @accounts.any(
      child => child.parent == line
        and @has_place(child.number)
        and @is_declared_under(number, child.number)
    )
}

pub fn Model.sections(self) -> List<Account> {
  @accounts.filter(
    account => account.kind is :section and @has_place(account.number) and not @is_moved(account)
  )
}

// The line that an account is shown directly under, if any.
pub fn Model.heading(self, number: Str) -> Text? {
  @accounts
    .first_where(above => @shown_under(above.number).any(child => child.number == number))
    .map(above => Text(above.number))
}

// The side that a line is shown on, or none if it has no place.
pub fn Model.side(self, number: Str) -> Side? {
  @sections().first_where(section => @counts_toward(number, section.number))?.side
}

// The entries that a line's Debits and Credits add up.
pub fn Model.entries_in(self, line: Str) -> List<Entry> {
  @entries.filter(entry => @counts_toward(entry.account, line))
}

pub fn Model.balance(self, line: Str) -> Money? {
  @side(line).map(side => @debits_less_credits(line) * if side is :debit { 1 } else { -1 })
}

// The warning for books that don't balance, without the commas in its figure.
pub fn Model.imbalance(self) -> Text? {
  debits = @entries.sum(entry => entry.amount.debits)
  credits = @entries.sum(entry => entry.amount.credits)
  if debits == credits { return none }
  words = if debits > credits { "debits exceed credits" } else { "credits exceed debits" }
  "OUT OF BALANCE: {words} by {max(debits, credits) - min(debits, credits)}"
}

pub fn Model.old_amount(self, line: Str) -> Money {
  net = @numbers().filter(number => number.starts_with(line)).sum(number => @own_net(number))
  if line[0] is '2' | '3' { -net } else { net }
}

// The steps for a line whose amounts differ, in no particular order.
pub fn Model.steps(self, line: Str, before: Money) -> List<Step> {
  side = @side(line) else return [Step { cause: :line_unplaced, effect: -before }]
  var steps = List<Step>()
  if (side is :credit) != (line[0] is '2' | '3') and before != 0 {
    steps.push(Step { cause: :shown_as(side), effect: before * -2 })
  }

  for number in @numbers() {
    amount = @own_net(number) * if side is :debit { 1 } else { -1 }
    counts_now = @counts_toward(number, line)
    if amount == 0 or counts_now == number.starts_with(line) { continue }
    move = move_for(@has_place(number), @is_declared_under(number, line), counts_now)
    steps.push(Step {
      cause: :account(number, move),
      effect: if counts_now { amount } else { -amount },
    })
  }

  steps
}

table move_for(has_place: Bool, is_declared_under: Bool, counts_now: Bool) -> Move {
  false | _     | _     => :unplaced
  true  | true  | true  => :declared_here
  true  | true  | false => :reversed_out
  true  | false | true  => :reversed_in
  true  | false | false => :declared_elsewhere
}
