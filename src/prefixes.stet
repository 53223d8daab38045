// What the old function assumes that a number reveals. legacy/subtotals.py is the authority. A
// comparison checks these two rules against it only on the lines that differ.
import ./books { Entry, Listing, Money, Number, Side }
import ./tree { Account, Tree, is_consistent }

pub spec fn is_credit(number: [u8]) -> Bool { number.first() == '2' or number.first() == '3' }

// The old report's amount for a line. Proofs take this for the Python, and tests compare the two.
pub spec fn old_amount(line: Text, entries: [Entry]) -> Money {
  entries.sum(entry => {
    net = entry.amount.debits - entry.amount.credits
    if not entry.account.starts_with(line) {
      0
    } else if is_credit(entry.account) {
      -net
    } else {
      net
    }
  })
}

pub fn side(number: Str) -> Side {
  claim (result is :credit) == is_credit(number)

  if number.starts_with("2") or number.starts_with("3") { :credit } else { :debit }
}

// Returns the lines that a number could count toward, from the shortest to the number itself.
pub fn of(number: Str) -> List<Str> {
  claim every prefix in result { not prefix.is_empty() and number.starts_with(prefix) }
  claim every prefix: Number {
    if number.starts_with(prefix) { result.has(prefix) }
  }

  claim every at in 0..result.size {
    every earlier in 0..at { result[earlier].size < result[at].size }
  }

  var found = List<Str>(), end = 0
  for char in number.chars {
    invariant 0 <= end <= number.size and _rest == number[end..]
    invariant every prefix in found { 0 < prefix.size <= end and number.starts_with(prefix) }
    invariant every prefix: Number {
      if prefix.size <= end and number.starts_with(prefix) { found.has(prefix) }
    }

    // A prefix is text too, so it can't end inside this character.
    prove every at in end + 1..end + char.utf8_size() { is_continuation_byte(number, at) }
    prove every prefix: Number {
      if number.starts_with(prefix) { number.is_boundary(prefix.size) }
    }

    end += char.utf8_size()
    found.push(number[..end])
  }

  found
}

// Whether an account's parent is the longest of the other numbers that its own starts with.
spec fn has_longest_prefix(account: Account, chart: [Listing]) -> Bool {
  (account.kind is :section) == (account.parent is none)
    and (if account.parent is some(parent) {
      parent.size < account.number.size
        and account.number.starts_with(parent)
        and chart.any(listing => listing.number == parent)
    })
    and every listing in chart {
      if listing.number != account.number and account.number.starts_with(listing.number) {
        account.parent is some(parent) and listing.number.size <= parent.size
      }
    }
}

pub spec fn is_derived(accounts: [Account], chart: [Listing]) -> Bool {
  accounts.size <= chart.size and every row, account in accounts {
    account.number == chart[row].number
      and account.name == chart[row].name
      and (account.side is :credit) == is_credit(account.number)
      and account.when_reversed is none
      and has_longest_prefix(account, chart)
  }
}

// Returns the tree that the old numbering implies. Its numbers have to differ, as read_chart's do.
pub fn derive(chart: [Listing]) -> Tree {
  claim result.accounts.size == chart.size and is_derived(result.accounts, chart)

  numbers = Set.of(chart.map(listing => Text(listing.number)))
  var accounts = List<Account>()
  for row, listing in chart {
    invariant accounts.size == row and is_derived(accounts, chart)

    candidates = of(listing.number)
    parent = candidates.last_where(prefix => prefix != listing.number and numbers.has(prefix))
    accounts.push(Account {
      number: listing.number,
      name: listing.name,
      kind: if parent is none { :section } else { :line },
      parent,
      side: side(listing.number),
      when_reversed: none,
    })
  }

  // So the tree could only be refused for a number that's listed twice.
  prove every account in accounts { is_consistent(account, accounts) }

  Tree(accounts) catch _ { panic("the numbers differ, and each has its prefixes' side") }
}
