// What the old function assumes that a number reveals. legacy/subtotals.py is the authority, and
// every comparison checks these two rules against it.
import ./books { Listing, Side }
import ./tree { Account, Tree }

pub fn side(number: Str) -> Side {
  if number.starts_with("2") or number.starts_with("3") { :credit } else { :debit }
}

// Returns the lines that a number could count toward, from the shortest to the number itself.
pub fn of(number: Str) -> List<Str> {
  var found = List<Str>(), end = 0
  for char in number.chars {
    end += char.utf8_size()
    found.push(number[..end])
  }

  found
}

// Returns the tree that the old numbering implies. Its numbers have to differ, as read_chart's do.
pub fn derive(chart: [Listing]) -> Tree {
  numbers = Set.of(chart.map(listing => Text(listing.number)))
  var accounts = List<Account>()
  for listing in chart {
    candidates = of(listing.number)
    parent = candidates.last_where(prefix => prefix != listing.number and numbers.has(prefix))
    accounts.push(Account {
      number: listing.number,
      name: listing.name,
      kind: if parent is none { :section } else { :line },
      parent,
      side: side(listing.number),
      when_reversed: none,
    })
  }

  Tree(accounts) catch _ { panic("the numbers differ, and each has its prefixes' side") }
}
