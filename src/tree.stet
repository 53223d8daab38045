// The declared account tree. This is where numbers are turned into positions, by equality alone.
import csv
import ./books { Listing, Number, Side }
import ./shape { Link, Node, Shape }

// A section is at the top of the report. A line holds its parent's side, and an offset the other.
pub type Kind = section | line | offset

pub data Account {
  number: Number,
  name: Text,
  kind: Kind,
  parent: Text?,
  side: Side,
  when_reversed: Text?,
}

pub Account is csv.Csv

// The ways that a tree can contradict itself. An account with no place isn't one: it's flagged.
pub table Conflict    | message: Str {
  listed_twice        | "is listed twice"
  section_with_parent | "is a section, so it can't have a parent"
  line_on_other_side  | "isn't on its parent's side, so its kind has to be offset"
  offset_on_same_side | "is an offset, so it can't be on its parent's side"
  reverses_in_place   | "has to name a line of the other side in when_reversed"
}

pub data BadTree { row: Size, conflict: Conflict }

pub type Tree {
  pub readonly accounts: List<Account>,
  pub readonly shape: Shape,
  rows: Map<Text, Size>,
}
  claim is_index(@rows, @accounts)
  claim @shape == Shape(@shape.nodes)
  claim @shape.nodes.size == @accounts.size
  claim every account in @accounts { is_consistent(account, @accounts) }
  claim every row, account in @accounts { @shape.nodes[row] == node_of(account, @accounts, @rows) }

  // **An account has a place exactly when the accounts that it names have one,** and it's a section
  // or names a parent.
  claim every row, account in @accounts {
    @shape.has_place(row)
      == ((account.kind is :section or names_a_place(account.parent, @rows, @shape))
        and (account.when_reversed is none or names_a_place(account.when_reversed, @rows, @shape)))
  }

  // **Both lines of a pair have a place exactly when both of their parents have one.** The claim
  // above would let them both go without.
  claim every row, account in @accounts {
    every other in @accounts {
      if is_pair(account, other) {
        @shape.has_place(row)
          == (names_a_place(account.parent, @rows, @shape)
            and names_a_place(other.parent, @rows, @shape))
      }
    }
  }

pub spec fn is_pair(a: Account, b: Account) -> Bool {
  a.kind is :line
    and b.kind is :line
    and a.when_reversed == b.number
    and b.when_reversed == a.number
}

spec fn names_a_place(number: Text?, rows: Map<Text, Size>, shape: Shape) -> Bool {
  number is some(named) and rows.get(named) is some(row) and shape.has_place(row)
}

spec fn is_index(rows: Map<Text, Size>, accounts: [Account]) -> Bool {
  (every row, account in accounts { rows.get(account.number) == row })
    and every number, row in rows { row < accounts.size and accounts[row].number == number }
}

// Whether an account agrees with the accounts that it names.
pub spec fn is_consistent(account: Account, accounts: [Account]) -> Bool {
  (account.kind is not :section or account.parent is none) and every other in accounts {
    (if account.parent == other.number {
      (account.kind is :offset) == (account.side != other.side)
    }) and (if account.when_reversed == other.number { account.side != other.side })
  }
}

pub fn Tree.new(take accounts: List<Account>) -> Tree {
  claim if succeeds { result.accounts == old accounts }

  // **A tree is refused only if it contradicts itself,** and then it always is.
  claim succeeds
    == ((old accounts).all_distinct(account => account.number)
      and every account in old accounts { is_consistent(account, old accounts) })

  rows = index(accounts)
  for row, account in accounts {
    if conflict_of(account, accounts, rows) is some(conflict) { fail BadTree { row, conflict } }
  }

  nodes = accounts.map(account => node_of(account, accounts, rows))
  Tree { accounts, shape: Shape(nodes), rows }
}

pub fn Tree.find(self, number: Str) -> Size? {
  claim if result is some(row) { row < @accounts.size }
  claim every row, account in @accounts { (result == row) == (account.number == number) }

  @rows.get(number)
}

// All that the old function knows of these accounts.
pub fn Tree.chart(self) -> List<Listing> {
  @accounts.map(account => Listing { number: account.number, name: account.name })
}

fn index(accounts: [Account]) -> Map<Text, Size> {
  claim if succeeds { is_index(result, accounts) }
  claim succeeds == accounts.all_distinct(account => account.number)

  var rows = Map<Text, Size>()
  for row, account in accounts {
    if rows.has(account.number) { fail BadTree { row, conflict: :listed_twice } }
    rows[account.number] = row
  }

  rows
}

fn link_to(number: Text?, rows: Map<Text, Size>, if_blank: Link) -> Link {
  some(named) = number else return if_blank
  if rows.get(named) is some(row) { :row(row) } else { :broken }
}

// A blank parent is a broken link, so that forgetting one can't make a new section.
fn parent_of(account: Account, rows: Map<Text, Size>) -> Link {
  link_to(account.parent, rows, if account.kind is :section { :nowhere } else { :broken })
}

// A line of a pair reverses to the other's parent. So neither depends on the other, and they make
// no loop.
fn reversal_of(account: Account, accounts: [Account], rows: Map<Text, Size>) -> Link {
  named = link_to(account.when_reversed, rows, :nowhere)
  :row(row) = named else return named
  other = accounts[row]
  if account.kind is :line and other.kind is :line and other.when_reversed == account.number {
    parent_of(other, rows)
  } else {
    named
  }
}

fn node_of(account: Account, accounts: [Account], rows: Map<Text, Size>) -> Node {
  Node {
    side: account.side,
    parent: parent_of(account, rows),
    when_reversed: reversal_of(account, accounts, rows),
  }
}

fn conflict_of(account: Account, accounts: [Account], rows: Map<Text, Size>) -> Conflict? {
  if account.kind is :section and account.parent is not none { return :section_with_parent }

  if parent_of(account, rows) is :row(parent) {
    is_opposite = accounts[parent].side != account.side
    if is_opposite and account.kind is :line { return :line_on_other_side }
    if not is_opposite and account.kind is :offset { return :offset_on_same_side }
  }

  named = link_to(account.when_reversed, rows, :nowhere)
  if named is :row(target) and accounts[target].side == account.side { return :reverses_in_place }

  none
}

// Says what to mend so that a row has a place, or returns none if it has one.
pub fn Tree.why_unplaced(self, row: Size) -> Text? {
  require row < @accounts.size

  claim (result is none) == @shape.has_place(row)

  if @shape.has_place(row) { return none }
  account = @accounts[row]
  (column, named) = if @shape.nodes[row].parent.is_within(@shape.ranks, @shape.order.size) {
    ("when_reversed", account.when_reversed)
  } else {
    ("parent", account.parent)
  }

  number = named else return "it has no {column}"
  if @rows.has(number) {
    "its {column}, {number}, has no place"
  } else {
    "its {column}, {number}, isn't in the tree"
  }
}
