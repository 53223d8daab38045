// Small generated books, in which links and entries often name the same account.
import time { Date }
import ./books { DatedEntry, Entry, Money, Side, Turnover }
import ./dates { Period }
import ./tree { Account, Tree }

// The tree lists as many of these accounts as it has rows, so a link or an entry can miss it.
pub type Id = Int where 0 <= it <= 7
pub type Amount = Int where -3 <= it <= 9
pub data Row { is_section: Bool, parent: Id, side: Side, when_reversed: Id? }
pub type Rows = List<Row> where it.size <= 7
pub data Posting { account: Id, debit: Amount, credit: Amount }

// Each numbering has a number for every Id.
pub table Numbering | numbers: Str {
  brazilian         | "1 2 1.1 1.1.01 2.1 1.2 3 1.1.02"
  mexican           | "100 200 102.1 102.10 400 102 102.100 401"
  reordered         | "401 102.100 102 400 102.10 102.1 200 100"
  words             | "caja banco b ba año top - 0"
}

pub fn Numbering.number(self, id: Int) -> Text {
  @numbers.words().get(id) else panic("there's a number for every Id")
}

pub fn Numbering.id(self, number: Str) -> Int {
  @numbers.words().list().find(number) else panic("it's one of this numbering's numbers")
}

// The first row is always a section, so that most trees have some lines with a place. Each kind is
// chosen to fit the sides, and a when_reversed that would be refused is left blank.
pub fn tree(rows: [Row], numbering: Numbering) -> Tree {
  var accounts = List<Account>()
  for id, row in rows {
    is_section = id == 0 or row.is_section
    is_offset = rows.get(row.parent) is some(parent) and parent.side != row.side
    can_reverse = row.when_reversed is some(target) and rows.get(target)?.side != row.side
    accounts.push(Account {
      number: numbering.number(id),
      name: "Account {id}",
      kind: if is_section { :section } else if is_offset { :offset } else { :line },
      parent: if is_section { none } else { numbering.number(row.parent) },
      side: row.side,
      when_reversed: if can_reverse {
        row.when_reversed.map(to => numbering.number(to))
      } else {
        none
      },
    })
  }

  Tree(accounts)
}

// Few of the rows above end up deep in a tree, or change sides. This gives each a parent among the
// rows before it, and puts a section of each side first, so that every row has a place.
pub fn connected(rows: [Row]) -> List<Row> {
  var found = [Side.debit, :credit].map(side => Row {
    is_section: true,
    parent: 0,
    side,
    when_reversed: none,
  })

  for row in rows.first_items(5) {
    others = List.filled_by(found.size, id => id).filter(id => found[id].side != row.side)
    found.push(Row {
      is_section: false,
      parent: found.size - 1 - row.parent % found.size,
      side: row.side,
      when_reversed: row.when_reversed.map(to => Id(others[to % others.size])),
    })
  }

  found
}

// Rows seldom name each other by chance, and connected ones never do. Here each row's when_reversed
// is made to name it back, which makes a pair if both are lines, and otherwise a loop. The first
// two rows are left alone, since most others hang from them.
pub fn mutual(rows: [Row]) -> List<Row> {
  var found = copy rows
  for id, row in rows {
    other = row.when_reversed else continue
    if 2 <= other < rows.size { found[other].when_reversed = id }
  }

  found
}

// Connected rows that begin with a pair. Later rows may be under it, or take one of its lines for a
// pair of their own, which the line that's left then reverses into.
pub fn paired(rows: [Row]) -> List<Row> {
  pair: List<Row> = [
    Row { is_section: false, parent: 1, side: :debit, when_reversed: none },
    Row { is_section: false, parent: 1, side: :credit, when_reversed: 1 },
  ]

  mutual(connected(pair + rows))
}

// The rows as they were drawn, and made into each of the kinds of tree above.
pub fn variants(rows: [Row]) -> List<List<Row>> {
  [copy rows, connected(rows), mutual(rows), paired(rows)]
}

pub fn entries(postings: [Posting], numbering: Numbering, unit: Money = 1) -> List<Entry> {
  postings.map(posting => Entry {
    account: numbering.number(posting.account),
    amount: Turnover { debits: unit * posting.debit, credits: unit * posting.credit },
  })
}

// So few days that entries often fall on a period's ends. Each is later than the one before, though
// its day of the month or its month may be smaller.
pub type Day = Int where 0 <= it <= 5
pub data DatedPosting { day: Day, posting: Posting }

pub fn date(day: Day) -> Date {
  days = ["2026-12-31", "2027-01-01", "2027-01-31", "2027-02-01", "2027-10-02", "2028-02-29"]
  Date.parse(days[day]) else panic("these are dates")
}

pub fn period(from: Day, to: Day) -> Period { Period { from: date(from), to: date(to) } }

pub fn dated_entries(postings: [DatedPosting], numbering: Numbering) -> List<DatedEntry> {
  postings.map(each => DatedEntry {
    date: date(each.day),
    entry: entries([each.posting], numbering)[0],
  })
}
