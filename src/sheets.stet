// Reads and writes the CSV files that the books are kept in.
import csv
import time { Date }
import unicode
import ./books { DatedEntry, Entry, Listing, Money, Number, Side, Turnover, max_volume }
import ./dates
import ./tree { Account, Kind, Tree }

// A file that can't be used. The message says where and why.
pub data BadSheet { message: Text }

fn bad_line(line: Int, problem: Str) -> BadSheet { BadSheet { message: "line {line}: {problem}" } }

// A row of a file, with a cell for each of the header's names.
data Row { line: Int, names: [Text], cells: [Text], separator: csv.Separator }

fn Row.bad_cell(self, column: Str, problem: Str) -> BadSheet {
  BadSheet { message: "{column}: {problem}, on line {@line}" }
}

fn Row.text(self, column: Str) -> Str {
  at = @names.find(column) else panic("each_row was asked for this column")
  unicode.trim(@cells[at])
}

fn Row.optional(self, column: Str) -> Text? {
  cell = @text(column)
  if cell.is_empty() { none } else { cell }
}

fn Row.number(self, column: Str) -> Number {
  Number.of(@text(column)) else fail @bad_cell(column, "can't be blank")
}

fn Row.amount(self, column: Str) -> Money {
  cell = @text(column)
  if cell.is_empty() { return 0 }

  // 1.500 is 1.50 in Mexico and 1500 in Brazil, and a file's separator doesn't settle which.
  if cell.size > 4 and cell[cell.size - 4] is '.' | ',' {
    fail @bad_cell(column, "can't have a thousands mark or three decimal places")
  }

  // Brazilian spreadsheets write 1,50 between semicolons, and Mexican ones 1.50 between commas.
  // This allows no exponent, since a spreadsheet that writes 1.23E+11 has rounded the amount.
  mark: u8 = if @separator == ';' { ',' } else { '.' }
  is_plain = cell.bytes.all(byte => byte.is_digit() or byte == mark or byte is '+' | '-')
  if is_plain and read_money(cell) is some(amount) { return amount }
  fail @bad_cell(column, "must be a number such as 1234{Char(mark)}50, with no fraction of a cent")
}

// Takes either decimal mark. Every row comes through here, and `replace` would be much slower.
fn read_money(cell: Str) -> Money? {
  comma = cell.find(',') else return Money.read(cell)
  var bytes: List<u8> = copy cell.bytes
  bytes[comma] = '.'
  Money.read(try bytes.utf8())
}

fn Row.date(self, column: Str) -> Date {
  dates.read(@text(column)) else fail @bad_cell(column, dates.requirement)
}

// `room` is what the rows before this one have left of max_volume.
fn Row.entry(self, edit room: Money) -> Entry {
  account = @number("account")
  amount = Turnover { debits: @amount("debit"), credits: @amount("credit") }
  for part in [amount.debits, amount.credits] {
    if not -room <= part <= room {
      fail bad_line(@line, "the amounts add up to more than {max_volume.text().with_commas()}")
    }

    room -= part.abs()
  }

  Entry { account, amount }
}

inline fn is_blank(cells: [Text]) -> Bool { cells.all(cell => unicode.trim(cell).is_empty()) }

// Returns the names in a file's first row that isn't blank.
fn header_of(text: Str, separator: csv.Separator) -> List<Text> {
  var reader = csv.reader(text, separator)
  while reader.next() {
    if not is_blank(reader.row) { return reader.row.map(name => Text(unicode.trim(name))) }
  }

  []
}

// Finds the separator that gives the header these columns. This goes by the header alone, since a
// memo in a later row can be full of any separator.
fn separator_for(text: Str, columns: [Text]) -> csv.Separator? {
  candidates: [csv.Separator; 4] = [',', ';', '\t', '|']
  for separator in candidates {
    names = header_of(text, separator) catch _ { continue }
    if columns.all(column => names.has(column)) { return separator }
  }

  none
}

const line_breaks = ascii_set("\r\n")

// Two stray quotes in one column make a cell of all that lies between them, which is a line break
// and at least a row's separators. A long memo can look the same, so it's refused too.
inline fn refuse_joined_rows(reader: csv.Reader, separator: csv.Separator, width: Int) {
  for cell in reader.row {
    if cell.size < width or cell.find_in(line_breaks) is none { continue }
    if cell.bytes.count(byte => byte == separator) >= width - 1 {
      fail bad_line(
        reader.line,
        "a stray quote may have joined rows: a cell has a line break and a whole row's separators",
      )
    }
  }
}

// Goes to the next row that isn't blank, and returns false if there's none.
inline fn next_row(edit reader: csv.Reader, separator: csv.Separator, width: Int) -> Bool {
  while reader.next() {
    refuse_joined_rows(reader, separator, width)
    if not is_blank(reader.row) { return true }
  }

  false
}

// Passes each row that isn't blank to `handle`. The header has to have each of `columns` once. Its
// other names may repeat, which csv.named_reader doesn't allow.
fn each_row(text: Str, columns: [Text], handle: fn(Row) fails BadSheet) {
  // The last two only choose how the file is refused. A blank row can mislead the guess, which
  // would then have us miss a column that's there.
  separator = separator_for(text, columns)
    else separator_for(text, columns.first_items(1))
    else csv.guess_separator(text)
  var reader = csv.reader(text, separator)
  {
    names = header_of(text, separator)
    header_line = if next_row(edit reader, separator, names.size) { reader.line } else { 1 }
    for column in columns {
      count = names.count(name => name == column)
      if count == 0 {
        fail bad_line(header_line, "there's no column named {column}")
      }

      if count > 1 {
        fail bad_line(header_line, "more than one column is named {column}")
      }
    }

    while next_row(edit reader, separator, names.size) {
      if reader.row.size != names.size {
        fail csv.ParseError { line: reader.line, kind: :wrong_cell_count }
      }

      handle(Row { line: reader.line, names, cells: reader.row, separator })
    }
  } catch csv.ParseError(problem) {
    fail BadSheet { message: "{problem}" }
  }
}

pub fn read_chart(text: Str) -> List<Listing> {
  var chart = List<Listing>(), numbers = Set<Text>()
  each_row(text, ["number", "name"], row => {
    number = row.number("number")
    if numbers.has(number) { fail bad_line(row.line, "{number} is listed twice") }
    numbers.add(number)
    chart.push(Listing { number, name: row.text("name") })
  })

  chart
}

// `check` tests the tree that it derives, so its approval would say nothing of a declared one.
pub fn read_chart_to_check(text: Str) -> List<Listing> {
  if separator_for(text, csv.column_names<Account>()) is not none {
    fail BadSheet {
      message: "this is a tree, and check would ignore what it declares, so use compare",
    }
  }

  read_chart(text)
}

pub fn read_entries(text: Str) -> List<Entry> {
  var entries = List<Entry>(), room = max_volume
  each_row(text, ["account", "debit", "credit"], row => entries.push(row.entry(edit room)))
  entries
}

pub fn read_dated_entries(text: Str) -> List<DatedEntry> {
  var entries = List<DatedEntry>(), room = max_volume
  each_row(text, ["date", "account", "debit", "credit"], row => {
    entries.push(DatedEntry { date: row.date("date"), entry: row.entry(edit room) })
  })

  entries
}

pub fn read_tree(text: Str) -> Tree {
  var accounts = List<Account>(), lines = List<Int>()
  each_row(text, csv.column_names<Account>(), row => {
    accounts.push(Account {
      number: row.number("number"),
      name: row.text("name"),
      kind: Kind.from_name(row.text("kind"))
        else fail row.bad_cell("kind", "must be section, line or offset"),
      parent: row.optional("parent"),
      side: Side.from_name(row.text("side"))
        else fail row.bad_cell("side", "must be debit or credit"),
      when_reversed: row.optional("when_reversed"),
    })

    lines.push(row.line)
  })

  Tree(accounts) catch e {
    fail bad_line(lines[e.row], "{accounts[e.row].number} {e.conflict.message}")
  }
}

pub fn write_tree(tree: Tree) -> Text {
  var sheet = csv.Writer.for_programs(',', line_ending: :lf)
  sheet.write_header<Account>()
  for account in tree.accounts {
    sheet.write_record(account) catch _ { panic("every field of an Account fits in a cell") }
  }

  sheet.take_text()
}
