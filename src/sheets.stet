// Reads and writes the CSV files that the books are kept in.
import csv
import time { Date }
import unicode
import ./books { DatedEntry, Entry, Listing, Money, Number, Side, Turnover, max_volume }
import ./dates
import ./tree { Account, Kind, Tree }

// A file that can't be used. The message says where and why.
pub data BadSheet { message: Text }

fn bad_line(line: Int, problem: Str) -> BadSheet { BadSheet { message: "line {line}: {problem}" } }

// A row of a file, with a cell for each of the header's names.
data Row { line: Int, names: [Text], cells: [Text], separator: csv.Separator }

fn Row.bad_cell(self, column: Str, problem: Str) -> BadSheet {
  BadSheet { message: "{column}: {problem}, on line {@line}" }
}

fn Row.text(self, column: Str) -> Str {
  at = @names.find(column) else panic("each_row was asked for this column")
  unicode.trim(@cells[at])
}

fn Row.optional(self, column: Str) -> Text? {
  cell = @text(column)
  if cell.is_empty() { none } else { cell }
}

fn Row.number(self, column: Str) -> Number {
  Number.of(@text(column)) else fail @bad_cell(column, "can't be blank")
}

fn Row.amount(self, column: Str) -> Money {
  cell = @text(column)
  if cell.is_empty() { return 0 }

  if may_have_thousands_mark(cell) {
    fail @bad_cell(column, "can't have a thousands mark or three decimal places")
  }

  // Brazilian spreadsheets write 1,50 between semicolons, and Mexican ones 1.50 between commas.
  // This allows no exponent, since a spreadsheet that writes 1.23E+11 has rounded the amount.
  mark: u8 = if @separator == ';' { ',' } else { '.' }
  is_plain = cell.bytes.all(byte => byte.is_digit() or byte == mark or byte is '+' | '-')
  if is_plain and read_money(cell) is some(amount) { return amount }
  fail @bad_cell(column, "must be a number such as 1234{Char(mark)}50, with no fraction of a cent")
}

// 1.500 is 1.50 in Mexico and 1500 in Brazil, and a file's separator doesn't settle which. But .500
// is meant to pass, since a mark that begins the cell can only be a decimal one.
fn may_have_thousands_mark(cell: Str) -> Bool {
  mark_at = cell.size - ".000".size
  has_text_before = mark_at > 0
  has_text_before and cell[mark_at] is '.' | ','
}

// Takes either decimal mark. Every row comes through here, and `replace` would be much slower.
fn read_money(cell: Str) -> Money? {
  comma = cell.find(',') else return Money.read(cell)
  var bytes: List<u8> = copy cell.bytes
  bytes[comma] = '.'
  Money.read(try bytes.utf8())
}

fn Row.date(self, column: Str) -> Date {
  dates.read(@text(column)) else fail @bad_cell(column, dates.requirement)
}

// `room` is what the rows before this one have left of max_volume.
fn Row.entry(self, edit room: Money) -> Entry {
  account = @number("account")
  amount = Turnover { debits: @amount("debit"), credits: @amount("credit") }
  for part in [amount.debits, amount.credits] {
    if not -room <= part <= room {
      fail bad_line(@line, "the amounts add up to more than {max_volume.text().with_commas()}")
    }

    room -= part.abs()
  }

  Entry { account, amount }
}

// A file whose header has been read, and none of the rows below it. The header is the first row
// that isn't blank. Its names may repeat, which csv.named_reader doesn't allow.
data Sheet {
  reader: csv.Reader,
  separator: csv.Separator,
  names: List<Text> = [],
  header_line: Int = 1,

  // Those in or above the header, which can't be judged until its width is known.
  multiline_cells: List<Cell> = [],
}

data Cell { line: Int, text: Text }

const line_breaks = ascii_set("\r\n")

inline fn has_line_break(cell: Str) -> Bool { cell.find_in(line_breaks) is not none }

inline fn is_blank(cells: [Text]) -> Bool { cells.all(cell => unicode.trim(cell).is_empty()) }

fn read_header(text: Str, separator: csv.Separator) -> Sheet {
  var sheet = Sheet { reader: csv.reader(text, separator), separator }
  while sheet.reader.next() {
    for cell in sheet.reader.row {
      if has_line_break(cell) {
        sheet.multiline_cells.push(Cell { line: sheet.reader.line, text: cell })
      }
    }

    if is_blank(sheet.reader.row) { continue }
    sheet.names = sheet.reader.row.map(name => Text(unicode.trim(name)))
    sheet.header_line = sheet.reader.line
    break
  }

  sheet
}

// Tries each separator, for one that gives the header these columns. This goes by the header alone,
// since a memo in a later row can be full of any separator.
fn sheet_with(text: Str, columns: [Text]) -> Sheet? {
  separators: [csv.Separator; 4] = [',', ';', '\t', '|']
  for separator in separators {
    sheet = read_header(text, separator) catch _ { continue }
    if columns.all(column => sheet.names.has(column)) { return sheet }
  }

  none
}

// A file that lacks a column will be refused, but with the wrong separator the message would name a
// column that's there. Finding the first column is better evidence than csv's guess, which a blank
// row can mislead.
fn sheet_to_refuse(text: Str, columns: [Text]) -> Sheet {
  sheet_with(text, columns.first_items(1)) else read_header(text, csv.guess_separator(text))
}

// Two stray quotes in one column make a cell of all that lies between them, which is a line break
// and at least a row's separators. A long memo can look the same, so it's refused too.
inline fn Sheet.refuse_joined_rows(self, cell: Str, line: Int) {
  width = @names.size
  if cell.size < width or not has_line_break(cell) { return }
  if cell.bytes.count(byte => byte == @separator) >= width - 1 {
    fail bad_line(
      line,
      "a stray quote may have joined rows: a cell has a line break and a whole row's separators",
    )
  }
}

// The header has to have each of `columns` once.
fn Sheet.check_header(self, columns: [Text]) {
  for cell in @multiline_cells { @refuse_joined_rows(cell.text, cell.line) }
  for column in columns {
    count = @names.count(name => name == column)
    if count == 0 {
      fail bad_line(@header_line, "there's no column named {column}")
    }

    if count > 1 {
      fail bad_line(@header_line, "more than one column is named {column}")
    }
  }
}

// Goes to the next row that isn't blank, and returns false if there's none.
inline fn Sheet.next_row(edit self) -> Bool {
  while @reader.next() {
    for cell in @reader.row { @refuse_joined_rows(cell, @reader.line) }
    if is_blank(@reader.row) { continue }
    if @reader.row.size != @names.size {
      fail csv.ParseError { line: @reader.line, kind: :wrong_cell_count }
    }

    return true
  }

  false
}

inline fn Sheet.row(self) -> Row {
  Row { line: @reader.line, names: @names, cells: @reader.row, separator: @separator }
}

// Passes each row that isn't blank to `handle`, if the file has these columns.
fn each_row(text: Str, columns: [Text], handle: fn(Row) fails BadSheet) {
  {
    var sheet = sheet_with(text, columns) else sheet_to_refuse(text, columns)
    sheet.check_header(columns)
    while sheet.next_row() { handle(sheet.row()) }
  } catch csv.ParseError(problem) {
    fail BadSheet { message: "{problem}" }
  }
}

fn has_columns(text: Str, columns: [Text]) -> Bool { sheet_with(text, columns) is not none }

pub fn read_chart(text: Str) -> List<Listing> {
  var chart = List<Listing>(), numbers = Set<Text>()
  each_row(text, ["number", "name"], row => {
    number = row.number("number")
    if numbers.has(number) { fail bad_line(row.line, "{number} is listed twice") }
    numbers.add(number)
    chart.push(Listing { number, name: row.text("name") })
  })

  chart
}

// `check` tests the tree that it derives, so its approval would say nothing of a declared one.
pub fn read_chart_to_check(text: Str) -> List<Listing> {
  if has_columns(text, csv.column_names<Account>()) {
    fail BadSheet {
      message: "this is a tree, and check would ignore what it declares, so use compare",
    }
  }

  read_chart(text)
}

pub fn read_entries(text: Str) -> List<Entry> {
  var entries = List<Entry>(), room = max_volume
  each_row(text, ["account", "debit", "credit"], row => entries.push(row.entry(edit room)))
  entries
}

pub fn read_dated_entries(text: Str) -> List<DatedEntry> {
  var entries = List<DatedEntry>(), room = max_volume
  each_row(text, ["date", "account", "debit", "credit"], row => {
    entries.push(DatedEntry { date: row.date("date"), entry: row.entry(edit room) })
  })

  entries
}

pub fn read_tree(text: Str) -> Tree {
  var accounts = List<Account>(), lines = List<Int>()
  each_row(text, csv.column_names<Account>(), row => {
    accounts.push(Account {
      number: row.number("number"),
      name: row.text("name"),
      kind: Kind.from_name(row.text("kind"))
        else fail row.bad_cell("kind", "must be section, line or offset"),
      parent: row.optional("parent"),
      side: Side.from_name(row.text("side"))
        else fail row.bad_cell("side", "must be debit or credit"),
      when_reversed: row.optional("when_reversed"),
    })

    lines.push(row.line)
  })

  Tree(accounts) catch e {
    fail bad_line(lines[e.row], "{accounts[e.row].number} {e.conflict.message}")
  }
}

pub fn write_tree(tree: Tree) -> Text {
  var sheet = csv.Writer.for_programs(',', line_ending: :lf)
  sheet.write_header<Account>()
  for account in tree.accounts {
    sheet.write_record(account) catch _ { panic("every field of an Account fits in a cell") }
  }

  sheet.take_text()
}
