import random
import ./helpers { credit, debit }
import ./prefixes
import ./samples { Id, Numbering, Rows }

fn refusal_of_entries(rows: Str) -> Text {
  _ = read_entries("account,debit,credit\n{rows}") catch e { return e.message }
  "accepted"
}

test "entries are found by their columns' names, and blank rows are skipped" {
  expect read_entries("memo,credit,debit,account\nrent,,12.5, 601 \n,,,\n\nrefund,-3,,102\n")
    == [debit("601", 12.50), credit("102", -3)]
}

test "a file with semicolons has decimal commas" {
  expect read_entries("\u{feff}account;debit;credit\r\n1.10;1234,50;\r\n")
    == [debit("1.10", 1234.50)]
}

test "an amount is never rounded or guessed" {
  expect read_entries("account;debit;credit\n1;1.500;\n") fails BadSheet { .. }
  expect refusal_of_entries(
    "1,{each("0.001", "\"1,500\"", "$5", "(5)", "1e30", "1.23E+11", "5-", "-")},"
  ).contains("line 2")
}

test "an amount that could have a thousands mark is refused" {
  text = each(
    "account\tdebit\tcredit\n1\t250.000\t\n",
    "account,debit,credit\n1,1.500,\n",
    "account;debit;credit\n1;1,500;\n",
    "account|debit|credit\n1||-1.000\n",
  )
  expect read_entries(text) fails BadSheet { message } and message.ends_with("line 2")
}

test "a mark with no digit before it isn't a thousands mark" {
  text = each("account,debit,credit\n1,.500,\n", "account;debit;credit\n1;,500;\n")
  expect read_entries(text) == [debit("1", 0.50)]
}

test "a row with a cell too many is refused, since a comma may have split its amount" {
  expect refusal_of_entries("1,1,500.00,")
    == "a row has a different number of cells than the header, on line 2"
}

test "an amount needs an account" { expect refusal_of_entries(",5,").contains("can't be blank") }

test "a missing column is refused, even with no rows" {
  expect read_entries("account,debit\n") fails BadSheet {
    message: "line 1: there's no column named credit",
  }

  expect read_chart("") fails BadSheet { message: "line 1: there's no column named number" }
}

test "amounts that are too large to add up are refused, whatever their signs" {
  expect refusal_of_entries("1,9999999999999999.99,\n1,,-0.01") == "accepted"
  expect refusal_of_entries("1,9999999999999999.99,\n1,,-0.02")
    == "line 3: the amounts add up to more than 10,000,000,000,000,000.00"
  expect refusal_of_entries("1,-92233720368547758.08,").starts_with("line 2")
}

test "a chart can't list a number twice" {
  expect read_chart("number,name\n1,Ativo\n1,Passivo\n") fails BadSheet {
    message: "line 3: 1 is listed twice",
  }
}

test "spaces around a column's name are ignored, as they are around a cell" {
  expect read_entries("account, debit, credit\n601, , 4\n") == [credit("601", 4)]
}

test "a no-break space after a heading's number doesn't cost it its lines" {
  chart = read_chart("number,name\n1,Ativo\n1.1\u{a0},Circulante\n1.1.1,Caixa\n")
  expect prefixes.derive(chart).accounts[2].parent == "1.1"
}

test "other separators in a memo or a column's name don't get a file refused" {
  expect read_entries("account,debit,credit,memo\n1,5,,\";\n;\n;|\"") == [debit("1", 5)]
  expect read_chart("number,name\n1,\"a\t\n\t\n\tz\"")
    == [Listing { number: "1", name: "a\t\n\t\n\tz" }]
  expect read_entries("account;debit;credit;a, b, c, d, e\n1;1,5;;x\n") == [debit("1", 1.50)]
}

test "columns that aren't needed may share a name" {
  expect read_entries("account;Descrição;debit;credit;Descrição\n1;Caixa;1,5;;Venda\n")
    == [debit("1", 1.50)]
  expect read_chart("number, name, , \n1, Ativo, , \n") == [Listing { number: "1", name: "Ativo" }]
}

test "a column that's needed can't be there twice" {
  text = "account,debit,credit,{each("debit", " debit")}\n1,5,,6\n"
  expect read_entries(text) fails BadSheet {
    message: "line 1: more than one column is named debit",
  }
}

test "tabs and bars separate cells too" {
  expect read_entries("account,debit,credit\n1,1.5,\n".replace(",", each("\t", "|")))
    == [debit("1", 1.50)]
}

test "dated entries keep the file's order, and each row may have its own form of date" {
  text = "account;debit;credit;date\n1;1,5;; 2/1/2027\u{a0}\n;;;\n2;;3;2026-12-31\n"
  expect read_dated_entries(text) == [
    DatedEntry { date: Date { year: 2027, month: 1, day: 2 }, entry: debit("1", 1.50) },
    DatedEntry { date: Date { year: 2026, month: 12, day: 31 }, entry: credit("2", 3) },
  ]
}

test "a bad or blank date is refused, but only where dates are needed" {
  text = "date,account,debit,credit\n2027-01-10,1,5,\n{each("29/02/2027", "", "soon")},2,,5\n"
  expect read_dated_entries(text) fails BadSheet {
    message: "date: must be a real day, written as 2027-01-31 or 31/01/2027, on line 3",
  }

  expect read_entries(text) == [debit("1", 5), credit("2", 5)]
}

test "dated entries need one date column" {
  expect read_dated_entries("account;debit;credit;a, b, c, d, e\n") fails BadSheet {
    message: "line 1: there's no column named date",
  }

  text = "date,account,debit,credit,date\n"
  expect read_entries(text) == []
  expect read_dated_entries(text) fails BadSheet {
    message: "line 1: more than one column is named date",
  }
}

// Round amounts are the ones that could be read in two ways, so this often makes them.
data Figure { is_negative: Bool, digits: u16, zeros: Zeros }
type Zeros = Int where 0 <= it <= 8

test "an amount is read as it was meant or is refused, in any country's style" (figure: Figure) {
  separator = each(",", ";", "\t", "|")
  (decimal_mark, thousands_mark) = each((".", ","), (",", "."), (",", " "), (".", ""), (",", ""))
  cents = Int(figure.digits) * Int(10).pow(figure.zeros)
  cell = (if figure.is_negative { "-" } else { "" })
    + (cents / 100).with_commas().replace(",", thousands_mark)
    + if cents % 100 == 0 and each(true, false) {
      ""
    } else {
      "{decimal_mark}{(cents % 100).zero_pad(2)}{each("", "00")}"
    }

  meant = Money.units(if figure.is_negative { -cents } else { cents })
  (row, entry) = each(("1|\"{cell}\"|", debit("1", meant)), ("1||\"{cell}\"", credit("1", meant)))
  entries = read_entries("account|debit|credit\n{row}".replace("|", separator)) catch _ {
    // The file's own style has to be accepted.
    expect thousands_mark != "" or (decimal_mark == ",") != (separator == ";")
    return
  }

  expect entries == [entry]
}

table Padding     | text: Str {
  nothing         | ""
  space           | " "
  no_break_space  | "\u{a0}"
  wide_and_narrow | "\u{3000} \u{202f}"
}

// The ways that spreadsheets write the same table. The seed chooses the order of the columns.
data Dialect {
  has_semicolons: Bool,
  has_crlf: Bool,
  has_mark: Bool,
  ends_last_line: Bool,
  quotes_all: Bool,
  padding: Padding,
  seed: u8,
}

fn Dialect.separator(self) -> Str {
  if @has_semicolons { ";" } else { "," }
}

// This doesn't use the csv package, so that the reader isn't tested against itself. An empty row
// becomes an empty line.
fn Dialect.write(self, rows: [List<Text>]) -> Text {
  var columns = List.filled_by(rows[0].size, column => column), rng = random.new(@seed)
  rng.shuffle(edit columns)
  separator = @separator()
  ending = if @has_crlf { "\r\n" } else { "\n" }
  lines = rows.map(
    row => columns.filter_map(column => row.get(column).map(cell => @cell(cell))).join(separator)
  )
  (if @has_mark { "\u{feff}" } else { "" })
    + lines.join(ending)
    + if @ends_last_line { ending } else { "" }
}

fn Dialect.cell(self, text: Str) -> Text {
  padded = "{@padding.text}{text}{@padding.text}"
  separator: u8 = if @has_semicolons { ';' } else { ',' }
  if @quotes_all or text.bytes.any(byte => byte == separator or byte is '"' | '\r' | '\n') {
    `"` + padded.replace(`"`, `""`) + `"`
  } else {
    padded
  }
}

// Whether a file with this many columns is refused for having this cell.
fn looks_like_rows(cell: Str, separator: Str, columns: Int) -> Bool {
  cell.contains("\n") and cell.count(separator) >= columns - 1
}

// The cell as it is if it's allowed, and otherwise on one line.
fn Dialect.allowed(self, cell: Str, columns: Int) -> Text {
  if looks_like_rows(cell, @separator(), columns) { cell.replace("\n", " ") } else { cell }
}

fn Dialect.amount(self, cents: i32?) -> Text {
  some(signed) = cents else return ""
  size = Int(signed).abs()
  fraction = if size % 100 == 0 {
    ""
  } else if @has_semicolons {
    ",{(size % 100).zero_pad(2)}"
  } else {
    ".{(size % 100).zero_pad(2)}"
  }

  "{if signed < 0 { "-" } else { "" }}{size / 100}{fraction}"
}

// A memo is made of these, since they could be taken for the end of a cell or a row.
table Piece | text: Str {
  word      | "año"
  comma     | ", "
  semicolon | ";"
  bar       | "|"
  tab       | "\t"
  quote     | "\""
  new_line  | "\n"
  row       | "\n1,2,3,4\n1;2;3;4\n"
}

fn memo(pieces: [Piece]) -> Text { pieces.map(piece => piece.text).join("") }

data Written { account: Id, debit: i32?, credit: i32?, memo: List<Piece> }
type FileRow = entry(Written) | twice(Written) | empty_line | empty_cells

fn entry_rows(rows: [FileRow], dialect: Dialect) -> List<List<Text>> {
  var cells: List<List<Text>> = [["account", "debit", "credit", "memo"]]
  for row in rows {
    if row is :empty_line { cells.push([]) }
    if row is :empty_cells { cells.push(["", "", "", ""]) }
    for each in written_in(row) {
      cells.push([
        Numbering.mexican.number(each.account),
        dialect.amount(each.debit),
        dialect.amount(each.credit),
        dialect.allowed(memo(each.memo), 4),
      ])
    }
  }

  cells
}

fn written_in(row: FileRow) -> List<Written> {
  match row {
    :entry(written) => [written]
    :twice(written) => [written, written]
    :empty_line | :empty_cells => []
  }
}

test "each row of the entries file becomes one entry" (rows: List<FileRow>, dialect: Dialect) {
  expected = rows.flat_map(row => written_in(row)).map(each => Entry {
    account: Numbering.mexican.number(each.account),
    amount: Turnover {
      debits: Money.units(each.debit else 0),
      credits: Money.units(each.credit else 0),
    },
  })

  expect read_entries(dialect.write(entry_rows(rows, dialect))) == expected
}

test "a row that can't be read is never skipped, wherever it is" (
  before: List<FileRow>,
  after: List<FileRow>,
  dialect: Dialect,
) {
  bad: List<Text> = each(
    ["", "5", "", ""],
    ["", "", "", "no account"],
    ["102", "five", "", ""],
    ["102", "", "1.234,567", ""],
    ["102", "5"],
  )
  above = entry_rows(before, dialect)
  line = Dialect { ..dialect, ends_last_line: true }.write(above).count("\n") + 1
  text = dialect.write(above + [bad] + entry_rows(after, dialect)[1..])
  expect read_entries(text) fails BadSheet { message } and message.ends_with("line {line}")
}

// A column that no command needs. Few pieces make a name, so that names often repeat.
data OtherColumn { name: Piece?, cell: List<Piece> }

fn with_others(rows: [List<Text>], others: [OtherColumn], dialect: Dialect) -> List<List<Text>> {
  columns = rows[0].size + others.size
  header: List<List<Text>> = [
    rows[0] + others.map(other => dialect.allowed(other.name?.text else "", columns)),
  ]
  header
    + rows[1..].map(row => row + others.map(other => dialect.allowed(memo(other.cell), columns)))
}

test "other columns change nothing, whatever their names and cells" (
  others: List<OtherColumn>,
  dialect: Dialect,
) {
  entries: List<List<Text>> = [["account", "debit", "credit"], ["1", "5", ""], ["2", "", "7"]]
  expect read_entries(dialect.write(with_others(entries, others, dialect)))
    == [debit("1", 5), credit("2", 7)]

  tree: List<List<Text>> = [
    ["number", "name", "kind", "parent", "side", "when_reversed"],
    ["1", "Ativo", "section", "", "debit", ""],
  ]
  text = dialect.write(with_others(tree, others, dialect))
  expect read_tree(text).accounts == helpers.tree_of(["1,Ativo,section,,debit,"]).accounts
  expect read_chart(text) == [Listing { number: "1", name: "Ativo" }]
}

test "each row of a tree's file becomes one account, and one row of its chart" (
  rows: Rows,
  name: List<Piece>,
  dialect: Dialect,
) {
  written = dialect.allowed("a{memo(name)}z", 6)
  accounts = samples.tree(rows, each(Numbering.all)).accounts
    .map(account => Account { ..account, name: written })
  var cells: List<List<Text>> = [["number", "name", "kind", "parent", "side", "when_reversed"]]
  for each in accounts {
    cells.push([
      each.number,
      each.name,
      each.kind.name,
      each.parent else "",
      each.side.name,
      each.when_reversed else "",
    ])
  }

  tree = read_tree(dialect.write(cells))
  expect tree.accounts == accounts
  expect read_chart(dialect.write(cells))
    == accounts.map(each => Listing { number: each.number, name: each.name })

  // A tree is written with commas, of which a name between semicolons may have any number.
  if looks_like_rows(written, ",", 6) and not accounts.is_empty() {
    expect read_tree(write_tree(tree)) fails BadSheet { message }
      and message.contains("stray quote")
  } else {
    expect read_tree(write_tree(tree)).accounts == accounts
  }
}

// Files of three rows. A quote in one of their blank cells is a ditto mark.
table Sample | header: Str                                  | rows: Str {
  entries    | "account,debit,credit,memo"                  | "1,5,,\n4,,5,\n1,7,,\"a\"\n"
  dated      | "memo,account,debit,credit,date"             | ",1,5,,1/1/2027\n,4,,5,2/1/2027\n,1,7,,3/1/2027"
  chart      | "number,name"                                | "1,\n\n2,\n3,\"a\"\n"
  tree       | "number,kind,parent,side,when_reversed,name" | "1,line,,debit,,\n2,line,,debit,,\n3,line,,debit,,"
}

fn Sample.rows_read(self, text: Str) -> Int {
  match self {
    :entries => read_entries(text).size
    :dated => read_dated_entries(text).size
    :chart => read_chart(text).size
    :tree => read_tree(text).accounts.size
  }
}

test "wherever two stray quotes stand, every row counts or the file is refused" {
  (sample, separator) = (each(Sample.all), each(",", ";", "\t", "|"))
  header = "{sample.header}\n".replace(",", separator)
  expect sample.rows_read(header + sample.rows.replace(",", separator)) == 3

  rows = sample.rows.replace(",", separator).replace("\n", each("\n", "\r\n", "\r"))
  for first in 0..=rows.size {
    for second in first..=rows.size {
      text = header + [rows[..first], rows[first..second], rows[second..]].join(`"`)
      count = sample.rows_read(text) catch _ { continue }
      expect count == 3
    }
  }
}

test "a cell is refused exactly when it has a line break and a row's separators" (
  before: List<FileRow>,
  pieces: List<Piece>,
  dialect: Dialect,
) {
  above = entry_rows(before, dialect)
  line = Dialect { ..dialect, ends_last_line: true }.write(above).count("\n") + 1
  row: List<Text> = ["102", "5", "", memo(pieces)]
  text = dialect.write(above + [row])
  if looks_like_rows(memo(pieces), dialect.separator(), 4) {
    expect read_entries(text) fails BadSheet { message }
      and message.starts_with("line {line}: a stray quote")
  } else {
    expect read_entries(text).last() == debit("102", 5)
  }
}

test "the limit on a cell holds in the header, in a ragged row, and for spaces that are dropped" {
  (text, line) = each(
    ("account,debit,credit,\"\n1,5,,\"\n4,,5,\n", 1),
    ("account,debit,credit\n1,\"5,\n4,,5\"\n", 2),
    ("account\tdebit\tcredit\n1\t5\t\"\n\t\t\"\n", 2),
    ("account\tdebit\tcredit\n\n\"\t\t\n\"\t\t\n", 3),
  )
  expect read_entries(text) fails BadSheet { message }
    and message.starts_with("line {line}: a stray quote")
}

test "the limit on a cell holds above the header, and comes before a missing column" {
  text = each("\"\t\t\n\"\naccount\tdebit\tcredit\n", "account,\"debit,\ncredit\"\n", "\"\n\"\n")
  expect read_entries(text) fails BadSheet { message }
    and message.starts_with("line 1: a stray quote")
}

// A row of blank cells, which needn't be as wide as the header. With none, it's an empty line.
data BlankRow { at: u8, cells: List<Padding>, is_quoted: Bool }

// Returns a file's lines with blank rows put among them, above the first too.
fn with_blank_rows(lines: [Text], blanks: [BlankRow], separator: Str) -> List<Text> {
  var found = lines.map(line => line.replace(",", separator))
  for blank in blanks {
    quote = if blank.is_quoted { `"` } else { "" }
    cells = blank.cells.map(cell => "{quote}{cell.text}{quote}")
    found.insert(Int(blank.at) % (found.size + 1), cells.join(separator))
  }

  found
}

// All that's read from a file, as text.
fn Sample.read(self, text: Str) -> Text {
  match self {
    :entries => "{read_entries(text)}"
    :dated => "{read_dated_entries(text)}"
    :chart => "{read_chart_to_check(text)}"
    :tree => write_tree(read_tree(text))
  }
}

test "blank rows change nothing that's read, wherever they stand" (blanks: List<BlankRow>) {
  (sample, separator) = (each(Sample.all), each(",", ";", "\t", "|"))
  plain = "{sample.header}\n{sample.rows}"
  lines = with_blank_rows(plain.lines().map(line => Text(line)), blanks, separator)
  expect sample.read(each("", "\u{feff}") + lines.join(each("\n", "\r\n"))) == sample.read(plain)
}

test "blank rows change only the line number in a refusal" (blanks: List<BlankRow>) {
  separator = each(",", ";", "\t", "|")
  (header, row, problem) = each(
    ("account,debit,credit", "1,x,", "debit: must be a number"),
    ("account,debit,credit", "1,x", "a different number of cells"),
    ("account,debit,credit", "\"1,x,\n\",,", "a stray quote"),
    ("account,debit,x", "1,5,", "there's no column named credit"),
    ("account,debit,credit,x,debit", "1,5,,,", "more than one column is named debit"),
  )
  lines = with_blank_rows([header, row], blanks, separator)
  line = 1 + (lines.find_where(text => text.contains("x")) else panic("it marks the bad row"))
  expect read_entries(lines.join("\n")) fails BadSheet { message }
    and message.contains(problem)
    and (message.starts_with("line {line}:") or message.ends_with("line {line}"))
}

test "blank rows don't hide a tree from check" (blanks: List<BlankRow>) {
  lines = with_blank_rows([Sample.tree.header], blanks, each(",", ";", "\t", "|"))
  expect read_chart_to_check(lines.join("\n")) fails BadSheet { message }
    and message.ends_with("use compare")
}

test "a blank row doesn't get the wrong column called missing" {
  expect read_entries("  \naccount|debit|memo\n1|5|\n") fails BadSheet {
    message: "line 2: there's no column named credit",
  }
}

test "a row of another file's separators isn't blank, above the header or below it" {
  text = each(";;\naccount,debit,credit\n1,5,5\n", "account,debit,credit\n;;\n1,5,5\n")
  expect read_entries(text) fails BadSheet { .. }
}

test "a file of blank rows has no header" {
  expect read_entries(each(",,\n,,\n", " \n\n")) fails BadSheet {
    message: "line 1: there's no column named account",
  }
}
