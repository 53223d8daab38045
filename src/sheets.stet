// Reads and writes the CSV files that the books are kept in.
import csv
import ./books { Entry, Listing, Money, Number, Turnover, max_volume }
import ./tree { Account, Tree }

// A file that can't be used. The message says where and why.
pub data BadSheet { message: Text }

data ChartRow { number: Number, name: Text }
ChartRow is csv.Csv

data EntryRow { account: Number, debit: Money?, credit: Money? }
EntryRow is csv.Csv

fn bad_line(line: Int, problem: Str) -> BadSheet { BadSheet { message: "line {line}: {problem}" } }

// This goes by the header, since a memo in a later row can be full of any separator. If none gives
// the header its columns, the guess only chooses how the file is refused.
fn separator_of<T: csv.Csv>(text: Str) -> csv.Separator {
  candidates: [csv.Separator; 4] = [',', ';', '\t', '|']
  for separator in candidates {
    reader = csv.named_reader(text, separator) catch _ { continue }
    if csv.column_names<T>().all(column => reader.names.any(name => name.trim() == column)) {
      return separator
    }
  }

  csv.guess_separator(text)
}

// Passes each record to `handle`, with the reader that's at its row.
fn each_record<T: csv.Csv + Owned>(text: Str, handle: fn(T, csv.Reader) fails BadSheet) {
  // Brazilian spreadsheets write 1,50 between semicolons, and Mexican ones 1.50 between commas.
  separator = separator_of<T>(text)
  options = csv.RecordOptions {
    trim_cells: true,
    decimal_mark: if separator == ';' { :comma } else { :point },
  }

  {
    var reader = csv.named_reader(text, separator)
    reader.rename_columns(name => name.trim())
    for column in csv.column_names<T>() {
      if not reader.names.has(column) { fail bad_line(1, "there's no column named {column}") }
    }

    while reader.next() {
      if reader.row.all(cell => cell.is_blank()) { continue }
      handle(reader.decode<T>(options), reader)
    }
  } catch e {
    fail match e {
      BadSheet(problem) => problem
      csv.ParseError(problem) => BadSheet { message: "{problem}" }
      csv.RecordError(problem) => BadSheet { message: "{problem}" }
    }
  }
}

pub fn read_chart(text: Str) -> List<Listing> {
  var chart = List<Listing>(), numbers = Set<Text>()
  each_record<ChartRow>(text, (row, reader) => {
    if numbers.has(row.number) { fail bad_line(reader.line, "{row.number} is listed twice") }
    numbers.add(row.number)
    chart.push(Listing { number: row.number, name: row.name })
  })

  chart
}

// 1.500 is 1.50 in Mexico and 1500 in Brazil, and a file's separator doesn't settle which.
fn could_mark_thousands(amount: Str) -> Bool {
  amount.size > 4 and amount[amount.size - 4] is '.' | ','
}

pub fn read_entries(text: Str) -> List<Entry> {
  var entries = List<Entry>(), room = max_volume
  each_record<EntryRow>(text, (row, reader) => {
    line = reader.line
    for column in ["debit", "credit"] {
      if reader.get(column) is some(cell) and could_mark_thousands(cell.trim()) {
        fail BadSheet {
          message: "{column}: can't have a thousands mark or three decimal places, on line {line}",
        }
      }
    }

    amount = Turnover { debits: row.debit else 0, credits: row.credit else 0 }
    for part in [amount.debits, amount.credits] {
      if not -room <= part <= room {
        fail bad_line(line, "the amounts add up to more than {max_volume.text().with_commas()}")
      }

      room -= part.abs()
    }

    entries.push(Entry { account: row.account, amount })
  })

  entries
}

pub fn read_tree(text: Str) -> Tree {
  var accounts = List<Account>(), lines = List<Int>()
  each_record<Account>(text, (account, reader) => {
    accounts.push(account)
    lines.push(reader.line)
  })

  Tree(accounts) catch e {
    fail bad_line(lines[e.row], "{accounts[e.row].number} {e.conflict.message}")
  }
}

pub fn write_tree(tree: Tree) -> Text {
  var sheet = csv.Writer.for_programs(',', line_ending: :lf)
  sheet.write_header<Account>()
  for account in tree.accounts {
    sheet.write_record(account) catch _ { panic("every field of an Account fits in a cell") }
  }

  sheet.take_text()
}
