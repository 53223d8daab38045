// Reads a printed table back as a person would, by which title each cell lines up with.

// `figures` has each figure under its title, without its commas. A blank cell isn't in it.
pub data TableRow {
  number: Text = "",
  indent: Int = 0,
  name: Text = "",
  figures: Map<Text, Text> = Map(),
  note: Text = "",
}

// A zero balance stops two short of its title, where the others have a D or a C. It's read as this.
pub const zero_balance = "0.00 _"

// `start` and `end` count characters.
data Cell { text: Text, start: Int, end: Int }

fn cells_of(line: Str) -> List<Cell> {
  var cells = List<Cell>(), start = 0
  for part in line.split_text("  ") {
    text = part.trim()
    end = start + part.char_count()
    if not text.is_empty() {
      cells.push(Cell { text, start: end - text.char_count(), end })
    }

    start = end + 2
  }

  cells
}

// The first two columns are aligned left, and the rest are figures, which are aligned right.
fn row_of(line: Str, titles: [Cell]) -> TableRow {
  var row = TableRow {}
  for cell in cells_of(line) {
    if cell.start == 0 {
      row.number = cell.text
    } else if titles[2..].first_where(title => title.end == cell.end) is some(title) {
      row.figures[title.text] = cell.text.replace(",", "")
    } else if titles[2..].first_where(title => title.end == cell.end + 2) is some(title) {
      row.figures[title.text] = "{cell.text} _"
    } else if cell.start > titles[titles.size - 1].end {
      if row.note != "" { panic("a row has two notes: {line}") }
      row.note = cell.text
    } else {
      if row.name != "" or not row.figures.is_empty() { panic("a cell is out of line: {line}") }
      row.indent = cell.start - titles[1].start
      row.name = cell.text
    }
  }

  row
}

// Returns the rows of the table that a text begins with.
pub fn read(text: Str) -> List<TableRow> {
  lines = text.lines()
  titles = cells_of(lines[0])
  end = lines.find_where(line => line.is_empty()) else lines.size
  lines[1..end].map(line => row_of(line, titles))
}

expect read(
  "No  Name      Old    New\n1     a b   1,000         x\n    año               -2\n\nrest\n"
)
  == [
    TableRow {
      number: "1",
      indent: 2,
      name: "a b",
      figures: Map.of_pairs([("Old", "1000")]),
      note: "x",
    },
    TableRow { name: "año", figures: Map.of_pairs([("New", "-2")]) },
  ]
