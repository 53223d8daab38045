// Reads a printed table back as a person would, by which title each cell lines up with.

// `start` and `end` count characters.
data Cell { text: Text, start: Int, end: Int }

fn cells_of(line: Str) -> List<Cell> {
  var cells = List<Cell>(), start = 0
  for part in line.split_text("  ") {
    text = part.trim()
    end = start + part.char_count()
    if not text.is_empty() {
      cells.push(Cell { text, start: end - text.char_count(), end })
    }

    start = end + 2
  }

  cells
}

// The first two columns are aligned left, and the rest are figures, which are aligned right.
fn label(cell: Cell, titles: [Cell]) -> Text {
  if cell.start == 0 { return "Number={cell.text}" }
  if titles[2..].first_where(title => title.end == cell.end) is some(title) {
    return "{title.text}={cell.text.replace(",", "")}"
  }

  // A zero balance stops two short of its title, where the others have a D or a C.
  if titles[2..].first_where(title => title.end == cell.end + 2) is some(title) {
    return "{title.text}={cell.text} _"
  }

  if cell.start > titles[titles.size - 1].end { return "Note={cell.text}" }
  "Indent={cell.start - titles[1].start} Name={cell.text}"
}

// Returns the rows of the table that a text begins with, each as in
// "Number=1 Indent=0 Name=Ativo Balance=1234.50".
pub fn read(text: Str) -> List<Text> {
  lines = text.lines()
  titles = cells_of(lines[0])
  end = lines.find_where(line => line.is_empty()) else lines.size
  lines[1..end].map(line => cells_of(line).map(cell => label(cell, titles)).join(" "))
}

expect read(
  "No  Name      Old    New\n1     a b   1,000         x\n    año               -2\n\nrest\n"
) == ["Number=1 Indent=2 Name=a b Old=1000 Note=x", "Indent=0 Name=año New=-2"]
