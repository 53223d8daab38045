// Adds up a tree, and moves the lines whose balances have reversed. Like shape.stet, it never sees
// an account's number.
import ./books { Money, Side, Turnover }
import ./shape { Node, Shape }

// A row's own entries, its total with the lines under it, and the row that it's shown under. That
// is none for a section, and for a row with no place.
pub data Line { own: Turnover, total: Turnover, under: Size? }

// Whether a row leaves its parent, which it can only do if the tree says where to.
pub fn changes_sides(node: Node, total: Turnover) -> Bool {
  node.when_reversed is not :nowhere and total.on(node.side) < total.on(node.side.opposite())
}

fn destination(node: Node, total: Turnover) -> Size? {
  link = if changes_sides(node, total) { node.when_reversed } else { node.parent }
  link.target()
}

// The total of the lines that are shown directly under a row, or with none, under no row.
pub spec fn total_under(lines: [Line], row: Size?, side: Side) -> Money {
  lines.sum(line => if line.under == row { line.total.on(side) } else { 0 })
}

// Whether each line's total is its own entries plus the lines that are shown directly under it.
pub spec fn adds_up(lines: [Line], side: Side) -> Bool {
  every row, line in lines {
    line.total.on(side) == line.own.on(side) + total_under(lines, row, side)
  }
}

// Whether these lines have this shape: only those with a place are joined, and they make no loop.
pub spec fn fits(shape: Shape, lines: [Line]) -> Bool {
  lines.size == shape.nodes.size and every row, line in lines {
    if line.under is some(above) {
      shape.has_place(row) and shape.has_place(above) and shape.rank(above) < shape.rank(row)
    }
  }
}

// All that add_up promises of its lines' totals and places, for other proofs to build on.
pub spec fn is_added_up(shape: Shape, lines: [Line]) -> Bool {
  fits(shape, lines) and (every side: Side { adds_up(lines, side) }) and every row, line in lines {
    line.under
      == if shape.has_place(row) { destination(shape.nodes[row], line.total) } else { none }
  }
}

// The row that another is shown under. The ranks are only there to show that a climb ends.
spec fn row_above(shape: Shape, lines: [Line], row: Size) -> Size? {
  if row < lines.size and lines[row].under is some(above) and shape.rank(above) < shape.rank(row) {
    above
  } else {
    none
  }
}

// The side of the section that a row ends up in.
pub spec fn side_shown(shape: Shape, lines: [Line], row: Size) -> Side? {
  decreases shape.rank(row)

  if row_above(shape, lines, row) is some(above) {
    side_shown(shape, lines, above)
  } else {
    shape.nodes.get(row)?.side
  }
}

// Returns a line for each row, given each row's own entries.
pub fn add_up(shape: Shape, own: [Turnover]) -> List<Line> {
  require own.size == shape.nodes.size

  claim result.size == own.size and every row, line in result { line.own == own[row] }
  claim fits(shape, result)

  // **Counted once.** The lines that are under no other hold all that was entered.
  claim every side: Side {
    total_under(result, none, side) == own.sum(each => each.on(side))
  }

  // **Subtotals add up.**
  claim every side: Side { adds_up(result, side) }

  // **A line goes where its final balance says.**
  claim every row, line in result {
    line.under
      == if shape.has_place(row) { destination(shape.nodes[row], line.total) } else { none }
  }

  var lines = own.map(amount => Line { own: amount, total: amount, under: none })

  // Whatever may end up under a row comes later in the order, so its total is final by its turn.
  for rank, row in reverse shape.order {
    invariant lines.size == own.size and every at, line in lines { line.own == own[at] }
    invariant every side: Side {
      total_under(lines, none, side) == own.sum(each => each.on(side))
    }

    invariant every side: Side { adds_up(lines, side) }
    invariant every at, line in lines {
      line.under
        == if shape.ranks[at] is some(turn) and turn >= rank {
          destination(shape.nodes[at], line.total)
        } else {
          none
        }
    }

    if destination(shape.nodes[row], lines[row].total) is some(target) {
      attach(edit lines, row, target)
    }
  }

  lines
}

// Adds up other entries with each row kept where it is in `placed`, whatever its new balance.
pub fn add_up_as(shape: Shape, placed: [Line], own: [Turnover]) -> List<Line> {
  proved require own.size == placed.size and fits(shape, placed)

  claim result.size == own.size
  claim every row, line in result { line.own == own[row] and line.under == placed[row].under }
  claim every side: Side { adds_up(result, side) }

  var lines = own.map(amount => Line { own: amount, total: amount, under: none })
  for rank, row in reverse shape.order {
    invariant every at, line in lines {
      line.under == if shape.rank(at) >= rank { placed[at].under } else { none }
    }

    if placed[row].under is some(target) { attach(edit lines, row, target) }
  }

  lines
}

fn attach(edit lines: List<Line>, row: Size, target: Size) {
  proved require row < lines.size and target < lines.size and row != target
  proved require lines[row].under is none and lines[target].under is none

  claim every side: Side {
    total_under(lines, none, side) == total_under(old lines, none, side)
  }

  claim every side: Side {
    if adds_up(old lines, side) { adds_up(lines, side) }
  }

  lines[row].under = target
  lines[target].total = lines[target].total.plus(lines[row].total)
}
