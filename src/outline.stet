// Puts a report's lines in the order that they're printed in.
import ./books { Money, Side }
import ./report { Report }
import ./rollup { Line }
import ./tree { Tree }

// A balance is shown on its section's side, so that the lines under a heading add up to it as
// they're printed. That makes an offset negative.
pub data Item { row: Size, depth: Size, side: Side, balance: Money }

// A line whose heading, if it has one, has been printed, and which is still to come.
data Pending { row: Size, depth: Size, side: Side }

// The Balance that a row has to show.
pub spec fn balance_of(tree: Tree, report: Report, row: Size) -> Money {
  line = report.lines.get(row) else return 0
  if rollup.side_shown(tree.shape, report.lines, row) == :debit {
    line.total.debits - line.total.credits
  } else {
    line.total.credits - line.total.debits
  }
}

// The row that a reader takes for the heading of a line at this depth, if it's printed next: the
// nearest one above that's indented less.
spec fn heading(printed: [Item], depth: Int) -> Size? {
  last = printed.last() else return none
  if last.depth < depth { last.row } else { heading(printed[..printed.size - 1], depth) }
}

// Returns the lines that have a place, each before those under it, and otherwise in the tree's
// order.
pub fn items(tree: Tree, report: Report) -> List<Item> {
  proved require rollup.fits(tree.shape, report.lines)

  // **Every line that has a place is shown once,** and no other is.
  claim every item in result { tree.shape.has_place(item.row) }
  claim every row in 0..tree.accounts.size {
    result.count(item => item.row == row) == Int(tree.shape.has_place(row))
  }

  // **A line's Balance is its subtotal, on the side of its section.**
  claim every item in result {
    item.side == rollup.side_shown(tree.shape, report.lines, item.row)
      and item.balance == balance_of(tree, report, item.row)
  }

  // **A line is indented under the line that it counts toward,** and a section isn't indented.
  claim every at, item in result {
    heading(result[..at], item.depth) == report.lines[item.row].under
      and (item.depth == 0) == (report.lines[item.row].under is none)
  }

  var children = List.filled(report.lines.size, List<Size>())
  var waiting = List<Pending>()  // This is a stack, so it's filled backward.
  for row, line in reverse report.lines {
    invariant children.size == report.lines.size
    invariant every parent in 0..children.size {
      every child in 0..children.size {
        children[parent].count_of(child)
          == Int(child >= row and report.lines[child].under == parent)
      }
    }

    invariant every parent in 0..children.size {
      every child in children[parent] {
        child < children.size and report.lines[child].under == parent
      }
    }

    invariant every at in 0..children.size {
      waiting.count(each => each.row == at)
        == Int(at >= row and tree.shape.has_place(at) and report.lines[at].under is none)
    }

    invariant every each in waiting {
      tree.shape.has_place(each.row)
        and report.lines[each.row].under is none
        and each.depth == 0
        and each.side == tree.accounts[each.row].side
    }

    if line.under is some(parent) {
      children[parent].push(row)
    } else if tree.shape.has_place(row) {
      waiting.push(Pending { row, depth: 0, side: tree.accounts[row].side })
    }
  }

  var found = List<Item>()
  while waiting.pop() is some(Pending { row, depth, side }) {
    invariant every each in waiting {
      is_ready(tree, report, found, each.row, each.depth, each.side)
    }

    invariant every at in 0..waiting.size {
      every below in 0..at { waiting[below].depth <= waiting[at].depth }
    }

    invariant every at, item in found {
      is_ready(tree, report, found[..at], item.row, item.depth, item.side)
        and item.balance == balance_of(tree, report, item.row)
    }

    invariant every at in 0..report.lines.size {
      found.count(item => item.row == at) + waiting.count(each => each.row == at)
        == times_due(tree, report, found, at)
    }

    spec rest = waiting
    found.push(Item { row, depth, side, balance: report.lines[row].total.balance(side) })
    for done, child in children[row] {
      invariant every each in waiting {
        is_ready(tree, report, found, each.row, each.depth, each.side) and each.depth <= depth + 1
      }

      invariant every at in 0..waiting.size {
        every below in 0..at { waiting[below].depth <= waiting[at].depth }
      }

      invariant every at in 0..report.lines.size {
        waiting.count(each => each.row == at)
          == rest.count(each => each.row == at) + children[row][..done].count_of(at)
      }

      waiting.push(Pending { row: child, depth: depth + 1, side })
    }
  }

  prove every row in 0..tree.accounts.size {
    found.count(item => item.row == row) == Int(tree.shape.has_place(row))
  } by {
    shown_once(tree, report, found, row)
  }

  found
}

// Whether a line that's printed counts directly toward this row.
pub spec fn heads_any(report: Report, row: Size, printed: [Item]) -> Bool {
  printed.any(item => report.lines.get(item.row)?.under == row)
}

// Whether a reader finds each line under the one that it counts toward.
pub spec fn is_under_headings(report: Report, printed: [Item]) -> Bool {
  every at, item in printed {
    heading(printed[..at], item.depth) == report.lines.get(item.row)?.under
  }
}

// Returns `items` without the rows that are empty. An empty heading stays if a line under it does,
// or that line would read as part of the heading before.
pub fn without_empty(tree: Tree, report: Report, is_empty: [Bool]) -> List<Item> {
  proved require rollup.fits(tree.shape, report.lines) and is_empty.size == report.lines.size

  claim result == items(tree, report)
    .filter(item => not is_empty[item.row] or heads_any(report, item.row, result))
  claim is_under_headings(report, result)

  stays = with_headings(report.lines, is_empty)
  all = items(tree, report)
  proof headings_are_kept(report, all, stays)
  kept = all.filter(item => stays[item.row])
  prove every row in 0..stays.size {
    if stays[row] and report.lines[row].under is not none { kept.any(item => item.row == row) }
  }

  prove every row in 0..stays.size {
    heads_any(report, row, kept) == is_needed(report.lines, stays, row)
  }

  kept
}

// Whether a row that stays is directly under this one.
spec fn is_needed(lines: [Line], stays: [Bool], row: Size) -> Bool {
  any child in 0..lines.size { stays.get(child) == true and lines[child].under == row }
}

// Marks each row that isn't empty, and every heading above it.
fn with_headings(lines: [Line], is_empty: [Bool]) -> List<Bool> {
  proved require is_empty.size == lines.size
  proved require every line in lines {
    if line.under is some(above) { above < lines.size }
  }

  claim result.size == lines.size
  claim every row in 0..lines.size {
    result[row] == (not is_empty[row] or is_needed(lines, result, row))
  }

  var stays = List.filled(lines.size, false)
  for row in 0..lines.size {
    invariant every each in 0..lines.size {
      if stays[each] {
        not is_empty[each] or is_needed(lines, stays, each)
      } else {
        (each >= row or is_empty[each]) and not is_needed(lines, stays, each)
      }
    }

    if is_empty[row] { continue }
    var next: Size? = row
    while next is some(at) and not stays[at] {
      invariant every each in 0..lines.size {
        if stays[each] or next == each {
          not is_empty[each] or is_needed(lines, stays, each)
        } else {
          (each > row or is_empty[each]) and not is_needed(lines, stays, each)
        }
      }

      stays[at] = true
      next = lines[at].under
    }
  }

  stays
}

// Whether a row could be printed next, at this depth and on this side.
spec fn is_ready(
  tree: Tree,
  report: Report,
  printed: [Item],
  row: Size,
  depth: Size,
  side: Side,
) -> Bool {
  row < report.lines.size
    and tree.shape.has_place(row)
    and side == rollup.side_shown(tree.shape, report.lines, row)
    and heading(printed, depth) == report.lines[row].under
    and (depth == 0) == (report.lines[row].under is none)
}

// A row is due once for each time that its heading was printed, and a section is due once.
spec fn times_due(tree: Tree, report: Report, printed: [Item], row: Size) -> Int {
  if report.lines.get(row)?.under is some(above) {
    printed.count(item => item.row == above)
  } else {
    Int(tree.shape.has_place(row))
  }
}

proof fn shown_once(tree: Tree, report: Report, printed: [Item], row: Size) {
  require rollup.fits(tree.shape, report.lines) and row < report.lines.size
  require every at in 0..report.lines.size {
    printed.count(item => item.row == at) == times_due(tree, report, printed, at)
  }

  decreases tree.shape.rank(row)

  claim printed.count(item => item.row == row) == Int(tree.shape.has_place(row))

  if report.lines[row].under is some(above) { shown_once(tree, report, printed, above) }
}

// Leaving out other rows doesn't change which one a reader takes for a line's heading.
proof fn heading_is_kept(printed: [Item], depth: Int, stays: [Bool]) {
  require if heading(printed, depth) is some(above) { stays.get(above) == true }

  claim heading(printed.filter(item => stays.get(item.row) == true), depth)
    == heading(printed, depth)

  if printed.last() is some(last) and last.depth >= depth {
    heading_is_kept(printed[..printed.size - 1], depth, stays)
  }
}

proof fn headings_are_kept(report: Report, printed: [Item], stays: [Bool]) {
  require is_under_headings(report, printed)
  require every row, line in report.lines {
    if stays.get(row) == true and line.under is some(above) { stays.get(above) == true }
  }

  claim is_under_headings(report, printed.filter(item => stays.get(item.row) == true))

  if printed.last() is some(last) {
    before = printed[..printed.size - 1]
    headings_are_kept(report, before, stays)
    if stays.get(last.row) == true { heading_is_kept(before, last.depth, stays) }
  }
}
