// Puts a report's lines in the order that they're printed in.
import ./books { Money, Side }
import ./report { Report }
import ./tree { Tree }

// A balance is shown on its section's side, so that the lines under a heading add up to it as
// they're printed. That makes an offset negative.
pub data Item { row: Size, depth: Size, side: Side, balance: Money }

// Returns the lines that have a place, each before those under it, and otherwise in the tree's
// order.
pub fn items(tree: Tree, report: Report) -> List<Item> {
  var children = List.filled(report.lines.size, List<Size>())
  var waiting = List<(Size, Size, Side)>()  // This is a stack, so it's filled backward.
  for row, line in reverse report.lines {
    if line.under is some(parent) {
      children[parent].push(row)
    } else if tree.shape.has_place(row) {
      waiting.push((row, 0, tree.accounts[row].side))
    }
  }

  var found = List<Item>()
  while waiting.pop() is some((row, depth, side)) {
    found.push(Item { row, depth, side, balance: report.lines[row].total.balance(side) })
    for child in children[row] { waiting.push((child, depth + 1, side)) }
  }

  found
}
