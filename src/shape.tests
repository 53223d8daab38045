fn under(parent: Link, when_reversed: Link = :nowhere) -> Node {
  Node { side: :debit, parent, when_reversed }
}

fn placed(take nodes: List<Node>) -> List<Size> { Shape(nodes).order.sorted() }

test "a parent may be listed after its child" {
  expect Shape([under(:row(1)), under(:row(2)), under(:nowhere)]).order == [2, 1, 0]
}

test "a broken link takes the rows under it out too" {
  expect placed([under(:nowhere), under(:broken), under(:row(1))]) == [0]
  expect placed([under(:nowhere), under(:row(0), :broken), under(:row(1))]) == [0]
}

test "rows in a loop have no place, even if only a reversed balance would close it" {
  expect placed([under(:row(0))]) == []
  expect placed([under(:row(1)), under(:row(0)), under(:nowhere)]) == [2]
  expect placed([under(:nowhere), under(:row(0), :row(2)), under(:row(1))]) == [0]
}

// A path that takes more steps than there are rows has gone round a loop.
fn always_ends(nodes: [Node], link: Link, steps: Int) -> Bool {
  :row(row) = link else return link is :nowhere
  steps > 0
    and always_ends(nodes, nodes[row].parent, steps - 1)
    and always_ends(nodes, nodes[row].when_reversed, steps - 1)
}

test "in every tree of three rows, those have a place whose every path ends at the top" {
  links: List<Link> = [:nowhere, :broken, :row(0), :row(1), :row(2)]
  choices = links.flat_map(parent => links.map(other => under(parent, other)))
  for first in choices {
    for second in choices {
      for third in choices {
        nodes: List<Node> = [first, second, third]
        shape = Shape(nodes)
        for row in 0..3 {
          expect shape.has_place(row) == always_ends(nodes, :row(row), 3)
        }
      }
    }
  }
}
