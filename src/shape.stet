// Decides which rows of a tree have a place in the report. A row is known here only by its
// position, so nothing in this module can depend on an account's number.
import ./books { Side }

// Where a row says to go. A parent of :nowhere makes a section, at the top of the report.
pub type Link = nowhere | row(Size) | broken

pub data Node { side: Side, parent: Link, when_reversed: Link = :nowhere }

// `order` lists the rows that have a place, and a row's rank is its position in that list.
pub type Shape {
  pub readonly nodes: List<Node>,
  pub readonly order: List<Size>,
  pub readonly ranks: List<Size?>,
}
  claim @ranks.size == @nodes.size
  claim every rank, row in @order { row < @nodes.size and @ranks[row] == rank }

  // A row comes after both of the rows that it may be shown under, so no balance can make a loop.
  claim every row in 0..@nodes.size {
    if @ranks[row] is some(rank) {
      rank < @order.size and @order[rank] == row and is_anchored(@nodes[row], @ranks, rank)
    }
  }

pub fn Link.target(self) -> Size? {
  if self is :row(target) { target } else { none }
}

// Whether a link leads to no row, or to one of the first `count` that were placed.
pub fn Link.is_within(self, ranks: [Size?], count: Int) -> Bool {
  match self {
    :nowhere => true
    :row(target) => target < ranks.size and ranks[target] is some(rank) and rank < count
    :broken => false
  }
}

fn is_anchored(node: Node, ranks: [Size?], count: Int) -> Bool {
  node.parent.is_within(ranks, count) and node.when_reversed.is_within(ranks, count)
}

pub fn Shape.has_place(self, row: Size) -> Bool { row < @ranks.size and @ranks[row] is not none }

// Proofs about a tree go by this, since it falls along every link. Rows with no place come last.
pub spec fn Shape.rank(self, row: Int) -> Int {
  claim 0 <= result <= @order.size

  if 0 <= row < @ranks.size and @ranks[row] is some(rank) { rank } else { @order.size }
}

// Whether a climb from `row` comes to `top`, if `above` has the next step from each row. The ranks
// are only there to show that it ends.
pub spec fn Shape.leads_to(self, above: [Size?], row: Int, top: Int) -> Bool {
  decreases @rank(row)

  claim if result { row == top or @rank(top) < @rank(row) }

  row == top
    or (0 <= row < above.size
      and above[row] is some(next)
      and @rank(next) < @rank(row)
      and @leads_to(above, next, top))
}

pub fn Shape.new(take nodes: List<Node>) -> Shape {
  claim result.nodes == old nodes

  // **A row has a place exactly when both of its links lead to the top or to rows that have one.**
  claim every row, node in result.nodes {
    result.has_place(row) == is_anchored(node, result.ranks, result.order.size)
  }

  followers = followers_of(nodes)
  ranks = List<Size?>.filled(nodes.size, none)
  var shape = Shape { nodes, order: [], ranks }
  for row in 0..shape.nodes.size {
    invariant shape.nodes == old nodes
    invariant every done in 0..row { shape.is_decided(done, 0) }

    shape.place_if_anchored(row)
  }

  var next = 0
  while next < shape.order.size {
    invariant shape.nodes == old nodes and 0 <= next <= shape.order.size
    invariant every row in 0..shape.nodes.size { shape.is_decided(row, next) }

    target = shape.order[next]
    for at, follower in followers[target] {
      invariant shape.nodes == old nodes and next < shape.order.size and shape.order[next] == target
      invariant every row in 0..shape.nodes.size { shape.is_decided(row, next) }
      invariant every done in 0..at { shape.is_decided(followers[target][done], next + 1) }

      shape.place_if_anchored(follower)
    }

    next += 1
  }

  shape
}

// Whether a row has its place, if the first `count` that were placed are all that it needs.
spec fn Shape.is_decided(self, row: Size, count: Int) -> Bool {
  row < @nodes.size and (@has_place(row) or not is_anchored(@nodes[row], @ranks, count))
}

fn Shape.place_if_anchored(edit self, row: Size) {
  require row < @nodes.size

  if @ranks[row] is none and is_anchored(@nodes[row], @ranks, @order.size) {
    @ranks[row] = @order.size
    @order.push(row)
  }
}

// For each row, the rows that link to it.
fn followers_of(nodes: [Node]) -> List<List<Size>> {
  claim result.size == nodes.size
  claim every row, node in nodes {
    every target in 0..nodes.size {
      if node.parent == :row(target) or node.when_reversed == :row(target) {
        result[target].has(row)
      }
    }
  }

  var followers = List.filled(nodes.size, List<Size>())
  for row, node in nodes {
    if node.parent is :row(target) and target < nodes.size { followers[target].push(row) }
    if node.when_reversed is :row(target) and target < nodes.size { followers[target].push(row) }
  }

  followers
}
