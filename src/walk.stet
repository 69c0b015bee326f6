// Walks a list of branches outward from one node. This checks that they form a tree, and finds
// which way each one points when the tree hangs from that node.

// Joins the nodes numbered `from` and `to`. Which end is which makes no difference to the tree.
pub data Branch<Label: Owned> { from: Int, to: Int, length: F64, label: Label }

pub fn Branch.other_end(self, node: Int) -> Int {
  if node == @from { @to } else { @from }
}

pub type ShapeError = not_connected(Int) | closes_loop(Int)

// Each list but `order` has an item for each node.
pub data Walk {
  // Every node, in preorder.
  order: List<Int>,
  // The branches that meet at the node, in the order they were given.
  touching: List<List<Int>>,
  // The branch that leads toward the top, which alone has none.
  above: List<Int?>,
  // How many branches lie between the node and the top.
  levels: List<Int>,
}

// The stack is a list, since a tree may be as deep as it is large.
pub fn walk_from<Label: Owned>(top: Int, node_count: Size, branches: [Branch<Label>]) -> Walk {
  require 0 <= top < node_count

  touching = branches_by_node(node_count, branches)
  var above = List<Int?>.filled(node_count, none), levels = List.filled(node_count, 0)
  var order = List<Int>(), waiting: List<Int> = [top]
  while waiting.pop() is some(node) {
    order.push(node)
    for _, number in reverse touching[node] {
      next = branches[number].other_end(node)
      if next == top or above[next] is not none { continue }
      above[next] = number
      levels[next] = levels[node] + 1
      waiting.push(next)
    }
  }

  for node in 0..node_count {
    if node != top and above[node] is none { fail ShapeError.not_connected(node) }
  }

  for number, branch in branches {
    if above[branch.from] != number and above[branch.to] != number {
      fail ShapeError.closes_loop(number)
    }
  }

  Walk { order, touching, above, levels }
}

fn branches_by_node<Label: Owned>(node_count: Size, branches: [Branch<Label>]) -> List<List<Int>> {
  var touching = List.filled(node_count, List<Int>())
  for number, branch in branches {
    touching[branch.from].push(number)
    touching[branch.to].push(number)
  }

  touching
}
