// Walks a list of branches outward from one node. This checks that they form a tree, and finds
// which way each one points when the tree hangs from that node.

// Joins the nodes numbered `from` and `to`. Which end is which makes no difference to the tree.
pub data Branch<Label: Owned> { from: Int, to: Int, length: F64, label: Label }

pub fn Branch.other_end(self, node: Int) -> Int {
  if node == @from { @to } else { @from }
}

pub type ShapeError = not_connected(Int) | closes_loop(Int)

// Each list but `order` has an item for each node.
pub data Walk {
  // Every node, in preorder.
  order: List<Int>,
  // The branches that meet at the node, in the order they were given.
  touching: List<List<Int>>,
  // The branch that leads toward the top, which alone has none.
  above: List<Int?>,
  // How many branches lie between the node and the top.
  levels: List<Int>,
}

// The stack is a list, since a tree may be as deep as it is large.
pub fn walk_from<Label: Owned>(top: Int, node_count: Size, branches: [Branch<Label>]) -> Walk {
  require 0 <= top < node_count

  claim if succeeds {
    result.touching.size == node_count and lists_ends(branches, result.touching)
  }

  claim if succeeds {
    result.above.size == node_count
      and result.levels.size == node_count
      and leads_up(top, branches, result.above, result.levels)
      and (every node in 0..node_count { is_reached(node, top, result.above) })
      and every number, branch in branches {
        0 <= branch.from < node_count
          and 0 <= branch.to < node_count
          and (result.above[branch.from] == number or result.above[branch.to] == number)
      }
  }

  touching = branches_by_node(node_count, branches)
  var above = List<Int?>.filled(node_count, none), levels = List.filled(node_count, 0)
  var order = List<Int>(), waiting: List<Int> = [top]
  while waiting.pop() is some(node) {
    invariant leads_up(top, branches, above, levels)
    invariant every other in waiting { is_reached(other, top, above) }

    order.push(node)
    for _, number in reverse touching[node] {
      invariant leads_up(top, branches, above, levels) and is_reached(node, top, above)
      invariant every other in waiting { is_reached(other, top, above) }

      next = branches[number].other_end(node)
      if next == top or above[next] is not none { continue }
      above[next] = number
      levels[next] = levels[node] + 1
      waiting.push(next)
    }
  }

  for node in 0..node_count {
    if node != top and above[node] is none { fail ShapeError.not_connected(node) }
  }

  for number, branch in branches {
    if above[branch.from] != number and above[branch.to] != number {
      fail ShapeError.closes_loop(number)
    }
  }

  Walk { order, touching, above, levels }
}

fn branches_by_node<Label: Owned>(node_count: Size, branches: [Branch<Label>]) -> List<List<Int>> {
  claim result.size == node_count and lists_ends(branches, result)
  claim every branch in branches {
    0 <= branch.from < node_count and 0 <= branch.to < node_count
  }

  var touching = List.filled(node_count, List<Int>())
  for number, branch in branches {
    touching[branch.from].push(number)
    touching[branch.to].push(number)
  }

  touching
}

spec fn touches<Label: Owned>(branches: [Branch<Label>], number: Int, node: Int) -> Bool {
  0 <= number < branches.size and (branches[number].from == node or branches[number].to == node)
}

// Each branch is listed at both of its ends, and nowhere else.
pub spec fn lists_ends<Label: Owned>(branches: [Branch<Label>], touching: [List<Int>]) -> Bool {
  (every node, numbers in touching {
    every number in numbers { touches(branches, number, node) }
  })
    and every number, branch in branches {
      0 <= branch.from < touching.size
        and 0 <= branch.to < touching.size
        and touching[branch.from].has(number)
        and touching[branch.to].has(number)
    }
}

pub spec fn is_reached(node: Int, top: Int, above: [Int?]) -> Bool {
  0 <= node < above.size and (node == top or above[node] is not none)
}

// The branch above a node leads to one that has been reached too, a level nearer to the top.
pub spec fn leads_up<Label: Owned>(
  top: Int,
  branches: [Branch<Label>],
  above: [Int?],
  levels: [Int],
) -> Bool {
  above.size == levels.size
    and 0 <= top < above.size
    and above[top] is none
    and levels[top] == 0
    and every node in 0..above.size {
      levels[node] >= 0
        and if above[node] is some(number) {
          touches(branches, number, node)
            and is_reached(branches[number].other_end(node), top, above)
            and levels[node] == levels[branches[number].other_end(node)] + 1
        }
    }
}
