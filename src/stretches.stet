// A stretch runs from one leaf or fork to the next, through any nodes that have just two branches.
// All of its branches divide the leaves in the same way, so it counts as one place for a root.
import ./rooted { Position }
import ./tree { Tree, rounding_slack }

// `branch` is any one of its branches.
pub data Stretch { branch: Int, middle: Position }

pub fn all<Value: Owned, Label: Owned>(tree: Tree<Value, Label>) -> List<Stretch> {
  var stretches = List<Stretch>()
  for start, branches in tree.walk.touching {
    if branches.size == 2 { continue }
    for branch in branches {
      // Each stretch is met from both of its ends.
      (end, length) = follow(tree, start, branch)
      if start < end {
        stretches.push(Stretch { branch, middle: middle(tree, start, branch, length) })
      }
    }
  }

  stretches
}

// Returns the far end and the length of the stretch that leaves `start` by the branch `first`.
fn follow<Value: Owned, Label: Owned>(
  tree: Tree<Value, Label>,
  start: Int,
  first: Int,
) -> (Int, F64) {
  var node = start, number = first, length = 0.0
  loop {
    length += tree.branches[number].length
    node = tree.branches[number].other_end(node)
    number = onward(tree, node, number) else return (node, length)
  }
}

// The middle is never the node at either end, even with no length between them. A root there
// wouldn't have the stretch's two sides as its children.
fn middle<Value: Owned, Label: Owned>(
  tree: Tree<Value, Label>,
  start: Int,
  first: Int,
  length: F64,
) -> Position {
  slack = length * rounding_slack
  var node = start, number = first, remaining = length / 2.0
  loop {
    branch = tree.branches[number]
    next = branch.other_end(node)
    following = onward(tree, next, number) else break
    if remaining < branch.length - slack { break }
    if remaining <= branch.length + slack { return :at_node(next) }
    remaining -= branch.length
    node = next
    number = following
  }

  last = tree.branches[number]
  :on_branch(number, if node == last.from { remaining } else { last.length - remaining })
}

// Returns the branch that continues a stretch which arrived at `node` by `arrived_by`.
fn onward<Value: Owned, Label: Owned>(
  tree: Tree<Value, Label>,
  node: Int,
  arrived_by: Int,
) -> Int? {
  [one, other] = tree.walk.touching[node] else return none
  if one == arrived_by { other } else { one }
}
