// A stretch runs from one leaf or fork to the next, through any nodes that have just two branches.
// All of its branches divide the leaves in the same way, so it counts as one place for a root.
part proofs/stretches

import ../reroot { Position }
import ./cuts { are_apart, cut_has_two_sides, divide_alike, one_branch_leads_there }
import ./rooted { point_on }
import ./ruled_out { ruled_out }
import ./rules { is_on, is_root }
import ./tree { Tree, rounding_slack }
import ./walk { degree, touches }

// `branch` is one of its branches that the middle is on.
pub data Stretch { branch: Int, middle: Position }

pub fn all<Value: Owned, Label: Owned>(tree: Tree<Value, Label>) -> List<Stretch> {
  claim every stretch in result { is_root_on(tree, stretch.middle, stretch.branch) }

  // No way to divide the leaves is left out.
  claim every number in 0..tree.branches.size { is_listed(tree, result, number) } by {
    has_a_lower_end(tree, number)
  }

  var stretches = List<Stretch>()
  for start, branches in tree.walk.touching {
    invariant every stretch in stretches { is_root_on(tree, stretch.middle, stretch.branch) }
    invariant every node in 0..start {
      lists_from(tree, stretches, node, tree.walk.touching[node].size)
    }

    if branches.size == 2 { continue }
    for index, branch in branches {
      invariant every stretch in stretches { is_root_on(tree, stretch.middle, stretch.branch) }
      invariant every node in 0..start {
        lists_from(tree, stretches, node, tree.walk.touching[node].size)
      }

      invariant lists_from(tree, stretches, start, index)

      // Each stretch is met from both of its ends.
      (end, length) = follow(tree, start, branch)
      if start < end { stretches.push(halve(tree, start, branch, length)) }
    }
  }

  stretches
}

// Returns the far end and the length of the stretch that leaves `start` by the branch `first`.
fn follow<Value: Owned, Label: Owned>(
  tree: Tree<Value, Label>,
  start: Int,
  first: Int,
) -> (Int, F64) {
  proved require touches(tree.branches, first, start)

  claim result.0 == far_end(tree, start, first).0

  var node = start, number = first, length = 0.0
  for step in 0..step_limit(tree) {
    // It leaves each node by one of that node's branches.
    invariant touches(tree.branches, number, node)

    // It's still on the same stretch.
    invariant far_end(tree, node, number) == far_end(tree, start, first)
    invariant steps_left(tree, node, number) + step < step_limit(tree)

    branch = tree.branches.get(number) else ruled_out()
    length += branch.length
    node = branch.other_end(node)
    number = onward(tree, node, number) else return (node, length)
  }

  ruled_out()
}

// A way that never turns back goes up the stored walk for a while, and after that only down. So
// it's proved to end before this, and the limit only shows that to a project that adds the package.
fn step_limit<Value: Owned, Label: Owned>(tree: Tree<Value, Label>) -> Int {
  2 * tree.walk.order.size
}

// The middle is never the node at either end, even with no length between them. A root there
// wouldn't have the stretch's two sides as its children.
fn halve<Value: Owned, Label: Owned>(
  tree: Tree<Value, Label>,
  start: Int,
  first: Int,
  length: F64,
) -> Stretch {
  proved require touches(tree.branches, first, start)

  claim is_root_on(tree, result.middle, result.branch) and divide_alike(tree, result.branch, first)

  slack = length * rounding_slack
  var node = start, number = first, remaining = length / 2.0
  for step in 0..step_limit(tree) {
    invariant touches(tree.branches, number, node) and divide_alike(tree, number, first)
    invariant steps_left(tree, node, number) + step < step_limit(tree)

    branch = tree.branches.get(number) else ruled_out()
    next = branch.other_end(node)
    following = onward(tree, next, number) else return halved_on(tree, node, number, remaining)
    if remaining < branch.length - slack { return halved_on(tree, node, number, remaining) }
    if remaining <= branch.length + slack {
      return Stretch { branch: number, middle: :at_node(next) }
    }

    proof joined_branches_divide_alike(tree, next)
    remaining -= branch.length
    node = next
    number = following
  }

  ruled_out()
}

// The middle is on the branch `number`, and `remaining` from its end at `node`.
fn halved_on<Value: Owned, Label: Owned>(
  tree: Tree<Value, Label>,
  node: Int,
  number: Int,
  remaining: F64,
) -> Stretch {
  proved require touches(tree.branches, number, node)

  claim result.branch == number and is_root_on(tree, result.middle, number)

  branch = tree.branches.get(number) else ruled_out()
  distance = if node == branch.from { remaining } else { branch.length - remaining }
  Stretch { branch: number, middle: point_on(tree, number, distance) }
}

// Returns the branch that continues a stretch which arrived at `node` by `arrived_by`.
fn onward<Value: Owned, Label: Owned>(
  tree: Tree<Value, Label>,
  node: Int,
  arrived_by: Int,
) -> Int? {
  proved require 0 <= node < tree.nodes.size

  numbers = tree.walk.touching.get(node) else ruled_out()
  [one, other] = numbers else return none
  if one == arrived_by { other } else { one }
}

// A root at `position` has just two children, and the branch `number` leads to one of them.
pub spec fn is_root_on<Value: Owned, Label: Owned>(
  tree: Tree<Value, Label>,
  position: Position,
  number: Int,
) -> Bool {
  is_root(tree, position)
    and is_on(tree, position, number)
    and if position is :at_node(node) { degree(tree.branches, node) == 2 }
}

pub spec fn is_listed<Value: Owned, Label: Owned>(
  tree: Tree<Value, Label>,
  stretches: [Stretch],
  number: Int,
) -> Bool {
  any stretch in stretches { divide_alike(tree, stretch.branch, number) }
}
