// Why following a stretch ends, and why every stretch is listed.
part of stretches

// This falls at each step, since a way that has turned down the stored walk can't go up again.
spec fn steps_left<Value: Owned, Label: Owned>(
  tree: Tree<Value, Label>,
  node: Int,
  number: Int,
) -> Int {
  require 0 <= node < tree.nodes.size

  place = tree.walk.places[node]
  tree.walk.order.size + if tree.walk.above[node] == number { place } else { -place }
}

// The node where a stretch ends if it leaves `node` by the branch `number`, and its last branch.
spec fn far_end<Value: Owned, Label: Owned>(
  tree: Tree<Value, Label>,
  node: Int,
  number: Int,
) -> (Int, Int) {
  require touches(tree.branches, number, node)
  decreases steps_left(tree, node, number)

  claim touches(tree.branches, result.1, result.0) and tree.walk.touching[result.0].size != 2

  next = tree.branches[number].other_end(node)
  [one, other] = tree.walk.touching[next] else return (next, number)
  far_end(tree, next, if one == number { other } else { one })
}

// A stretch is listed if its lower-numbered end is `node`, and it leaves by one of the first few
// branches there.
spec fn lists_from<Value: Owned, Label: Owned>(
  tree: Tree<Value, Label>,
  stretches: [Stretch],
  node: Int,
  branch_count: Int,
) -> Bool {
  require 0 <= node < tree.nodes.size, branch_count <= tree.walk.touching[node].size

  numbers = tree.walk.touching[node]
  numbers.size == 2 or every index in 0..branch_count {
    if node < far_end(tree, node, numbers[index]).0 { is_listed(tree, stretches, numbers[index]) }
  }
}

proof fn joined_branches_divide_alike<Value: Owned, Label: Owned>(
  tree: Tree<Value, Label>,
  node: Int,
) {
  require 0 <= node < tree.nodes.size, tree.walk.touching[node].size == 2

  spec one = tree.walk.touching[node][0]
  spec other = tree.walk.touching[node][1]
  claim divide_alike(tree, one, other)

  prove every end in 0..tree.nodes.size {
    if end != node {
      are_apart(tree, one, node, end) != are_apart(tree, other, node, end)
    }
  } by {
    one_branch_leads_there(tree, node, end, one)

    // The way to `end` starts with one of the two, and not with both.
    one_branch_leads_there(tree, node, end, other)
  }
}

// The far end is beyond the branch, and the way back from it leads to the stretch's other end.
proof fn can_be_followed_back<Value: Owned, Label: Owned>(
  tree: Tree<Value, Label>,
  node: Int,
  number: Int,
) {
  require touches(tree.branches, number, node)
  decreases steps_left(tree, node, number)

  spec next = tree.branches[number].other_end(node)
  spec end = far_end(tree, node, number).0
  spec last = far_end(tree, node, number).1
  claim are_apart(tree, number, node, end) and divide_alike(tree, last, number)
  claim far_end(tree, end, last) == far_end(tree, next, number)

  cut_has_two_sides(tree, number, number)
  if tree.walk.touching[next] is [one, other] {
    following = if one == number { other } else { one }
    can_be_followed_back(tree, next, following)
    joined_branches_divide_alike(tree, next)
    one_branch_leads_there(tree, next, end, following)
    one_branch_leads_there(tree, next, end, number)
  }
}

proof fn has_a_lower_end<Value: Owned, Label: Owned>(tree: Tree<Value, Label>, number: Int) {
  require 0 <= number < tree.branches.size

  spec one = far_end(tree, tree.branches[number].from, number)
  spec other = far_end(tree, tree.branches[number].to, number)
  spec lower = if one.0 < other.0 { one } else { other }
  claim lower.0 < far_end(tree, lower.0, lower.1).0 and divide_alike(tree, lower.1, number)
  claim tree.walk.touching[lower.0].has(lower.1)

  cut_has_two_sides(tree, number, number)
  can_be_followed_back(tree, tree.branches[number].from, number)
  can_be_followed_back(tree, tree.branches[number].to, number)
}
