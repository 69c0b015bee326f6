// What lies beyond a branch. This file is only for claims and proofs.
import ./tree { Tree }
import ./walk { degree, touches }

// Cutting the branch `cut` would leave the two nodes in different pieces. `cut_has_two_sides` shows
// that this means what it should, whatever the stored walk.
pub spec fn are_apart<Value: Owned, Label: Owned>(
  tree: Tree<Value, Label>,
  cut: Int,
  one: Int,
  other: Int,
) -> Bool {
  is_under(tree, one, cut) != is_under(tree, other, cut)
}

// The two branches divide the leaves into the same two sets.
pub spec fn divide_alike<Value: Owned, Label: Owned>(
  tree: Tree<Value, Label>,
  one: Int,
  other: Int,
) -> Bool {
  [false, true].any(is_flipped => every node in 0..tree.nodes.size {
    if degree(tree.branches, node) == 1 {
      (is_under(tree, node, one) != is_under(tree, node, other)) == is_flipped
    }
  })
}

// The way from `node` up to the top of the stored walk goes through `cut`.
pub spec fn is_under<Value: Owned, Label: Owned>(
  tree: Tree<Value, Label>,
  node: Int,
  cut: Int,
) -> Bool {
  opaque

  decreases level_of(tree, node)

  if not (0 <= node < tree.nodes.size) { return false }
  above = tree.walk.above[node] else return false

  // A `proved require` leads here, so this can't call `other_end` (see ruled_out.stet).
  branch = tree.branches[above]
  above == cut or is_under(tree, if node == branch.from { branch.to } else { branch.from }, cut)
}

spec fn level_of<Value: Owned, Label: Owned>(tree: Tree<Value, Label>, node: Int) -> Int {
  tree.walk.levels.get(node) else 0
}

// A cut parts the ends of its own branch, and of no other.
pub proof fn cut_has_two_sides<Value: Owned, Label: Owned>(
  tree: Tree<Value, Label>,
  cut: Int,
  number: Int,
) {
  require 0 <= number < tree.branches.size

  claim are_apart(tree, cut, tree.branches[number].from, tree.branches[number].to)
    == (number == cut)

  branch = tree.branches[number]
  child = if tree.walk.above[branch.to] == number { branch.to } else { branch.from }
  nothing_higher_is_under(tree, child, branch.other_end(child))
}

proof fn nothing_higher_is_under<Value: Owned, Label: Owned>(
  tree: Tree<Value, Label>,
  low: Int,
  high: Int,
) {
  require 0 <= low < tree.nodes.size, 0 <= high < tree.nodes.size
  require tree.walk.levels[high] < tree.walk.levels[low]
  decreases tree.walk.levels[high]

  claim if tree.walk.above[low] is some(cut) { not is_under(tree, high, cut) }

  if tree.walk.above[high] is some(above) {
    nothing_higher_is_under(tree, low, tree.branches[above].other_end(high))
  }
}

// The first branch on the way from `start` to another node.
pub spec fn toward<Value: Owned, Label: Owned>(
  tree: Tree<Value, Label>,
  start: Int,
  end: Int,
) -> Int {
  opaque

  require 0 <= start < tree.nodes.size, 0 <= end < tree.nodes.size, start != end
  decreases tree.walk.levels[end]

  claim touches(tree.branches, result, start)

  above = tree.walk.above[end] else return tree.walk.above[start] else -1
  parent = tree.branches[above].other_end(end)
  if parent == start { above } else { toward(tree, start, parent) }
}

// Any other node is beyond exactly one of a node's branches.
pub proof fn one_branch_leads_there<Value: Owned, Label: Owned>(
  tree: Tree<Value, Label>,
  start: Int,
  end: Int,
  number: Int,
) {
  require 0 <= start < tree.nodes.size, 0 <= end < tree.nodes.size, start != end
  require touches(tree.branches, number, start)
  decreases tree.walk.levels[end]

  claim are_apart(tree, number, start, end) == (number == toward(tree, start, end))

  if tree.walk.above[end] is some(above) {
    parent = tree.branches[above].other_end(end)
    if parent != start { one_branch_leads_there(tree, start, parent, number) }
  } else {
    only_the_lower_end_is_under(tree, start, number)
  }
}

proof fn only_the_lower_end_is_under<Value: Owned, Label: Owned>(
  tree: Tree<Value, Label>,
  node: Int,
  number: Int,
) {
  require touches(tree.branches, number, node)

  claim is_under(tree, node, number) == (tree.walk.above[node] == number)

  cut_has_two_sides(tree, number, number)
}

// How many of the counted nodes are beyond the branch `cut`, as seen from `node`.
pub spec fn count_beyond<Value: Owned, Label: Owned>(
  tree: Tree<Value, Label>,
  is_counted: [Bool],
  node: Int,
  cut: Int,
) -> Int {
  opaque

  claim 0 <= result <= is_counted.size

  last = is_counted.size - 1
  if last < 0 { return 0 }
  count_beyond(tree, is_counted[..last], node, cut)
    + Int(is_counted[last] and are_apart(tree, cut, node, last))
}

// The same, added up over the node's first few branches.
pub spec fn count_around<Value: Owned, Label: Owned>(
  tree: Tree<Value, Label>,
  is_counted: [Bool],
  node: Int,
  branch_count: Int,
) -> Int {
  opaque

  require 0 <= node < tree.nodes.size, 0 <= branch_count <= tree.walk.touching[node].size

  claim result >= 0 and (branch_count > 0 or result == 0)

  if branch_count == 0 { return 0 }
  count_around(tree, is_counted, node, branch_count - 1)
    + count_beyond(tree, is_counted, node, tree.walk.touching[node][branch_count - 1])
}

pub proof fn count_is_zero<Value: Owned, Label: Owned>(
  tree: Tree<Value, Label>,
  is_counted: [Bool],
  node: Int,
  cut: Int,
) {
  claim (count_beyond(tree, is_counted, node, cut) == 0)
    == every other, is_so in is_counted { not (is_so and are_apart(tree, cut, node, other)) }

  if is_counted.size > 0 {
    count_is_zero(tree, is_counted[..is_counted.size - 1], node, cut)
  }
}

pub proof fn count_is_size<Value: Owned, Label: Owned>(
  tree: Tree<Value, Label>,
  is_counted: [Bool],
  node: Int,
  cut: Int,
  is_kept: fn(Int) -> Bool,
) {
  require every other, is_so in is_counted {
    is_kept(other) == (is_so and are_apart(tree, cut, node, other))
  }

  claim count_beyond(tree, is_counted, node, cut)
    == range_list(0, is_counted.size).filter(is_kept).size

  if is_counted.size > 0 {
    count_is_size(tree, is_counted[..is_counted.size - 1], node, cut, is_kept)
  }
}

pub proof fn sides_add_up<Value: Owned, Label: Owned>(
  tree: Tree<Value, Label>,
  is_counted: [Bool],
  cut: Int,
) {
  require 0 <= cut < tree.branches.size

  claim count_beyond(tree, is_counted, tree.branches[cut].from, cut)
      + count_beyond(tree, is_counted, tree.branches[cut].to, cut)
    == is_counted.count(is_so => is_so)

  cut_has_two_sides(tree, cut, cut)
  if is_counted.size > 0 { sides_add_up(tree, is_counted[..is_counted.size - 1], cut) }
}

// A node's branches lead to every other node, and to none twice.
pub proof fn branches_add_up<Value: Owned, Label: Owned>(
  tree: Tree<Value, Label>,
  is_counted: [Bool],
  node: Int,
) {
  require 0 <= node < tree.nodes.size, is_counted.size <= tree.nodes.size

  claim count_around(tree, is_counted, node, tree.walk.touching[node].size)
      + Int(is_counted.get(node) == true)
    == is_counted.count(is_so => is_so)

  last_is_counted_once(tree, is_counted, node, tree.walk.touching[node].size)
  if is_counted.size > 0 {
    branches_add_up(tree, is_counted[..is_counted.size - 1], node)
  }
}

proof fn last_is_counted_once<Value: Owned, Label: Owned>(
  tree: Tree<Value, Label>,
  is_counted: [Bool],
  node: Int,
  branch_count: Int,
) {
  require 0 <= node < tree.nodes.size, 0 <= branch_count <= tree.walk.touching[node].size
  require is_counted.size <= tree.nodes.size
  decreases branch_count

  spec last = is_counted.size - 1
  claim count_around(tree, is_counted, node, branch_count)
    == if last < 0 {
      0
    } else {
      count_around(tree, is_counted[..last], node, branch_count) + Int(
        is_counted[last]
          and last != node
          and tree.walk.touching[node][..branch_count].has(toward(tree, node, last))
      )
    }

  if branch_count > 0 {
    number = tree.walk.touching[node][branch_count - 1]
    last_is_counted_once(tree, is_counted, node, branch_count - 1)
    if last >= 0 and last != node { one_branch_leads_there(tree, node, last, number) }
  }
}

pub proof fn more_branches_count_more<Value: Owned, Label: Owned>(
  tree: Tree<Value, Label>,
  is_counted: [Bool],
  node: Int,
  few: Int,
  many: Int,
) {
  require 0 <= node < tree.nodes.size, 0 <= few <= many <= tree.walk.touching[node].size
  decreases many

  claim count_around(tree, is_counted, node, few) <= count_around(tree, is_counted, node, many)

  if few < many {
    more_branches_count_more(tree, is_counted, node, few, many - 1)
  }
}
