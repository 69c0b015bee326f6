// Why `summarize` counts each leaf once, and on its own side.
part of sides

// The lower side is known for the branch above each node from `place` on.
spec fn has_gone_up<Value: Owned, Label: Owned, S: Summary + Plain>(
  tree: Tree<Value, Label>,
  alone: [S],
  sides: [Sides<S>],
  place: Int,
) -> Bool {
  every node, above in tree.walk.above {
    if above is some(number) and tree.walk.places[node] >= place {
      is_counted(tree, alone, sides, number, node)
    }
  }
}

// Every lower side is known, and so is each upper side at a node before `place`.
spec fn has_gone_down<Value: Owned, Label: Owned, S: Summary + Plain>(
  tree: Tree<Value, Label>,
  alone: [S],
  sides: [Sides<S>],
  place: Int,
) -> Bool {
  every node, above in tree.walk.above {
    if above is some(number) {
      parent = tree.branches[number].other_end(node)
      is_counted(tree, alone, sides, number, node)
        and if tree.walk.places[parent] < place { is_counted(tree, alone, sides, number, parent) }
    }
  }
}

// The summary counts the node, and what's beyond its first few branches.
spec fn counts_first<Value: Owned, Label: Owned, S: Summary + Plain>(
  tree: Tree<Value, Label>,
  alone: [S],
  node: Int,
  branch_count: Int,
  summary: S,
) -> Bool {
  require 0 <= node < tree.nodes.size,
    0 <= branch_count <= tree.walk.touching[node].size,
    alone.size == tree.nodes.size

  every group: Group {
    summary.count_of(group)
      == alone[node].count_of(group) + count_around(tree, counted(alone, group), node, branch_count)
  }
}

proof fn one_more_branch<Value: Owned, Label: Owned, S: Summary + Plain>(
  tree: Tree<Value, Label>,
  alone: [S],
  node: Int,
  index: Int,
) {
  require 0 <= node < tree.nodes.size, 0 <= index < tree.walk.touching[node].size
  require alone.size == tree.nodes.size, counts_one_at_most(alone)

  spec numbers = tree.walk.touching[node]
  claim every group: Group {
    marks = counted(alone, group)
    count_around(tree, marks, node, index + 1)
        == count_around(tree, marks, node, index) + count_beyond(tree, marks, node, numbers[index])
      and count_around(tree, marks, node, index + 1)
        <= count_around(tree, marks, node, numbers.size)
      and alone[node].count_of(group) + count_around(tree, marks, node, numbers.size) <= alone.size
  } by {
    // The first few branches count no more than all of them do.
    more_branches_count_more(tree, counted(alone, group), node, index + 1, numbers.size)
    branches_add_up(tree, counted(alone, group), node)
  }
}

// What a node sees through its other branches is what this one's far end sees through it.
proof fn all_add_up<Value: Owned, Label: Owned, S: Summary + Plain>(
  tree: Tree<Value, Label>,
  alone: [S],
  node: Int,
  number: Int,
) {
  require touches(tree.branches, number, node),
    alone.size == tree.nodes.size,
    counts_one_at_most(alone)

  claim every group: Group {
    marks = counted(alone, group)
    alone[node].count_of(group) + count_around(tree, marks, node, tree.walk.touching[node].size)
      == count_beyond(tree, marks, node, number)
        + count_beyond(tree, marks, tree.branches[number].other_end(node), number)
  } by {
    branches_add_up(tree, counted(alone, group), node)
    sides_add_up(tree, counted(alone, group), number)
  }
}
