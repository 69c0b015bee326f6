// What the tallies of a branch's two sides say about the leaves there.
part of outsiders

spec fn is_tally_of<Value: Owned, Label: Owned>(
  tree: Tree<Value, Label>,
  is_outsider: [Bool],
  cut: Int,
  side: Sides<Tally>,
) -> Bool {
  is_insider = other_leaves(tree, is_outsider)
  tree.branches.get(cut) is some(branch)
    and side.from.outsiders == count_beyond(tree, is_outsider, branch.to, cut)
    and side.from.insiders == count_beyond(tree, is_insider, branch.to, cut)
    and side.to.outsiders == count_beyond(tree, is_outsider, branch.from, cut)
    and side.to.insiders == count_beyond(tree, is_insider, branch.from, cut)
}

// Says which of a branch's four counts are 0.
proof fn read_tally<Value: Owned, Label: Owned>(
  tree: Tree<Value, Label>,
  is_outsider: [Bool],
  cut: Int,
  side: Sides<Tally>,
) {
  require has_both_kinds(tree, is_outsider), is_tally_of(tree, is_outsider, cut, side)

  claim (side.from.insiders + side.to.outsiders == 0 or side.to.insiders + side.from.outsiders == 0)
    == sets_apart(tree, cut, is_outsider)

  branch = tree.branches[cut]
  is_insider = other_leaves(tree, is_outsider)
  cut_has_two_sides(tree, cut, cut)
  count_is_zero(tree, is_outsider, branch.from, cut)
  count_is_zero(tree, is_outsider, branch.to, cut)
  count_is_zero(tree, is_insider, branch.from, cut)
  count_is_zero(tree, is_insider, branch.to, cut)
  prove every node in 0..tree.nodes.size {
    is_insider[node] == (degree(tree.branches, node) == 1 and not is_outsider[node])
  }
}

// A tree that's hung from a branch which sets the outsiders apart has them below one child.
pub proof fn hang_apart<Value: Owned, Label: Owned>(
  tree: Tree<Value, Label>,
  position: Position,
  rooted: Rooted<Value, Label>,
  is_outsider: [Bool],
) {
  require is_outsider.size == tree.nodes.size,
    is_rehung(tree, position, rooted),
    is_beside(tree, position, is_outsider)

  claim hangs_apart(rooted, is_outsider)

  if range_list(0, tree.branches.size)
        .first_where(cut => is_root_on(tree, position, cut) and sets_apart(tree, cut, is_outsider))
      is some(cut) {
    prove rooted.nodes[rooted.root].below.size == 2 and rooted.nodes[rooted.root].below.has(cut)
    prove every node, hung in rooted.nodes {
      if hung.below.is_empty() {
        node != rooted.root
          and node < tree.nodes.size
          and degree(tree.branches, node) == 1
          and is_below_own_side(tree, position, rooted, cut, node)
      }
    } by {
      hangs_on_its_side(tree, position, rooted, cut, node)
    }
  }
}

spec fn is_below_own_side<Value: Owned, Label: Owned>(
  tree: Tree<Value, Label>,
  position: Position,
  rooted: Rooted<Value, Label>,
  cut: Int,
  node: Int,
) -> Bool {
  require hangs_from_root(rooted), 0 <= node < rooted.nodes.size, 0 <= cut < tree.branches.size

  // A node that's on the root's side of the cut.
  near = if position is :at_node(root) { root } else { tree.branches[cut].to }
  top_branch(rooted, node) is some(top)
    and rooted.nodes[rooted.root].below.has(top)
    and (top == cut) == are_apart(tree, cut, near, node)
}

proof fn hangs_on_its_side<Value: Owned, Label: Owned>(
  tree: Tree<Value, Label>,
  position: Position,
  rooted: Rooted<Value, Label>,
  cut: Int,
  node: Int,
) {
  require is_rehung(tree, position, rooted),
    is_root_on(tree, position, cut),
    0 <= node < rooted.nodes.size
  decreases rooted.nodes[node].level

  claim node == rooted.root or is_below_own_side(tree, position, rooted, cut, node)

  if rooted.nodes[node].above is some(above) {
    parent = rooted.branches[above].parent
    hangs_on_its_side(tree, position, rooted, cut, parent)
    cut_has_two_sides(tree, cut, if above < tree.branches.size { above } else { cut })
    unfold top_branch(rooted, node)
    unfold top_branch(rooted, rooted.root)
  }
}
