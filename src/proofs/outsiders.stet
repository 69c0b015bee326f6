// What the tallies of a branch's two sides say about the leaves there.
part of outsiders

spec fn is_tally_of<Value: Owned, Label: Owned>(
  tree: Tree<Value, Label>,
  is_outsider: [Bool],
  cut: Int,
  side: Sides<Tally>,
) -> Bool {
  is_insider = insider_leaves(tree, is_outsider)
  tree.branches.get(cut) is some(branch)
    and side.from.outsiders == count_beyond(tree, is_outsider, branch.to, cut)
    and side.from.insiders == count_beyond(tree, is_insider, branch.to, cut)
    and side.to.outsiders == count_beyond(tree, is_outsider, branch.from, cut)
    and side.to.insiders == count_beyond(tree, is_insider, branch.from, cut)
}

// Says which of a branch's four counts are 0.
proof fn read_tally<Value: Owned, Label: Owned>(
  tree: Tree<Value, Label>,
  is_outsider: [Bool],
  cut: Int,
  side: Sides<Tally>,
) {
  require has_both_kinds(tree, is_outsider), is_tally_of(tree, is_outsider, cut, side)

  claim (side.from.insiders + side.to.outsiders == 0 or side.to.insiders + side.from.outsiders == 0)
    == sets_apart(tree, cut, is_outsider)

  branch = tree.branches[cut]
  is_insider = insider_leaves(tree, is_outsider)
  cut_has_two_sides(tree, cut, cut)
  count_is_zero(tree, is_outsider, branch.from, cut)
  count_is_zero(tree, is_outsider, branch.to, cut)
  count_is_zero(tree, is_insider, branch.from, cut)
  count_is_zero(tree, is_insider, branch.to, cut)
}

// What `intruder_count` gives for a branch.
spec fn intrusion_size<Value: Owned, Label: Owned>(
  tree: Tree<Value, Label>,
  cut: Int,
  is_outsider: [Bool],
) -> Int? {
  if keeps_together(tree, cut, is_outsider) {
    intruders_at(tree, cut, is_outsider).size
  } else {
    none
  }
}

proof fn read_intruders<Value: Owned, Label: Owned>(
  tree: Tree<Value, Label>,
  is_outsider: [Bool],
  cut: Int,
  side: Sides<Tally>,
) {
  require has_both_kinds(tree, is_outsider), is_tally_of(tree, is_outsider, cut, side)

  claim intruder_count(side) == intrusion_size(tree, cut, is_outsider)

  branch = tree.branches[cut]
  first = is_outsider.find(true) else 0
  cut_has_two_sides(tree, cut, cut)
  count_is_zero(tree, is_outsider, branch.from, cut)
  count_is_zero(tree, is_outsider, branch.to, cut)
  far = if are_apart(tree, cut, first, branch.to) { branch.to } else { branch.from }
  count_is_size(
    tree,
    insider_leaves(tree, is_outsider),
    far,
    cut,
    node => intrudes(tree, cut, is_outsider, node),
  )
}

proof fn alike_in_intruders<Value: Owned, Label: Owned>(
  tree: Tree<Value, Label>,
  is_outsider: [Bool],
  one: Int,
  other: Int,
) {
  require has_both_kinds(tree, is_outsider), divide_alike(tree, one, other)

  claim intrusion_size(tree, one, is_outsider) == intrusion_size(tree, other, is_outsider)

  filter_same(
    range_list(0, is_outsider.size),
    node => intrudes(tree, one, is_outsider, node),
    node => intrudes(tree, other, is_outsider, node),
  )
}

// An insider's own branch has all the outsiders on one side.
proof fn some_branch_keeps_together<Value: Owned, Label: Owned>(
  tree: Tree<Value, Label>,
  is_outsider: [Bool],
) {
  require has_both_kinds(tree, is_outsider)

  claim any cut in 0..tree.branches.size { keeps_together(tree, cut, is_outsider) }

  if insider_leaves(tree, is_outsider).find(true) is some(insider) {
    own = tree.walk.touching[insider][0]
    prove every node in 0..tree.nodes.size {
      if node != insider { are_apart(tree, own, insider, node) }
    } by {
      one_branch_leads_there(tree, insider, node, own)
    }
  }
}

proof fn none_intrude_if_set_apart<Value: Owned, Label: Owned>(
  tree: Tree<Value, Label>,
  is_outsider: [Bool],
  cut: Int,
) {
  require has_both_kinds(tree, is_outsider), sets_apart(tree, cut, is_outsider)

  claim intrusion_size(tree, cut, is_outsider) == 0
}

// A tree that's hung from a branch which sets the outsiders apart has them below one child.
pub proof fn rehanging_separates_outsiders<Value: Owned, Label: Owned>(
  tree: Tree<Value, Label>,
  position: Position,
  rooted: Rooted<Value, Label>,
  is_outsider: [Bool],
) {
  require is_outsider.size == tree.nodes.size,
    is_rehung(tree, position, rooted),
    is_beside(tree, position, is_outsider)

  claim hangs_apart(rooted, is_outsider)

  if range_list(0, tree.branches.size)
        .first_where(cut => is_root_on(tree, position, cut) and sets_apart(tree, cut, is_outsider))
      is some(cut) {
    prove rooted.nodes[rooted.root].below.size == 2 and rooted.nodes[rooted.root].below.has(cut)
    prove every node, hung in rooted.nodes {
      if hung.below.is_empty() {
        node != rooted.root
          and node < tree.nodes.size
          and degree(tree.branches, node) == 1
          and is_below_own_side(tree, position, rooted, cut, node)
      }
    } by {
      hangs_on_its_side(tree, position, rooted, cut, node)
    }
  }
}

spec fn is_below_own_side<Value: Owned, Label: Owned>(
  tree: Tree<Value, Label>,
  position: Position,
  rooted: Rooted<Value, Label>,
  cut: Int,
  node: Int,
) -> Bool {
  require hangs_from_root(rooted), 0 <= node < rooted.nodes.size, 0 <= cut < tree.branches.size

  // A node that's on the root's side of the cut.
  near = if position is :at_node(root) { root } else { tree.branches[cut].to }
  top_branch(rooted, node) is some(top)
    and rooted.nodes[rooted.root].below.has(top)
    and (top == cut) == are_apart(tree, cut, near, node)
}

proof fn hangs_on_its_side<Value: Owned, Label: Owned>(
  tree: Tree<Value, Label>,
  position: Position,
  rooted: Rooted<Value, Label>,
  cut: Int,
  node: Int,
) {
  require is_rehung(tree, position, rooted),
    is_root_on(tree, position, cut),
    0 <= node < rooted.nodes.size
  decreases rooted.nodes[node].level

  claim node == rooted.root or is_below_own_side(tree, position, rooted, cut, node)

  if rooted.nodes[node].above is some(above) {
    parent = rooted.branches[above].parent
    hangs_on_its_side(tree, position, rooted, cut, parent)
    cut_has_two_sides(tree, cut, if above < tree.branches.size { above } else { cut })
  }
}
