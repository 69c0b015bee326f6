// Why a walk succeeds exactly when its branches form a tree.
part of walk

// If the walk has left either end of the branch, it has reached the other.
spec fn is_followed<Label: Owned>(
  branch: Branch<Label>,
  top: Int,
  above: [Int?],
  places: [Int],
) -> Bool {
  (if places.get(branch.from) is some(place) and place >= 0 { is_reached(branch.to, top, above) })
    and if places.get(branch.to) is some(place) and place >= 0 {
      is_reached(branch.from, top, above)
    }
}

pub proof fn one_side_is_empty<Label: Owned>(branches: [Branch<Label>], is_left: [Bool]) {
  require is_left.size <= 1 << 48,
    is_connected(is_left.size, branches),
    has_no_crossing(branches, is_left)

  claim every side in is_left { side == is_left[0] }
}

// No branch runs between the nodes that were reached and the rest.
proof fn reaches_all_if_connected<Label: Owned>(
  top: Int,
  branches: [Branch<Label>],
  above: [Int?],
  places: [Int],
) {
  require 0 <= top < above.size <= 1 << 48,
    places.size == above.size,
    has_ends(above.size, branches)
  require every node, place in places { is_reached(node, top, above) == (place >= 0) }
  require every branch in branches { is_followed(branch, top, above, places) }

  claim if is_connected(above.size, branches) {
    every node in 0..above.size { is_reached(node, top, above) }
  }

  claim every node in 0..above.size {
    is_reached(node, top, above) or is_cut_off(above.size, branches, top, node)
  }

  is_left = places.map(place => place >= 0)
  prove has_no_crossing(branches, is_left)
  prove every node in 0..above.size { is_left[node] == is_reached(node, top, above) }
  if is_connected(above.size, branches) {
    one_side_is_empty(branches, is_left)
    prove is_left[top]
    prove every node in 0..above.size { is_left[node] }
  }
}

// Both ends of a branch that the walk didn't use are joined to the top by those that it did.
proof fn unused_is_on_loop<Label: Owned>(
  top: Int,
  branches: [Branch<Label>],
  above: [Int?],
  levels: [Int],
  spare: Int,
) {
  require has_ends(above.size, branches), leads_up(top, branches, above, levels)
  require every node in 0..above.size { is_reached(node, top, above) }
  require 0 <= spare < branches.size
  require above[branches[spare].from] != spare, above[branches[spare].to] != spare

  claim is_on_loop(above.size, branches, spare)

  prove every is_left: List<Bool> {
    if is_left.size == above.size and has_no_other_crossing(branches, spare, is_left) {
      has_no_crossing(branches, is_left)
    }
  } by {
    shares_side_of_top(top, branches, above, levels, is_left, branches[spare].from)
    shares_side_of_top(top, branches, above, levels, is_left, branches[spare].to)
  }
}

// Each node but the top has a branch of its own above it, so none is left over just if there's one
// branch fewer than there are nodes.
proof fn reaching_all_makes_a_tree<Label: Owned>(
  top: Int,
  branches: [Branch<Label>],
  above: [Int?],
  levels: [Int],
) {
  require has_ends(above.size, branches), leads_up(top, branches, above, levels)
  require every node in 0..above.size { is_reached(node, top, above) }

  claim is_connected(above.size, branches)
  claim (branches.size == above.size - 1) == every number, branch in branches {
    above[branch.from] == number or above[branch.to] == number
  }

  prove every is_left: List<Bool> {
    if is_left.size == above.size and has_no_crossing(branches, is_left) {
      every side in is_left { side == is_left[top] }
    }
  } by {
    prove every node, side in is_left { side == is_left[top] } by {
      shares_side_of_top(top, branches, above, levels, is_left, node)
    }
  }

  pigeonhole_in_range(
    range_list(0, above.size),
    node => if above.get(node) is some(some(number)) { number } else { branches.size },
    0,
    branches.size + 1,
  )
  if every number, branch in branches {
    above[branch.from] == number or above[branch.to] == number
  } {
    pigeonhole_in_range(
      range_list(0, branches.size + 1),
      number => if branches.get(number) is some(branch) {
        if above.get(branch.from) is some(up) and up == number { branch.from } else { branch.to }
      } else {
        top
      },
      0,
      above.size,
    )
  }
}

proof fn shares_side_of_top<Label: Owned>(
  top: Int,
  branches: [Branch<Label>],
  above: [Int?],
  levels: [Int],
  is_left: [Bool],
  node: Int,
) {
  require leads_up(top, branches, above, levels), is_reached(node, top, above)
  require is_left.size == above.size
  require every number, branch in branches {
    if above.has(some(number)) { is_left.get(branch.from) == is_left.get(branch.to) }
  }

  decreases levels[node]

  claim is_left[node] == is_left[top]

  if above[node] is some(number) {
    shares_side_of_top(top, branches, above, levels, is_left, branches[number].other_end(node))
  }
}

// `after` is `before`, with a new last node on the branch `split`.
pub proof fn stays_a_tree_when_split<Label: Owned>(
  node_count: Int,
  before: [Branch<Label>],
  split: Int,
  after: [Branch<Label>],
) {
  require is_tree(node_count, before), 0 <= split < before.size, after.size == before.size + 1
  require every number, branch in before {
    after[number].from == branch.from
      and after[number].to == if number == split { node_count } else { branch.to }
  }

  require after[before.size].from == node_count, after[before.size].to == before[split].to

  claim is_tree(node_count + 1, after)

  prove every is_left: List<Bool> {
    if is_left.size == node_count + 1 and has_no_crossing(after, is_left) {
      every side in is_left { side == is_left[0] }
    }
  } by {
    one_side_is_empty(before, is_left[..node_count])
  }
}

pub proof fn has_a_branch<Label: Owned>(node_count: Int, branches: [Branch<Label>], node: Int) {
  require is_tree(node_count, branches), 0 <= node < node_count, 2 <= node_count <= 1 << 48

  claim degree(branches, node) >= 1

  if degree(branches, node) < 1 {
    is_left = range_list(0, node_count).map(other => other == node)

    // The node would be alone on its side, with no branch across.
    one_side_is_empty(branches, is_left)
    prove is_left[node] == is_left[0] and is_left[0] == is_left[1]
  }
}
