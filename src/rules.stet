// The terms that the claims are written in. They say what a rehung tree and a ranking are, without
// saying how to make one.
import ../reroot { Position }
import ./ranking { Candidate, Rooting }
import ./rooted { Rooted, RootedBranch }
import ./tree { Tree }
import ./walk { Branch, degree, is_rising, touches }

// `rooted` is `tree`, hung from `position`.
pub spec fn is_rehung<Value: Owned, Label: Owned>(
  tree: Tree<Value, Label>,
  position: Position,
  rooted: Rooted<Value, Label>,
) -> Bool {
  keeps_nodes(tree, position, rooted)
    and keeps_branches(tree, position, rooted)
    and hangs_from_root(rooted)
    and lists_children(rooted)
    and keeps_leaves(tree, position, rooted)
    and lists_parents_first(rooted)
}

// The nodes with nothing below them are just the original leaves. The root isn't one, and has two
// children if it was added.
pub spec fn keeps_leaves<Value: Owned, Label: Owned>(
  tree: Tree<Value, Label>,
  position: Position,
  rooted: Rooted<Value, Label>,
) -> Bool {
  rooted.nodes.get(rooted.root) is some(root)
    and match position {
      :at_node(node) => root.below.size >= 2 and root.below.size == degree(tree.branches, node)
      :on_branch(_, _) => root.below.size == 2
    }
    and every number, node in rooted.nodes {
      node.below.is_empty() == (degree(tree.branches, number) == 1)
    }
}

// Each node keeps its number and its value. The only one that may be added is the root, which then
// has no value.
pub spec fn keeps_nodes<Value: Owned, Label: Owned>(
  tree: Tree<Value, Label>,
  position: Position,
  rooted: Rooted<Value, Label>,
) -> Bool {
  has_root = match position {
    :at_node(node) => rooted.root == node and rooted.nodes.size == tree.nodes.size
    :on_branch(_, _) => rooted.root == tree.nodes.size
      and rooted.nodes.size == tree.nodes.size + 1
      and rooted.nodes[rooted.root].value is none
  }

  has_root
    and every number, value in tree.nodes { identical(rooted.nodes[number].value, some(value)) }
}

// Each branch joins the same nodes, with the same length and label. The exception is a split one,
// whose two parts join its ends to the root, share its length, and both have its label.
pub spec fn keeps_branches<Value: Owned, Label: Owned>(
  tree: Tree<Value, Label>,
  position: Position,
  rooted: Rooted<Value, Label>,
) -> Bool {
  count = tree.branches.size
  has_count = match position {
    :at_node(_) => rooted.branches.size == count
    :on_branch(split, _) => 0 <= split < count and rooted.branches.size == count + 1
  }

  has_count and every number, branch in tree.branches {
    kept = rooted.branches[number]
    stands_for(kept, number, branch)
      and if position is :on_branch(split, distance) and split == number {
        added = rooted.branches[count]
        stands_for(added, number, branch)
          and joins(kept, rooted.root, branch.from)
          and joins(added, rooted.root, branch.to)
          and shares_length(branch.length, distance, kept.length, added.length)
      } else {
        joins(kept, branch.from, branch.to) and identical(kept.length, branch.length)
      }
  }
}

// `near` and `far` are the parts of a branch that's split at `distance`. Neither is negative, `far`
// is what the distance leaves of the length, and `near` is what `far` leaves. So apart from
// rounding, they add up to the length, and `near` is the distance.
// - The prover only follows rounding in numbers between 1e-60 and 1e60.
// - That the sum has no rounding at all is only tested.
pub spec fn shares_length(length: F64, distance: F64, near: F64, far: F64) -> Bool {
  rounding = length * 1e-15 + 1e-60
  0.0 <= near <= length
    and 0.0 <= far <= length
    and far == length - distance
    and near == length - far
    and if length <= 1e59 {
      (near + far - length).abs() <= rounding and (near - distance).abs() <= rounding
    }
}

spec fn stands_for<Label: Owned>(
  turned: RootedBranch<Label>,
  number: Int,
  branch: Branch<Label>,
) -> Bool {
  turned.original == number and identical(turned.label, branch.label)
}

pub spec fn joins<Label: Owned>(branch: RootedBranch<Label>, one: Int, other: Int) -> Bool {
  (branch.parent == one and branch.child == other)
    or (branch.parent == other and branch.child == one)
}

// Every node but the root is the child of exactly one branch, whose parent is a level nearer to the
// root. So going up from anywhere ends there.
pub spec fn hangs_from_root<Value: Owned, Label: Owned>(rooted: Rooted<Value, Label>) -> Bool {
  nodes = rooted.nodes
  0 <= rooted.root < nodes.size
    and (every number, node in nodes {
      match node.above {
        some(above) => number != rooted.root
          and node.level > 0
          and 0 <= above < rooted.branches.size
          and rooted.branches[above].child == number
        none => number == rooted.root and node.level == 0
      }
    })
    and every number, branch in rooted.branches {
      0 <= branch.parent < nodes.size
        and 0 <= branch.child < nodes.size
        and nodes[branch.child].above == number
        and nodes[branch.child].level == nodes[branch.parent].level + 1
    }
}

// A node's `below` has just the branches whose parent it is, once each and in order.
pub spec fn lists_children<Value: Owned, Label: Owned>(rooted: Rooted<Value, Label>) -> Bool {
  every parent, node in rooted.nodes {
    is_rising(node.below)
      and (every number in node.below {
        0 <= number < rooted.branches.size and rooted.branches[number].parent == parent
      })
      and every number, branch in rooted.branches {
        if branch.parent == parent { node.below.has(number) }
      }
  }
}

// `preorder` has each node once, and after its parent. That nothing else comes between a node and
// those below it is only tested.
pub spec fn lists_parents_first<Value: Owned, Label: Owned>(rooted: Rooted<Value, Label>) -> Bool {
  order = rooted.preorder
  order.all_distinct(node => node)
    and (every node in order { 0 <= node < rooted.nodes.size })
    and (every node in 0..rooted.nodes.size { order.has(node) })
    and every branch in rooted.branches {
      every later in 0..order.size {
        every earlier in 0..later {
          not (order[earlier] == branch.child and order[later] == branch.parent)
        }
      }
    }
}

// Each is an inner node, or a point between the ends of a branch.
pub spec fn are_roots<Value: Owned, Label: Owned>(
  tree: Tree<Value, Label>,
  candidates: [Candidate],
) -> Bool {
  every candidate in candidates { is_root(tree, candidate.position) }
}

pub spec fn is_root<Value: Owned, Label: Owned>(
  tree: Tree<Value, Label>,
  position: Position,
) -> Bool {
  match position {
    :at_node(node) => 0 <= node < tree.nodes.size and degree(tree.branches, node) != 1
    :on_branch(number, distance) =>
      0 <= number < tree.branches.size and 0.0 <= distance <= tree.branches[number].length
  }
}

pub spec fn covers_every_branch<Value: Owned, Label: Owned>(
  tree: Tree<Value, Label>,
  candidates: [Candidate],
) -> Bool {
  every number in 0..tree.branches.size {
    any candidate in candidates { is_on(tree, candidate.position, number) }
  }
}

// The position is on the branch, or is a node at one of its ends.
pub spec fn is_on<Value: Owned, Label: Owned>(
  tree: Tree<Value, Label>,
  position: Position,
  number: Int,
) -> Bool {
  match position {
    :at_node(node) => touches(tree.branches, number, node)
    :on_branch(other, _) => other == number
  }
}

// The chosen root and its alternatives are the best of the candidates.
pub spec fn is_ranked<Value: Owned, Label: Owned>(
  candidates: [Candidate],
  alternatives: Int,
  rooting: Rooting<Value, Label>,
) -> Bool {
  are_the_best(candidates, alternatives + 1, [rooting.chosen] + rooting.alternatives)
    and every candidate in candidates { is_no_worse(rooting.chosen, candidate) }
}

// `best` has up to `count` of the candidates, in order, and no two are at the same node or on the
// same branch. One is only left out for one that's no worse at its own site, or if there are
// `count` that are no worse.
pub spec fn are_the_best(candidates: [Candidate], count: Int, best: [Candidate]) -> Bool {
  best.size <= count
    and (every listed in best {
      any candidate in candidates { identical(listed, candidate) }
    })
    and (every later in 0..best.size {
      every earlier in 0..later {
        is_no_worse(best[earlier], best[later])
          and not is_same_site(best[earlier].position, best[later].position)
      }
    })
    and every candidate in candidates {
      (any listed in best {
        is_same_site(listed.position, candidate.position) and is_no_worse(listed, candidate)
      }) or (best.size == count and every listed in best { is_no_worse(listed, candidate) })
    }
}

// That no score is NaN is only tested. One that was would come last.
pub spec fn is_no_worse(one: Candidate, other: Candidate) -> Bool {
  one.score <= other.score or other.score.is_nan()
}

pub spec fn is_same_site(one: Position, other: Position) -> Bool {
  match one {
    :at_node(node) => other is :at_node(other_node) and other_node == node
    :on_branch(number, _) => other is :on_branch(other_number, _) and other_number == number
  }
}
