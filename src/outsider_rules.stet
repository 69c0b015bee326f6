// The terms that the claims about outsiders are written in. An outsider is a leaf that was named,
// an insider is any other leaf, and an intruder is an insider on the outsiders' side of a branch.
import ../reroot { Intrusion, OutsiderError, Position }
import ./cuts { are_apart, count_beyond, divide_alike }
import ./ranking { Candidate }
import ./rooted { Rooted }
import ./rules { hangs_from_root }
import ./stretches { is_root_on }
import ./tree { Tree }
import ./walk { degree }

// Says of each node whether it's a leaf with one of the names.
pub spec fn named_leaves<Value: Owned, Label: Owned>(
  tree: Tree<Value, Label>,
  names: [Str],
  name_of: fn(Value) -> Text,
) -> [Bool] {
  range_list(0, tree.nodes.size)
    .map(node => degree(tree.branches, node) == 1 and names.has(name_of(tree.nodes[node])))
}

// Says of each node whether it's an insider.
pub spec fn insider_leaves<Value: Owned, Label: Owned>(
  tree: Tree<Value, Label>,
  is_outsider: [Bool],
) -> [Bool] {
  range_list(0, is_outsider.size)
    .map(node => degree(tree.branches, node) == 1 and not is_outsider[node])
}

// The root has two children. All the outsiders hang below one, and all the insiders below the
// other.
pub spec fn hangs_apart<Value: Owned, Label: Owned>(
  rooted: Rooted<Value, Label>,
  is_outsider: [Bool],
) -> Bool {
  hangs_from_root(rooted)
    and rooted.nodes[rooted.root].below.size == 2
    and every one, node in rooted.nodes {
      every other, other_node in rooted.nodes {
        if node.below.is_empty() and other_node.below.is_empty() {
          (top_branch(rooted, one) == top_branch(rooted, other))
            == (is_outsider.get(one) == is_outsider.get(other))
        }
      }
    }
}

// The last branch on the way up from a node to the root.
pub spec fn top_branch<Value: Owned, Label: Owned>(
  rooted: Rooted<Value, Label>,
  node: Int,
) -> Int? {
  opaque

  require hangs_from_root(rooted), 0 <= node < rooted.nodes.size
  decreases rooted.nodes[node].level

  above = try rooted.nodes[node].above
  top_branch(rooted, rooted.branches[above].parent) else above
}

// The branch `cut` of the unrooted tree has the outsiders on one side, and the insiders on the
// other.
pub spec fn sets_apart<Value: Owned, Label: Owned>(
  tree: Tree<Value, Label>,
  cut: Int,
  is_outsider: [Bool],
) -> Bool {
  every one in 0..is_outsider.size {
    every other in 0..is_outsider.size {
      if degree(tree.branches, one) == 1 and degree(tree.branches, other) == 1 {
        are_apart(tree, cut, one, other) == (is_outsider[one] != is_outsider[other])
      }
    }
  }
}

// A root at the position divides the leaves as the branch `number` does.
pub spec fn represents_branch<Value: Owned, Label: Owned>(
  tree: Tree<Value, Label>,
  position: Position,
  number: Int,
) -> Bool {
  any cut in 0..tree.branches.size {
    is_root_on(tree, position, cut) and divide_alike(tree, cut, number)
  }
}

// The position is on a branch that sets the outsiders apart.
pub spec fn is_beside<Value: Owned, Label: Owned>(
  tree: Tree<Value, Label>,
  position: Position,
  is_outsider: [Bool],
) -> Bool {
  any cut in 0..tree.branches.size {
    is_root_on(tree, position, cut) and sets_apart(tree, cut, is_outsider)
  }
}

// Each candidate is on a branch, and its score is how many leaves that puts on the wrong side.
pub spec fn have_true_scores<Value: Owned, Label: Owned>(
  tree: Tree<Value, Label>,
  candidates: [Candidate],
  is_outsider: [Bool],
) -> Bool {
  every candidate in candidates {
    any cut in 0..tree.branches.size {
      is_root_on(tree, candidate.position, cut)
        and candidate.score == F64(misplaced_by(tree, cut, is_outsider))
    }
  }
}

// The outsiders on one side of the branch `cut` and the insiders on the other, whichever way is
// fewer.
pub spec fn misplaced_by<Value: Owned, Label: Owned>(
  tree: Tree<Value, Label>,
  cut: Int,
  is_outsider: [Bool],
) -> Int {
  require 0 <= cut < tree.branches.size

  ends = tree.branches[cut]
  is_insider = insider_leaves(tree, is_outsider)
  min(
    count_beyond(tree, is_outsider, ends.from, cut) + count_beyond(tree, is_insider, ends.to, cut),
    count_beyond(tree, is_outsider, ends.to, cut) + count_beyond(tree, is_insider, ends.from, cut),
  )
}

// Some leaf has this name.
pub spec fn is_known<Value: Owned, Label: Owned>(
  tree: Tree<Value, Label>,
  name: Str,
  name_of: fn(Value) -> Text,
) -> Bool {
  any node, value in tree.nodes { degree(tree.branches, node) == 1 and name_of(value) == name }
}

// There are outsiders and insiders, and only leaves are outsiders.
pub spec fn has_both_kinds<Value: Owned, Label: Owned>(
  tree: Tree<Value, Label>,
  is_outsider: [Bool],
) -> Bool {
  is_outsider.size == tree.nodes.size
    and (every node, is_so in is_outsider {
      if is_so { degree(tree.branches, node) == 1 }
    })
    and is_outsider.has(true)
    and insider_leaves(tree, is_outsider).has(true)
}

// The reason that's given for a refusal is true.
pub spec fn is_fair_refusal<Value: Owned, Label: Owned>(
  tree: Tree<Value, Label>,
  names: [Str],
  name_of: fn(Value) -> Text,
  error: OutsiderError,
) -> Bool {
  is_outsider = named_leaves(tree, names, name_of)
  match error {
    :no_outsiders => names.is_empty()
    :only_outsiders => not insider_leaves(tree, is_outsider).has(true)
    :unknown_names(unknown) => not unknown.is_empty()
      and (every name in unknown { names.has(name) and not is_known(tree, name, name_of) })
      and every name in names { is_known(tree, name, name_of) or unknown.has(name) }
    :intruders(intrusion) => is_least_intrusion(tree, is_outsider, intrusion)
      and intrusion.names.size == intrusion.leaves.size
      and (every index, leaf in intrusion.leaves {
        tree.nodes.get(leaf) is some(value)
          and degree(tree.branches, leaf) == 1
          and intrusion.names[index] == name_of(value)
          and not names.has(name_of(value))
      })
      and every cut in 0..tree.branches.size { not sets_apart(tree, cut, is_outsider) }
  }
}

// The intrusion's position is on a branch that has all the outsiders on one side. Its leaves are
// all the insiders on that side, and no such branch has fewer.
pub spec fn is_least_intrusion<Value: Owned, Label: Owned>(
  tree: Tree<Value, Label>,
  is_outsider: [Bool],
  intrusion: Intrusion,
) -> Bool {
  not intrusion.leaves.is_empty()
    and (any cut in 0..tree.branches.size {
      is_root_on(tree, intrusion.position, cut)
        and keeps_together(tree, cut, is_outsider)
        and intrusion.leaves == intruders_at(tree, cut, is_outsider)
    })
    and every cut in 0..tree.branches.size {
      if keeps_together(tree, cut, is_outsider) {
        intrusion.leaves.size <= intruders_at(tree, cut, is_outsider).size
      }
    }
}

// All the outsiders are on one side of the branch `cut`.
pub spec fn keeps_together<Value: Owned, Label: Owned>(
  tree: Tree<Value, Label>,
  cut: Int,
  is_outsider: [Bool],
) -> Bool {
  first = is_outsider.find(true) else 0
  every node, is_so in is_outsider { not (is_so and are_apart(tree, cut, first, node)) }
}

// The insiders on the first outsider's side of the branch `cut`, in rising order.
pub spec fn intruders_at<Value: Owned, Label: Owned>(
  tree: Tree<Value, Label>,
  cut: Int,
  is_outsider: [Bool],
) -> [Int] {
  range_list(0, is_outsider.size).filter(node => intrudes(tree, cut, is_outsider, node))
}

pub spec fn intrudes<Value: Owned, Label: Owned>(
  tree: Tree<Value, Label>,
  cut: Int,
  is_outsider: [Bool],
  node: Int,
) -> Bool {
  first = is_outsider.find(true) else 0
  degree(tree.branches, node) == 1
    and is_outsider.get(node) == false
    and not are_apart(tree, cut, first, node)
}
