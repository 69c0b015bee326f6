// This file is only here for its proofs. It shows that what the four ways of rooting claim is
// enough to keep a label's meaning.
import ./reroot { Position, Rooted, Tree }
import ./src/rules { is_rehung }

// `is_left` gives each node a side, and the branch `cut` is the only one between the two. In a
// tree, those sides are the two pieces that cutting the branch would leave.
pub spec fn divides(tree: Tree<Text, Text>, cut: Int, is_left: [Bool]) -> Bool {
  is_left.size == tree.nodes.size and every number, branch in tree.branches {
    is_only_crossing(branch.from, branch.to, number == cut, is_left)
  }
}

pub spec fn divides_rooted(rooted: Rooted<Text, Text>, cut: Int, is_left: [Bool]) -> Bool {
  is_left.size == rooted.nodes.size and every number, branch in rooted.branches {
    is_only_crossing(branch.parent, branch.child, number == cut, is_left)
  }
}

spec fn is_only_crossing(one: Int, other: Int, is_cut: Bool, is_left: [Bool]) -> Bool {
  0 <= one < is_left.size
    and 0 <= other < is_left.size
    and (is_left[one] != is_left[other]) == is_cut
}

// Any branch of a rehung tree has the label of an original one, and leaves every original node on
// the side where that one left it.
pub proof fn a_label_divides_the_same_nodes(
  tree: Tree<Text, Text>,
  position: Position,
  rooted: Rooted<Text, Text>,
  number: Int,
  is_left: [Bool],
) {
  require is_rehung(tree, position, rooted), 0 <= number < rooted.branches.size
  require divides(tree, rooted.branches[number].original, is_left)

  claim tree.branches.get(rooted.branches[number].original) is some(original)
    and original.label == rooted.branches[number].label
  claim divides_rooted(rooted, number, with_root(tree, position, number, is_left))

  // The branch stands for the one with its number, unless it was added by a split.
  spec source = if position is :on_branch(split, _) and number == tree.branches.size {
    split
  } else {
    number
  }

  prove tree.branches[source].label == rooted.branches[number].label
    and rooted.branches[number].original == source
}

// A root that splits a branch is on the side of its `from` end, unless the cut is between the two.
pub spec fn with_root(
  tree: Tree<Text, Text>,
  position: Position,
  cut: Int,
  is_left: [Bool],
) -> [Bool] {
  :on_branch(split, _) = position else return is_left
  branch = tree.branches.get(split) else return is_left
  is_left + [is_left.get(if cut == split { branch.to } else { branch.from }) == true]
}
