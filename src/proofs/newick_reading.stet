// The terms for what removing a top does, and why a draft is always a tree.
part of newick_reading

spec fn are_two_labels(one: Str, other: Str) -> Bool { one != "" and other != "" and one != other }

// Only the top is gone. Its two branches are one, and the others keep their lengths and labels.
spec fn is_without_top(before: Draft, second: Int, after: Draft) -> Bool {
  0 < second < before.branches.size
    and after.names == before.names[1..]
    and after.branches.size == before.branches.size - 1
    and every number, branch in before.branches {
      kept = after.branches[number_without_top(number, second)]
      if number == 0 or number == second {
        identical(kept.length, before.branches[0].length + before.branches[second].length)
          and (branch.label == "" or branch.label == kept.label)
          and (kept.label == before.branches[0].label
            or kept.label == before.branches[second].label)
      } else {
        identical(kept.length, branch.length) and kept.label == branch.label
      }
    }
}

spec fn number_without_top(number: Int, second: Int) -> Int {
  if number == 0 { second - 1 } else { number - 1 }
}

// `is_left` gives each node a side, and the branch `cut` is the only one between the two.
spec fn divides(branches: [Branch<Text>], cut: Int, is_left: [Bool]) -> Bool {
  is_left.size == branches.size + 1 and every number, branch in branches {
    (is_left.get(branch.from) != is_left.get(branch.to)) == (number == cut)
  }
}

proof fn makes_a_tree(branches: [Branch<Text>]) {
  require leads_down(branches)

  claim is_tree(branches.size + 1, branches)

  prove every is_left: List<Bool> {
    if is_left.size == branches.size + 1 and has_no_crossing(branches, is_left) {
      every side in is_left { side == is_left[0] }
    }
  } by {
    prove every node, side in is_left { side == is_left[0] } by {
      shares_side_of_top(branches, is_left, node)
    }
  }
}

proof fn shares_side_of_top(branches: [Branch<Text>], is_left: [Bool], node: Int) {
  require leads_down(branches), has_no_crossing(branches, is_left)
  require 0 <= node < is_left.size, is_left.size == branches.size + 1

  claim is_left[node] == is_left[0]
  decreases node

  if node > 0 {
    shares_side_of_top(branches, is_left, branches[node - 1].from)
  }
}
