// Why a draft is always a tree.
part of newick_reading

proof fn makes_a_tree(branches: [Branch<Text>]) {
  require leads_down(branches)

  claim is_tree(branches.size + 1, branches)

  prove every is_left: List<Bool> {
    if is_left.size == branches.size + 1 and has_no_crossing(branches, is_left) {
      every side in is_left { side == is_left[0] }
    }
  } by {
    prove every node, side in is_left { side == is_left[0] } by {
      shares_side_of_top(branches, is_left, node)
    }
  }
}

proof fn shares_side_of_top(branches: [Branch<Text>], is_left: [Bool], node: Int) {
  require leads_down(branches), has_no_crossing(branches, is_left)
  require 0 <= node < is_left.size, is_left.size == branches.size + 1

  claim is_left[node] == is_left[0]
  decreases node

  if node > 0 {
    shares_side_of_top(branches, is_left, branches[node - 1].from)
  }
}
