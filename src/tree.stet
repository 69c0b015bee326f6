// An unrooted tree with branch lengths, and the user's data on its nodes and branches.
import ../reroot { TreeError }
import ./ruled_out { ruled_out }
import ./walk { Branch, Walk, degree, is_cut_off, is_on_loop, is_tree, is_walk, walk_from }

// A point this close to a node, as a share of the lengths that placed it, is taken to be the node.
// Otherwise paths of 0.1 + 0.2 and 0.3 would have their middle on a sliver made by rounding.
pub const rounding_slack = 1e-12

// With this much room, no path's length can overflow, however its sum is rounded.
pub const max_total_length = F64.max_value() / 2.0

pub fn is_usable_length(length: F64) -> Bool { length >= 0.0 and length.is_finite() }

// Nodes and branches are numbered by their places in these lists. A leaf is a node with one branch.
pub type Tree<Value: Owned, Label: Owned> {
  pub readonly nodes: List<Value>,
  pub readonly branches: List<Branch<Label>>,
  // A walk from node 0, which is only an order to visit the nodes in, and says nothing of a root.
  internal readonly walk: Walk,
}
  // This follows from the claims below, but generic code needs a `where` (see ruled_out.stet).
  where walk.is_within(nodes.size, branches.size),
    branches.all(branch => branch.is_within(nodes.size))
  claim @branches.size > 0 and is_tree(@nodes.size, @branches)
  claim is_walk(0, @nodes.size, @branches, @walk)
  claim every branch in @branches { branch.length >= 0.0 and branch.length.is_finite() }

pub fn Tree.new(take nodes: List<Value>, take branches: List<Branch<Label>>) -> Tree<Value, Label>
    fails TreeError {
  // What can be rooted is accepted, just as it was given, and nothing else is.
  claim succeeds
    == (branches.size > 0 and is_tree(nodes.size, branches) and has_usable_lengths(branches))
  claim if succeeds {
    identical(result.nodes, old nodes) and identical(result.branches, old branches)
  }

  claim if fails error { is_fair_blame(nodes.size, branches, error) }

  if branches.is_empty() { fail TreeError.no_branches }
  var total_length = 0.0
  for number, branch in branches {
    // The total is the one that the claims speak of, rounding and all.
    invariant identical(total_length, length_of(branches, number))

    if not branch.is_within(nodes.size) { fail TreeError.unknown_end(number) }
    if not is_usable_length(branch.length) { fail TreeError.bad_length(number) }
    total_length += branch.length
  }

  if total_length > max_total_length { fail TreeError.too_long }

  walk = walk_from(0, nodes.size, branches) catch e {
    match e {
      :not_connected(node) => fail TreeError.not_connected(node)
      :closes_loop(branch) => fail TreeError.closes_loop(branch)
    }
  }

  if not walk.is_within(nodes.size, branches.size) { ruled_out() }
  Tree { nodes, branches, walk }
}

// The branch or the node that a refusal names has the fault that it's said to have.
spec fn is_fair_blame<Label: Owned>(
  node_count: Int,
  branches: [Branch<Label>],
  error: TreeError,
) -> Bool {
  match error {
    :no_branches => branches.is_empty()
    :unknown_end(number) => branches.get(number) is some(branch)
      and not (0 <= branch.from < node_count and 0 <= branch.to < node_count)
    :bad_length(number) => branches.get(number) is some(branch)
      and not (branch.length >= 0.0 and branch.length.is_finite())
    :too_long => length_of(branches, branches.size) > F64.max_value() / 2.0
    :not_connected(node) => is_cut_off(node_count, branches, 0, node)
    :closes_loop(number) => is_on_loop(node_count, branches, number)
  }
}

spec fn has_usable_lengths<Label: Owned>(branches: [Branch<Label>]) -> Bool {
  (every branch in branches { branch.length >= 0.0 and branch.length.is_finite() })
    and not (length_of(branches, branches.size) > F64.max_value() / 2.0)
}

// The total length of the first `count` branches.
spec fn length_of<Label: Owned>(branches: [Branch<Label>], count: Int) -> F64 {
  require 0 <= count <= branches.size

  if count == 0 { 0.0 } else { length_of(branches, count - 1) + branches[count - 1].length }
}

pub fn Tree.is_leaf(self, node: Int) -> Bool {
  require 0 <= node < @nodes.size

  claim result == (degree(@branches, node) == 1)

  @walk.touching[node].size == 1
}
