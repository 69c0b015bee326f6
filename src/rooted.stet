// Hangs a tree from a given position.
//
// A branch keeps its number, length and label, and only its direction is worked out. So no label
// is ever handed from one node to another, which is how rerooting usually misplaces them.
part proofs/rooted

import ../reroot { Position }
import ./ruled_out { ruled_out }
import ./rules {
  hangs_from_root, is_rehung, is_root, joins, lists_children, lists_parents_first, shares_length,
}
import ./tree { Tree }
import ./walk {
  Branch, Walk, degree, has_a_branch, has_ends, is_rising, is_tree, is_walk,
  stays_a_tree_when_split, walk_from,
}

pub data RootedNode<Value: Owned> {
  // This is none only for a root that was added to split a branch.
  value: Value?,
  // The branch to its parent, which is none only for the root.
  above: Int?,
  // The branches to its children, by rising number.
  below: List<Int>,
  // How many branches lie between it and the root.
  level: Int,
}

pub data RootedBranch<Label: Owned> {
  parent: Int,
  child: Int,
  length: F64,
  label: Label,
  // Its number in the unrooted tree, which the two parts of a split branch share.
  original: Int,
}

// Nodes and branches have the numbers that they had in the unrooted tree. If a branch was split,
// the root is an extra node at the end, and the part on the `to` side is an extra branch.
pub data Rooted<Value: Owned, Label: Owned> {
  root: Int,
  nodes: List<RootedNode<Value>>,
  branches: List<RootedBranch<Label>>,
  // Every node, each followed directly by all that hang below it.
  preorder: List<Int>,
}

// Returns each node's distance from the root, by the node's number.
pub fn Rooted.depths(self) -> List<F64> {
  // Its fields are yours to change, but a tree that's as this package made it never panics here.
  claim before has_broken_links() { not (hangs_from_root(self) and lists_parents_first(self)) }
  claim result.size == @nodes.size
  claim if hangs_from_root(self) and lists_parents_first(self) {
    result[@root] == 0.0 and every branch in @branches {
      identical(result[branch.child], result[branch.parent] + branch.length)
    }
  }

  var depths = List.filled(@nodes.size, 0.0)
  for place, node in @preorder {
    invariant depths.size == @nodes.size
    invariant if hangs_from_root(self) and lists_parents_first(self) {
      depths[@root] == 0.0 and every branch in @branches {
        if @preorder[..place].has(branch.child) {
          identical(depths[branch.child], depths[branch.parent] + branch.length)
        }
      }
    }

    number = (@nodes.get(node) else has_broken_links()).above else continue
    above = @branches.get(number) else has_broken_links()
    depths[node] = (depths.get(above.parent) else has_broken_links()) + above.length
  }

  depths
}

fn has_broken_links() -> never {
  panic("this tree was edited to name a node or a branch that it doesn't have")
}

// A leaf can't be the root, since it would stop being a leaf.
pub fn can_root_at<Value: Owned, Label: Owned>(
  tree: Tree<Value, Label>,
  position: Position,
) -> Bool {
  claim result == is_root(tree, position)

  match position {
    :at_node(node) => 0 <= node < tree.nodes.size and not tree.is_leaf(node)
    :on_branch(number, distance) => {
      tree.branches.get(number) is some(branch) and 0.0 <= distance <= branch.length
    }
  }
}

// Returns a point that the package has worked out, in floats, to be on the branch. The prover can't
// follow sums of lengths, so that's checked here.
pub fn point_on<Value: Owned, Label: Owned>(
  tree: Tree<Value, Label>,
  number: Int,
  distance: F64,
) -> Position {
  proved require 0 <= number < tree.branches.size

  claim result is :on_branch(branch, at) and branch == number and identical(at, distance)
  claim is_root(tree, result)

  length = (tree.branches.get(number) else ruled_out()).length
  if not (0.0 <= distance <= length) { missed_its_branch() }
  :on_branch(number, distance)
}

fn missed_its_branch() -> never { panic("a point that was worked out isn't on its branch") }

pub fn rehang<Value: Owned + Copy, Label: Owned + Copy>(
  tree: Tree<Value, Label>,
  position: Position,
) -> Rooted<Value, Label> {
  proved require is_root(tree, position)

  claim is_rehung(tree, position, result)

  var values = tree.nodes.map(value => some(value)), branches = copy tree.branches
  var originals = List.filled_by(branches.size, number => number)
  root = match position {
    :at_node(node) => {
      proof has_a_branch(tree.nodes.size, tree.branches, node)
      node
    }
    :on_branch(number, distance) => {
      added = values.size
      values.push(none)
      originals.push(number)
      split(edit branches, number, distance, added)
      proof stays_a_tree_when_split(added, tree.branches, number, branches)
      added
    }
  }

  hang_from(root, values, branches, originals)
}

// A `proved require` can't call `is_finite` or `max_value` (see ruled_out.stet).
const largest_float = F64.max_value()

// Puts the node `middle` on a branch. Both parts get the label, since both divide the leaves as the
// whole branch did.
fn split<Label: Owned + Copy>(
  edit branches: List<Branch<Label>>,
  number: Int,
  distance: F64,
  middle: Int,
) {
  proved require 0 <= number < branches.size
  proved require 0.0 <= distance <= branches[number].length <= largest_float

  claim every node in 0..middle + 1 {
    degree(branches, node) == degree(old branches, node) + if node == middle { 2 } else { 0 }
  }

  whole = branches.get(number) else ruled_out()
  (near, far) = split_length(whole.length, distance)
  branches[number] = Branch { ..whole, to: middle, length: near }
  branches.push(Branch { ..whole, from: middle, length: far })
}

// Returns two lengths whose sum is `length`, with no rounding. `distance` and `length - distance`
// wouldn't do, since that subtraction may round. But it can only round if `far` is at least half of
// `length`, and then subtracting `far` is exact (Sterbenz's lemma).
fn split_length(length: F64, distance: F64) -> (F64, F64) {
  proved require 0.0 <= distance <= length <= largest_float

  claim shares_length(length, distance, result.0, result.1)
  tested claim result.0 + result.1 == length

  far = length - distance
  (length - far, far)
}

fn hang_from<Value: Owned + Copy, Label: Owned + Copy>(
  root: Int,
  values: [Value?],
  branches: [Branch<Label>],
  originals: [Int],
) -> Rooted<Value, Label> {
  proved require originals.size == branches.size
  proved require 0 <= root < values.size and is_tree(values.size, branches)

  claim result.root == root and hangs_from_root(result) and lists_children(result)
  claim lists_parents_first(result)
  claim every number, node in result.nodes {
    node.below.size == degree(branches, number) - if number == root { 0 } else { 1 }
  }

  claim result.nodes.size == values.size and result.branches.size == branches.size
  claim every number, value in values { identical(result.nodes[number].value, value) }
  claim every number, branch in branches {
    kept = result.branches[number]
    joins(kept, branch.from, branch.to)
      and identical(kept.length, branch.length)
      and identical(kept.label, branch.label)
      and originals.get(number) == kept.original
  }

  walk = walk_from(root, values.size, branches) catch _ { ruled_out() }
  spec whole_walk = walk
  rooted = Rooted {
    root,
    nodes: hung_nodes(values, walk),
    branches: turned_branches(branches, originals, walk),
    preorder: walk.order,
  }

  proof follows_from_the_walk(branches, whole_walk, rooted)
  rooted
}

fn hung_nodes<Value: Owned + Copy>(values: [Value?], walk: Walk) -> List<RootedNode<Value>> {
  proved require walk.above.size == values.size
    and walk.touching.size == values.size
    and walk.levels.size == values.size

  claim result.size == values.size
  claim every number, node in result {
    identical(node.value, values[number]) and is_hung(walk, number, node)
  }

  var nodes = List<RootedNode<Value>>()
  nodes.reserve(values.size)
  for node, value in values {
    above = walk.above.get(node) else ruled_out()
    touching = walk.touching.get(node) else ruled_out()
    level = walk.levels.get(node) else ruled_out()
    below = touching.filter(number => above != number)
    nodes.push(RootedNode { value, above, below, level })
  }

  nodes
}

fn turned_branches<Label: Owned + Copy>(
  branches: [Branch<Label>],
  originals: [Int],
  walk: Walk,
) -> List<RootedBranch<Label>> {
  proved require originals.size == branches.size and has_ends(walk.above.size, branches)

  claim result.size == branches.size
  claim every number, turned in result {
    is_turned(walk, number, branches[number], turned)
      and identical(turned.length, branches[number].length)
      and identical(turned.label, branches[number].label)
      and turned.original == originals[number]
  }

  var turned = List<RootedBranch<Label>>()
  turned.reserve(branches.size)
  for number, branch in branches {
    above = walk.above.get(branch.to) else ruled_out()
    child = if above == number { branch.to } else { branch.from }
    turned.push(RootedBranch {
      parent: branch.other_end(child),
      child,
      length: branch.length,
      label: branch.label,
      original: originals.get(number) else ruled_out(),
    })
  }

  turned
}
