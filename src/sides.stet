// Summarizes the leaves on each side of every branch, in time proportional to the tree's size. That
// lets each branch be scored as a root without hanging the tree from it.
import ./tree { Tree }

// What's known of a set of leaves, as seen from one point.
pub trait Summary {
  // The summary of both sets, which have no leaf in common.
  joined(self, other: Self) -> Self

  // The same leaves, seen from `length` farther away.
  moved(self, length: F64) -> Self
}

// The leaves at each end of a branch, as seen from that end.
pub data Sides<S: Plain> { from: S, to: S }

// Returns the sides of each branch. `empty` is the summary of no leaves, and `of_leaf` gives that
// of one leaf, seen from itself.
pub fn summarize<Value: Owned, Label: Owned, S: Summary + Plain>(
  tree: Tree<Value, Label>,
  empty: S,
  of_leaf: fn(Int) -> S,
) -> List<Sides<S>> {
  walk = tree.walk
  var sides = List.filled(tree.branches.size, Sides { from: empty, to: empty })

  // Going up, each branch learns what's below it.
  for _, node in reverse walk.order {
    above = walk.above[node] else continue
    var below = if tree.is_leaf(node) { of_leaf(node) } else { empty }
    for number in walk.touching[node] {
      if number != above {
        below = below.joined(seen_through(tree, sides, number, node))
      }
    }

    set_side(tree, edit sides, above, node, below)
  }

  // Going down, it learns the rest: what its upper node sees through the branches before and after
  // it. Subtracting one branch from a total would lose precision, and can't be done for a maximum.
  var before = List<S>()
  for node in walk.order {
    before.clear()
    var so_far = if tree.is_leaf(node) { of_leaf(node) } else { empty }
    for number in walk.touching[node] {
      before.push(so_far)
      so_far = so_far.joined(seen_through(tree, sides, number, node))
    }

    var after = empty
    for index, number in reverse walk.touching[node] {
      if walk.above[node] != number {
        set_side(tree, edit sides, number, node, before[index].joined(after))
      }

      after = after.joined(seen_through(tree, sides, number, node))
    }
  }

  sides
}

// The leaves that `node` reaches by way of one of its branches.
fn seen_through<Value: Owned, Label: Owned, S: Summary + Plain>(
  tree: Tree<Value, Label>,
  sides: [Sides<S>],
  number: Int,
  node: Int,
) -> S {
  branch = tree.branches[number]
  far_side = if node == branch.from { sides[number].to } else { sides[number].from }
  far_side.moved(branch.length)
}

fn set_side<Value: Owned, Label: Owned, S: Plain>(
  tree: Tree<Value, Label>,
  edit sides: [Sides<S>],
  number: Int,
  node: Int,
  summary: S,
) {
  if node == tree.branches[number].from {
    sides[number].from = summary
  } else {
    sides[number].to = summary
  }
}
