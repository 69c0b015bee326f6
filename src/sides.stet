// Summarizes the leaves on each side of every branch, in time proportional to the tree's size. That
// lets each branch be scored as a root without hanging the tree from it.
part proofs/sides

import ./cuts {
  branches_add_up, count_around, count_beyond, more_branches_count_more, sides_add_up,
}
import ./tree { Tree }
import ./walk { touches }

// A way of rooting may mark some of the leaves, to have them counted apart from the rest.
pub type Group = marked | unmarked

// What's known of a set of leaves, as seen from one point.
pub trait Summary {
  // How many of the leaves are in the group, or 0 if the summary doesn't count them. Claims use
  // this to say that each leaf is summarized once, on its own side.
  spec count_of(self, group: Group) -> Int

  // The summary of both sets, which have no leaf in common.
  joined(self, other: Self) -> Self
    proved require can_join(self, other)
    claim every group: Group {
      result.count_of(group) == @count_of(group) + other.count_of(group)
    }

  // The same leaves, seen from `length` farther away.
  moved(self, length: F64) -> Self
    claim every group: Group { result.count_of(group) == @count_of(group) }
}

// The leaves at each end of a branch, as seen from that end.
pub data Sides<S: Plain> { from: S, to: S }

// Returns the sides of each branch. `empty` is the summary of no leaves, and `alone` has that of
// each node by itself, which is empty unless it's a leaf.
pub fn summarize<Value: Owned, Label: Owned, S: Summary + Plain>(
  tree: Tree<Value, Label>,
  empty: S,
  alone: [S],
) -> List<Sides<S>> {
  require alone.size == tree.nodes.size
  proved require counts_one_at_most(alone)
  proved require every group: Group { empty.count_of(group) == 0 }

  claim result.size == tree.branches.size
  claim every number, branch in tree.branches {
    is_counted(tree, alone, result, number, branch.from)
      and is_counted(tree, alone, result, number, branch.to)
  }

  walk = tree.walk
  var sides = List.filled(tree.branches.size, Sides { from: empty, to: empty })

  // Going up, each branch learns what's below it.
  for place, node in reverse walk.order {
    invariant sides.size == tree.branches.size and has_gone_up(tree, alone, sides, place)

    above = walk.above[node] else continue
    var below = alone[node]
    proof all_add_up(tree, alone, node, above)
    for index, number in walk.touching[node] {
      invariant every group: Group {
        skipped = if walk.touching[node][..index].has(above) {
          count_beyond(tree, counted(alone, group), node, above)
        } else {
          0
        }

        below.count_of(group) >= 0
          and below.count_of(group) + skipped
            == alone[node].count_of(group) + count_around(tree, counted(alone, group), node, index)
      }

      proof one_more_branch(tree, alone, node, index)
      if number != above {
        prove is_counted(tree, alone, sides, number, tree.branches[number].other_end(node))
        below = below.joined(seen_through(tree, sides, number, node))
      }
    }

    set_side(tree, edit sides, above, node, below)
  }

  // Going down, it learns the rest: what its upper node sees through the branches before and after
  // it. Subtracting one branch from a total would lose precision, and can't be done for a maximum.
  var before = List<S>()
  for place, node in walk.order {
    invariant sides.size == tree.branches.size and has_gone_down(tree, alone, sides, place)

    prove every number in walk.touching[node] {
      is_counted(tree, alone, sides, number, tree.branches[number].other_end(node))
    }

    before.clear()
    var so_far = alone[node]
    for index, number in walk.touching[node] {
      invariant before.size == index and counts_first(tree, alone, node, index, so_far)
      invariant every earlier, summary in before {
        counts_first(tree, alone, node, earlier, summary)
      }

      proof one_more_branch(tree, alone, node, index)
      before.push(so_far)
      so_far = so_far.joined(seen_through(tree, sides, number, node))
    }

    var after = empty
    for index, number in reverse walk.touching[node] {
      invariant sides.size == tree.branches.size and has_gone_down(tree, alone, sides, place)
      invariant every other in walk.touching[node] {
        is_counted(tree, alone, sides, other, tree.branches[other].other_end(node))
      }

      invariant every later in index..walk.touching[node].size {
        is_counted(tree, alone, sides, walk.touching[node][later], node)
      }

      invariant every group: Group {
        after.count_of(group) + count_around(tree, counted(alone, group), node, index)
          == count_around(tree, counted(alone, group), node, walk.touching[node].size)
      }

      proof one_more_branch(tree, alone, node, index)
      proof all_add_up(tree, alone, node, number)
      if walk.above[node] != number {
        set_side(tree, edit sides, number, node, before[index].joined(after))
      }

      after = after.joined(seen_through(tree, sides, number, node))
    }
  }

  sides
}

// The leaves that `node` reaches by way of one of its branches.
fn seen_through<Value: Owned, Label: Owned, S: Summary + Plain>(
  tree: Tree<Value, Label>,
  sides: [Sides<S>],
  number: Int,
  node: Int,
) -> S {
  require 0 <= number < tree.branches.size and sides.size == tree.branches.size

  branch = tree.branches[number]
  far_side = if node == branch.from { sides[number].to } else { sides[number].from }
  far_side.moved(branch.length)
}

fn set_side<Value: Owned, Label: Owned, S: Plain>(
  tree: Tree<Value, Label>,
  edit sides: [Sides<S>],
  number: Int,
  node: Int,
  summary: S,
) {
  require 0 <= number < tree.branches.size and sides.size == tree.branches.size

  if node == tree.branches[number].from {
    sides[number].from = summary
  } else {
    sides[number].to = summary
  }
}

// Together they count no more leaves than a list can hold.
pub spec fn can_join<S: Summary>(one: S, other: S) -> Bool {
  every group: Group {
    0 <= one.count_of(group)
      and 0 <= other.count_of(group)
      and one.count_of(group) + other.count_of(group) <= 1 << 48
  }
}

// Says of each node whether it's a leaf in the group.
pub spec fn counted<S: Summary + Plain>(alone: [S], group: Group) -> [Bool] {
  alone.map(summary => summary.count_of(group) == 1)
}

pub spec fn counts_one_at_most<S: Summary + Plain>(alone: [S]) -> Bool {
  every summary in alone {
    every group: Group { 0 <= summary.count_of(group) <= 1 }
  }
}

// The side of a branch that's at `node` counts just the leaves that the other end sees beyond it.
pub spec fn is_counted<Value: Owned, Label: Owned, S: Summary + Plain>(
  tree: Tree<Value, Label>,
  alone: [S],
  sides: [Sides<S>],
  number: Int,
  node: Int,
) -> Bool {
  tree.branches.get(number) is some(branch)
    and sides.get(number) is some(both)
    and every group: Group {
      (if node == branch.from { both.from } else { both.to }).count_of(group)
        == count_beyond(tree, counted(alone, group), branch.other_end(node), number)
    }
}
