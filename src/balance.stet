// Finds the point on each branch where the leaves on its two sides are equally deep.
import ../reroot { Position }
import ./cuts { sides_add_up }
import ./ranking { Candidate }
import ./rooted { point_on }
import ./rules { are_roots, covers_every_branch }
import ./sides { Group, Sides, Summary, can_join, counted, summarize }
import ./tree { Tree, rounding_slack }

// A summary whose score is lowest where the two sides' depths are equal, and grows from there.
pub trait Balanced {
  depth(self) -> F64
  score(self) -> F64
}

// Returns the best root on each branch, or both ends of a branch that's too short to tell them
// apart. `empty` summarizes no leaves, and `leaf` one at depth 0.
pub fn balanced_candidates<Value: Owned, Label: Owned, S: Summary + Balanced + Plain>(
  tree: Tree<Value, Label>,
  empty: S,
  leaf: S,
) -> List<Candidate> {
  proved require every group: Group {
    empty.count_of(group) == 0 and 0 <= leaf.count_of(group) <= 1
  }

  claim are_roots(tree, result) and covers_every_branch(tree, result)
  claim not result.is_empty()

  alone = List.filled_by(tree.nodes.size, node => if tree.is_leaf(node) { leaf } else { empty })
  var candidates = List<Candidate>()
  for number, side in summarize(tree, empty, alone) {
    branch = tree.branches[number]
    prove can_join(side.from, side.to) by {
      // In each group, the two sides together have each leaf once.
      sides_add_up(tree, counted(alone, :marked), number)

      // So neither sum can be more than the number of nodes.
      sides_add_up(tree, counted(alone, :unmarked), number)
    }

    // This may be past either end, but never past a leaf, since the depth on that side is 0.
    distance = (branch.length + (side.to.depth() - side.from.depth())) / 2.0
    slack = (side.from.depth() + branch.length + side.to.depth()) * rounding_slack
    is_at_from = distance <= slack and not tree.is_leaf(branch.from)
    is_at_to = branch.length - distance <= slack and not tree.is_leaf(branch.to)

    if is_at_from {
      candidates.push(scored(:at_node(branch.from), side, 0.0, branch.length))
    }

    if is_at_to {
      candidates.push(scored(:at_node(branch.to), side, branch.length, 0.0))
    }

    if not is_at_from and not is_at_to {
      candidates.push(
        scored(point_on(tree, number, distance), side, distance, branch.length - distance)
      )
    }
  }

  candidates
}

// The position is `near` from its branch's `from` end, and `far` from the other.
fn scored<S: Summary + Balanced + Plain>(
  position: Position,
  side: Sides<S>,
  near: F64,
  far: F64,
) -> Candidate {
  proved require can_join(side.from, side.to)

  claim identical(result.position, position)

  Candidate { position, score: side.from.moved(near).joined(side.to.moved(far)).score() }
}
