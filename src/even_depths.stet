// Scores a root by the standard deviation of its distances to the leaves.
//
// Along one branch, the leaves of each side move together, so only the gap between the two sides'
// means changes. The deviation is lowest where that gap is smallest.
import ./balance { Balanced, balanced_candidates }
import ./ranking { Candidate }
import ./rules { are_roots, covers_every_branch }
import ./sides { Group, Summary }
import ./tree { Tree }

// Sums of squares would be quicker, but they cancel when depths are nearly even, which is just the
// case that matters, and they overflow long before the lengths do.
type Spread { count: Int, mean: F64, deviation: F64 }

Spread is Summary {
  // No leaf is marked.
  spec fn count_of(self, group: Group) -> Int {
    if group == :unmarked { @count } else { 0 }
  }

  // The whole's variance is the weighted mean of the parts' variances, plus that of their means.
  fn joined(self, other: Spread) -> Spread {
    if @count == 0 { return other }
    if other.count == 0 { return self }
    count = @count + other.count
    share = F64(@count) / F64(count)
    other_share = F64(other.count) / F64(count)
    gap = other.mean - @mean
    within = (@deviation * share.sqrt()).hypot(other.deviation * other_share.sqrt())
    between = gap * (share * other_share).sqrt()
    Spread { count, mean: @mean + gap * other_share, deviation: within.hypot(between) }
  }

  fn moved(self, length: F64) -> Spread { Spread { ..self, mean: @mean + length } }
}

Spread is Balanced {
  fn depth(self) -> F64 { @mean }
  fn score(self) -> F64 { @deviation }
}

pub fn candidates<Value: Owned, Label: Owned>(tree: Tree<Value, Label>) -> List<Candidate> {
  claim are_roots(tree, result) and covers_every_branch(tree, result) and not result.is_empty()

  empty = Spread { count: 0, mean: 0.0, deviation: 0.0 }
  balanced_candidates(tree, empty, leaf: Spread { ..empty, count: 1 })
}
