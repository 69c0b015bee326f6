// Scores a root by its distance from the farthest leaf, which is lowest at the middle of the
// longest path.
import ./balance { Balanced, balanced_candidates }
import ./ranking { Candidate }
import ./rules { are_roots, covers_every_branch }
import ./sides { Group, Summary }
import ./tree { Tree }

type Reach { farthest: F64 }

Reach is Summary {
  spec fn count_of(self, _group: Group) -> Int { 0 }
  fn joined(self, other: Reach) -> Reach { Reach { farthest: max(@farthest, other.farthest) } }
  fn moved(self, length: F64) -> Reach { Reach { farthest: @farthest + length } }
}

Reach is Balanced {
  fn depth(self) -> F64 { @farthest }
  fn score(self) -> F64 { @farthest }
}

pub fn candidates<Value: Owned, Label: Owned>(tree: Tree<Value, Label>) -> List<Candidate> {
  claim are_roots(tree, result) and covers_every_branch(tree, result) and not result.is_empty()

  // No length is negative, so a reach of 0 changes nothing that it's joined to.
  balanced_candidates(tree, empty: Reach { farthest: 0.0 }, leaf: Reach { farthest: 0.0 })
}
