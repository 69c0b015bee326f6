// Picks the root and its runners-up from a list of scored positions.
import ./rooted { Position, Rooted, rehang }
import ./rules { is_rehung }
import ./tree { Tree }

// A possible root. A lower score is better, and each way of rooting says what its score measures.
pub data Candidate { position: Position, score: F64 }

pub data Rooting<Value: Owned, Label: Owned> {
  // The tree, hung from the chosen position.
  tree: Rooted<Value, Label>,
  chosen: Candidate,
  // The next best roots, best first. Their positions are in the unrooted tree.
  alternatives: List<Candidate>,
}

pub fn choose<Value: Owned + Copy, Label: Owned + Copy>(
  tree: Tree<Value, Label>,
  take candidates: List<Candidate>,
  alternatives: Size,
) -> Rooting<Value, Label> {
  require not candidates.is_empty()

  claim is_rehung(tree, result.chosen.position, result.tree)

  var ranked = best_distinct(candidates, alternatives + 1)
  chosen = ranked.remove(0)
  Rooting { tree: rehang(tree, chosen.position), chosen, alternatives: ranked }
}

// Branches that meet at a node may each propose it, and it's listed only once. Ties keep their
// order.
fn best_distinct(take candidates: List<Candidate>, count: Int) -> List<Candidate> {
  candidates.sort_by(candidate => candidate.score)
  var best = List<Candidate>(), listed_nodes = Set<Int>()
  for candidate in candidates {
    if best.size == count { break }
    if candidate.position is :at_node(node) {
      if listed_nodes.has(node) { continue }
      listed_nodes.add(node)
    }

    best.push(candidate)
  }

  best
}
