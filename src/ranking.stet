// Picks the root and its runners-up from a list of scored positions.
import ../reroot { Position }
import ./rooted { Rooted, rehang }
import ./ruled_out { ruled_out }
import ./rules { are_roots, are_the_best, is_ranked, is_rehung }
import ./tree { Tree }

// A possible root. A lower score is better, and each way of rooting says what its score measures.
pub data Candidate { position: Position, score: F64 }

pub data Rooting<Value: Owned, Label: Owned> {
  // The tree, hung from the chosen position.
  tree: Rooted<Value, Label>,
  chosen: Candidate,
  // The next best roots, best first. Their positions are in the unrooted tree.
  alternatives: List<Candidate>,
}

pub fn choose<Value: Owned + Copy, Label: Owned + Copy>(
  tree: Tree<Value, Label>,
  take candidates: List<Candidate>,
  alternatives: Size,
) -> Rooting<Value, Label> {
  proved require not candidates.is_empty() and are_roots(tree, candidates)

  claim is_rehung(tree, result.chosen.position, result.tree)
  claim is_ranked(old candidates, alternatives, result)
  claim are_roots(tree, result.alternatives)

  var ranked = best_distinct(candidates, alternatives + 1)
  if ranked.is_empty() { ruled_out() }
  chosen = ranked.remove(0)
  Rooting { tree: rehang(tree, chosen.position), chosen, alternatives: ranked }
}

// Branches that meet at a node may each propose it, and it's listed only once. Ties keep their
// order.
fn best_distinct(take candidates: List<Candidate>, count: Int) -> List<Candidate> {
  proved require count > 0

  claim are_the_best(old candidates, count, result)
  claim result.is_empty() == (old candidates).is_empty()

  candidates.sort_by(candidate => candidate.score)
  var best = List<Candidate>(), listed = Set<Site>()
  for done, candidate in candidates {
    invariant are_the_best(candidates[..done], count, best) and (done == 0 or best.size > 0)
    invariant every site: Site {
      listed.has(site) == any other in best { site_of(other.position) == site }
    }

    if best.size == count { break }
    site = site_of(candidate.position)
    if listed.has(site) { continue }
    listed.add(site)
    best.push(candidate)
  }

  best
}

type Site = node(Int) | branch(Int)

fn site_of(position: Position) -> Site {
  match position {
    :at_node(node) => :node(node)
    :on_branch(number, _) => :branch(number)
  }
}
