// Scores a root by how many leaves it puts on the wrong side, given which of them are outsiders.
// The other leaves are insiders.
part proofs/outsiders

import ../reroot { Intrusion, OutsiderError, Position }
import ./cuts {
  are_apart, count_beyond, count_is_size, count_is_zero, cut_has_two_sides, divide_alike, is_under,
  one_branch_leads_there, toward,
}
import ./outsider_rules {
  hangs_apart, has_both_kinds, have_true_scores, insider_leaves, intruders_at, intrudes, is_beside,
  is_fair_refusal, is_known, keeps_together, named_leaves, represents_branch, sets_apart,
  top_branch,
}
import ./ranking { Candidate }
import ./rooted { Rooted }
import ./ruled_out { ruled_out }
import ./rules { are_roots, hangs_from_root, is_rehung }
import ./sides { Group, Sides, Summary, counted, summarize }
import ./stretches { Stretch, is_listed, is_root_on }
import ./tree { Tree }
import ./walk { degree }

type Tally { outsiders: Size, insiders: Size }

Tally is Summary {
  // The outsiders are the marked leaves.
  spec fn count_of(self, group: Group) -> Int {
    if group == :marked { @outsiders } else { @insiders }
  }

  fn joined(self, other: Tally) -> Tally {
    Tally { outsiders: @outsiders + other.outsiders, insiders: @insiders + other.insiders }
  }

  fn moved(self, _length: F64) -> Tally { self }
}

// Returns the middle of each stretch, or fails unless one of them has a score of 0.
pub fn candidates<Value: Owned, Label: Owned>(
  tree: Tree<Value, Label>,
  names: [Str],
  name_of: fn(Value) -> Text,
) -> List<Candidate> {
  claim if succeeds { are_roots(tree, result) and not result.is_empty() }
  claim if fails error { is_fair_refusal(tree, names, name_of, error) }
  claim if succeeds {
    every name in names { is_known(tree, name, name_of) }
  }

  claim if succeeds { has_both_kinds(tree, named_leaves(tree, names, name_of)) }
  claim if succeeds {
    any candidate in result { candidate.score == 0.0 }
  }

  claim if succeeds {
    every candidate in result {
      candidate.score >= 0.0
        and if candidate.score == 0.0 {
          is_beside(tree, candidate.position, named_leaves(tree, names, name_of))
        }
    }
  }

  claim if succeeds {
    have_true_scores(tree, result, named_leaves(tree, names, name_of))
  }

  // No way to divide the leaves is left out.
  claim if succeeds {
    every number in 0..tree.branches.size {
      any candidate in result { represents_branch(tree, candidate.position, number) }
    }
  }

  is_outsider = find_outsiders(tree, names, name_of)
  sides = tally_sides(tree, is_outsider)
  places = stretches.all(tree)
  (tightest, count) = tightest_place(tree, is_outsider, sides, places)
  if count > 0 {
    leaves = intruders_behind(tree, tightest.branch, is_outsider)
    prove every cut in 0..tree.branches.size { not sets_apart(tree, cut, is_outsider) } by {
      if sets_apart(tree, cut, is_outsider) { none_intrude_if_set_apart(tree, is_outsider, cut) }
    }

    fail OutsiderError.intruders(Intrusion {
      leaves,
      names: leaves.map(leaf => name_of(tree.nodes[leaf])),
      position: tightest.middle,
    })
  }

  prove every place in places {
    if misplaced_count(sides[place.branch]) == 0 { is_beside(tree, place.middle, is_outsider) }
  } by {
    read_tally(tree, is_outsider, place.branch, sides[place.branch])
  }

  scored(sides, places)
}

fn scored(sides: [Sides<Tally>], places: [Stretch]) -> List<Candidate> {
  proved require every place in places { 0 <= place.branch < sides.size }

  claim result.size == places.size
  claim every index, place in places {
    identical(result[index].position, place.middle)
      and result[index].score == F64(misplaced_count(sides[place.branch]))
      and result[index].score >= 0.0
      and (result[index].score == 0.0) == (misplaced_count(sides[place.branch]) == 0)
  }

  places.map(place => Candidate {
    position: place.middle,
    score: F64(misplaced_count(sides[place.branch])),
  })
}

// Returns the stretch that has all the outsiders on one side with the fewest insiders, and how
// many those are.
fn tightest_place<Value: Owned, Label: Owned>(
  tree: Tree<Value, Label>,
  is_outsider: [Bool],
  sides: [Sides<Tally>],
  places: [Stretch],
) -> (Stretch, Int) {
  proved require every place in places { 0 <= place.branch < sides.size }
  proved require has_both_kinds(tree, is_outsider) and sides.size == tree.branches.size
  proved require every cut, side in sides {
    is_tally_of(tree, is_outsider, cut, side) and is_listed(tree, places, cut)
  }

  claim any place in places { identical(place, result.0) }
  claim intruder_count(sides[result.0.branch]) == result.1
  claim intrusion_size(tree, result.0.branch, is_outsider) == result.1
  claim every cut in 0..tree.branches.size {
    if intrusion_size(tree, cut, is_outsider) is some(size) { result.1 <= size }
  }

  prove every cut, side in sides {
    intruder_count(side) == intrusion_size(tree, cut, is_outsider)
  } by {
    read_intruders(tree, is_outsider, cut, side)
  }

  prove every cut in 0..tree.branches.size {
    any place in places {
      intruder_count(sides[place.branch]) == intrusion_size(tree, cut, is_outsider)
    }
  } by {
    if places.first_where(place => divide_alike(tree, place.branch, cut)) is some(place) {
      alike_in_intruders(tree, is_outsider, place.branch, cut)
    }
  }

  proof some_branch_keeps_together(tree, is_outsider)
  var tightest: (Stretch, Int)? = none
  for done, place in places {
    // The best so far is one of the places, with its own count.
    invariant if tightest is some((best, fewest)) {
      (any other in places { identical(other, best) })
        and intruder_count(sides[best.branch]) == fewest
    }

    invariant every other in places[..done] {
      if intruder_count(sides[other.branch]) is some(count) {
        tightest is some((_, fewest)) and fewest <= count
      }
    }

    count = intruder_count(sides.get(place.branch) else ruled_out()) else continue
    if tightest is some((_, fewest)) and fewest <= count { continue }
    tightest = (place, count)
  }

  tightest else ruled_out()
}

fn tally_sides<Value: Owned, Label: Owned>(
  tree: Tree<Value, Label>,
  is_outsider: [Bool],
) -> List<Sides<Tally>> {
  // The second line implies the first, but only the first can guard an index (see ruled_out.stet).
  require is_outsider.size == tree.nodes.size
  proved require has_both_kinds(tree, is_outsider)

  claim result.size == tree.branches.size
  claim every cut, side in result { is_tally_of(tree, is_outsider, cut, side) }

  alone = List.filled_by(tree.nodes.size, node => Tally {
    outsiders: Int(is_outsider[node]),
    insiders: Int(tree.is_leaf(node) and not is_outsider[node]),
  })

  prove counted(alone, :marked) == is_outsider
    and counted(alone, :unmarked) == insider_leaves(tree, is_outsider)
  summarize(tree, Tally { outsiders: 0, insiders: 0 }, alone)
}

// Says of each node whether it's a leaf with one of the names. There are leaves of both kinds.
fn find_outsiders<Value: Owned, Label: Owned>(
  tree: Tree<Value, Label>,
  names: [Str],
  name_of: fn(Value) -> Text,
) -> List<Bool> {
  // A user's `name_of` may have effects, and then no claim that calls it says anything. Their
  // release still needs these first two, so keep it out of them and of their invariants.
  claim if succeeds { result.size == tree.nodes.size }
  claim if succeeds { has_both_kinds(tree, result) }

  claim if succeeds { result == named_leaves(tree, names, name_of) }
  claim if succeeds {
    every name in names { is_known(tree, name, name_of) }
  }

  claim if fails error { is_fair_refusal(tree, names, name_of, error) }

  if names.is_empty() { fail OutsiderError.no_outsiders }
  wanted = Set.of(names)
  var is_outsider = List.filled(tree.nodes.size, false), found = Set<Text>(), has_insider = false
  for node, value in tree.nodes {
    // Only leaves are marked.
    invariant every other, is_so in is_outsider {
      if is_so { other < node and degree(tree.branches, other) == 1 }
    }

    // An outsider has been marked if a name has been found.
    invariant found.is_empty() or any other in 0..node { is_outsider[other] }
    invariant every other, is_so in is_outsider {
      is_so
        == (other < node
          and degree(tree.branches, other) == 1
          and names.has(name_of(tree.nodes[other])))
    }

    invariant has_insider
      == any other in 0..node { degree(tree.branches, other) == 1 and not is_outsider[other] }
    invariant every name in names {
      found.has(name) == any other in 0..node {
        degree(tree.branches, other) == 1 and name_of(tree.nodes[other]) == name
      }
    }

    if not tree.is_leaf(node) { continue }
    name = name_of(value)
    is_outsider[node] = wanted.has(name)
    if is_outsider[node] { found.add(name) } else { has_insider = true }
  }

  unknown = wanted.filter(name => not found.has(name)).map(name => Text(name))
  if not unknown.is_empty() { fail OutsiderError.unknown_names(unknown) }
  if not has_insider { fail OutsiderError.only_outsiders }
  prove found.has(names[0])
  is_outsider
}

// How many insiders share the outsiders' side, or none if there are outsiders on both sides.
fn intruder_count(side: Sides<Tally>) -> Int? {
  if side.to.outsiders == 0 {
    side.from.insiders
  } else if side.from.outsiders == 0 {
    side.to.insiders
  } else {
    none
  }
}

// Either side could be the outsiders', so this counts for the one that suits them better.
fn misplaced_count(side: Sides<Tally>) -> Int {
  min(side.from.insiders + side.to.outsiders, side.to.insiders + side.from.outsiders)
}

// Returns the insiders on the side of the branch `cut` that has all of the outsiders.
fn intruders_behind<Value: Owned, Label: Owned>(
  tree: Tree<Value, Label>,
  cut: Int,
  is_outsider: [Bool],
) -> List<Int> {
  // The second line implies the first, but only the first can guard an index (see ruled_out.stet).
  require is_outsider.size == tree.nodes.size
  proved require has_both_kinds(tree, is_outsider)

  claim result.all(leaf => 0 <= leaf < tree.nodes.size)
  claim result == intruders_at(tree, cut, is_outsider)

  var is_below = List.filled(tree.nodes.size, false)
  for place, node in tree.walk.order {
    invariant is_below.size == tree.nodes.size
    invariant every other, is_so in is_below {
      is_so == (tree.walk.places[other] < place and is_under(tree, other, cut))
    }

    proof unfold is_under(tree, node, cut)
    above = tree.walk.above[node] else continue
    is_below[node] = above == cut or is_below[tree.branches[above].other_end(node)]
  }

  outsider = is_outsider.find(true) else ruled_out()
  var leaves = List<Int>()
  for node in 0..tree.nodes.size {
    invariant leaves == range_list(0, node).filter(other => intrudes(tree, cut, is_outsider, other))

    if tree.is_leaf(node) and not is_outsider[node] and is_below[node] == is_below[outsider] {
      leaves.push(node)
    }
  }

  leaves
}
