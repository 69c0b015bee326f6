// Scores a root by how many leaves it puts on the wrong side, given which of them are outsiders.
import ./ranking { Candidate }
import ./rooted { Position }
import ./rules { are_roots }
import ./sides { Sides, Summary, summarize }
import ./stretches
import ./tree { Tree }

pub type OutsiderError =
  | no_outsiders
  | only_outsiders
  // No leaf has these names. Skipping a misspelled one could silently move the root.
  | unknown_names(List<Text>)
  | intruders(Intrusion)

// The fewest leaves that would have to join the outsiders for one branch to divide them from the
// rest.
pub data Intrusion {
  // Their numbers, in rising order, and their names in the same order.
  leaves: List<Int>,
  names: List<Text>,
  // Where the root would be if they did join.
  position: Position,
}

OutsiderError is Shown {
  fn text(self) -> Text {
    match self {
      :no_outsiders => "no outsiders were named"
      :only_outsiders => "every leaf was named as an outsider"
      :unknown_names(names) => "no leaf is named {names.join(" or ")}"
      :intruders(intrusion) =>
        "no branch divides the outsiders from the rest, because of {intrusion.names.join(", ")}"
    }
  }
}

type Tally { outsiders: Int, insiders: Int }

Tally is Summary {
  spec fn count_of(self, is_outsider: Bool) -> Int {
    if is_outsider { @outsiders } else { @insiders }
  }

  fn joined(self, other: Tally) -> Tally {
    Tally { outsiders: @outsiders + other.outsiders, insiders: @insiders + other.insiders }
  }

  fn moved(self, _length: F64) -> Tally { self }
}

// Returns the middle of each stretch, or fails unless one of them has a score of 0.
pub fn candidates<Value: Owned, Label: Owned>(
  tree: Tree<Value, Label>,
  names: [Str],
  name_of: fn(Value) -> Text,
) -> List<Candidate> {
  claim if succeeds { are_roots(tree, result) and not result.is_empty() }

  is_outsider = find_outsiders(tree, names, name_of)
  alone = List.filled_by(tree.nodes.size, node => Tally {
    outsiders: Int(is_outsider[node]),
    insiders: Int(tree.is_leaf(node) and not is_outsider[node]),
  })

  sides = summarize(tree, Tally { outsiders: 0, insiders: 0 }, alone)
  places = stretches.all(tree)
  (tightest, count) = places
      .filter_map(place => (place, try intruder_count(sides[place.branch])))
      .min_by(((_, intruders)) => intruders)
    else panic("an insider's own branch has all the outsiders on one side")
  if count > 0 {
    leaves = intruders_behind(tree, tightest.branch, is_outsider)
    fail OutsiderError.intruders(Intrusion {
      leaves,
      names: leaves.map(leaf => name_of(tree.nodes[leaf])),
      position: tightest.middle,
    })
  }

  places.map(place => Candidate {
    position: place.middle,
    score: F64(misplaced_count(sides[place.branch])),
  })
}

// Says of each node whether it's a leaf with one of the names. There are leaves of both kinds.
fn find_outsiders<Value: Owned, Label: Owned>(
  tree: Tree<Value, Label>,
  names: [Str],
  name_of: fn(Value) -> Text,
) -> List<Bool> {
  if names.is_empty() { fail OutsiderError.no_outsiders }
  wanted = Set.of(names)
  var is_outsider = List.filled(tree.nodes.size, false), found = Set<Text>(), has_insider = false
  for node, value in tree.nodes {
    if not tree.is_leaf(node) { continue }
    name = name_of(value)
    is_outsider[node] = wanted.has(name)
    if is_outsider[node] { found.add(name) } else { has_insider = true }
  }

  unknown = wanted.filter(name => not found.has(name)).map(name => Text(name))
  if not unknown.is_empty() { fail OutsiderError.unknown_names(unknown) }
  if not has_insider { fail OutsiderError.only_outsiders }
  is_outsider
}

// How many other leaves share the outsiders' side, or none if there are outsiders on both sides.
fn intruder_count(side: Sides<Tally>) -> Int? {
  if side.to.outsiders == 0 {
    side.from.insiders
  } else if side.from.outsiders == 0 {
    side.to.insiders
  } else {
    none
  }
}

// Either side could be the outsiders', so this counts for the one that suits them better.
fn misplaced_count(side: Sides<Tally>) -> Int {
  min(side.from.insiders + side.to.outsiders, side.to.insiders + side.from.outsiders)
}

// Returns the other leaves on the side of the branch `cut` that has all of the outsiders.
fn intruders_behind<Value: Owned, Label: Owned>(
  tree: Tree<Value, Label>,
  cut: Int,
  is_outsider: [Bool],
) -> List<Int> {
  var is_below = List.filled(tree.nodes.size, false)
  for node in tree.walk.order {
    above = tree.walk.above[node] else continue
    is_below[node] = above == cut or is_below[tree.branches[above].other_end(node)]
  }

  outsider = is_outsider.find(true) else panic("find_outsiders found one")
  List.filled_by(tree.nodes.size, node => node).filter(node => {
    tree.is_leaf(node) and not is_outsider[node] and is_below[node] == is_below[outsider]
  })
}
