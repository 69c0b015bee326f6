// Walks a list of branches outward from one node. This checks that they form a tree, and finds
// which way each one points when the tree hangs from that node.
part proofs/walk

import ./ruled_out { ruled_out }

// Joins the nodes numbered `from` and `to`. Which end is which makes no difference to the tree.
pub data Branch<Label: Owned> { from: Int, to: Int, length: F64, label: Label }

pub fn Branch.other_end(self, node: Int) -> Int {
  if node == @from { @to } else { @from }
}

internal fn Branch.is_within(self, node_count: Int) -> Bool {
  0 <= @from < node_count and 0 <= @to < node_count
}

pub type ShapeError = not_connected(Int) | closes_loop(Int)

// Each list but `order` has an item for each node.
pub data Walk {
  // Every node, in preorder.
  order: List<Int>,
  // The branches that meet at the node, in the order they were given.
  touching: List<List<Int>>,
  // The branch that leads toward the top, which alone has none.
  above: List<Int?>,
  // How many branches lie between the node and the top.
  levels: List<Int>,
  // Where the node is in `order`.
  places: ProofOnly<List<Int>>,
}

// Each node and branch that the walk names is one that exists.
internal fn Walk.is_within(self, node_count: Int, branch_count: Int) -> Bool {
  @above.size == node_count
    and @touching.size == node_count
    and @order.all(node => 0 <= node < node_count)
    and @above.all(above => above is not some(number) or 0 <= number < branch_count)
    and @touching.all(numbers => numbers.all(number => 0 <= number < branch_count))
}

// The stack is a list, since a tree may be as deep as it is large.
pub fn walk_from<Label: Owned>(top: Int, node_count: Size, branches: [Branch<Label>]) -> Walk {
  proved require 0 <= top < node_count and has_ends(node_count, branches)

  claim succeeds == is_tree(node_count, branches)
  claim if succeeds { is_walk(top, node_count, branches, result) }
  claim if fails :not_connected(node) { is_cut_off(node_count, branches, top, node) }
  claim if fails :closes_loop(number) { is_on_loop(node_count, branches, number) }
  claim never panics
  claim terminates

  if not (0 <= top < node_count) { ruled_out() }
  touching = branches_by_node(node_count, branches)
  var above = List<Int?>.filled(node_count, none), levels = List.filled(node_count, 0)
  var order = List<Int>(), waiting: List<Int> = [top]
  spec var places = List.filled(node_count, -1)

  // No node is visited twice, so nothing is left waiting after this many turns.
  for turn in 0..node_count {
    // Only an importer needs this, to see that no index or level overflows (see ruled_out.stet).
    invariant above.size == node_count and levels.all(level => level <= turn)

    invariant leads_up(top, branches, above, levels)
    invariant is_under_way(top, branches, above, order, places, waiting)

    // This is why a connected tree is reached all over.
    invariant every branch in branches { is_followed(branch, top, above, places) }
    invariant places.count(place => place < 0) == node_count - turn

    node = waiting.pop() else break
    spec places[node] = order.size
    order.push(node)
    next_level = levels[node] + 1
    for index, number in reverse touching[node] {
      // An importer needs this too.
      invariant above.size == node_count and levels.all(level => level <= turn + 1)

      invariant is_under_way(top, branches, above, order, places, waiting)
      invariant next_level == levels[node] + 1
      invariant every branch in branches {
        branch.from == node or branch.to == node or is_followed(branch, top, above, places)
      }

      invariant every other in touching[node][index..] {
        is_reached(branches[other].other_end(node), top, above)
      }

      branch = branches.get(number) else ruled_out()
      next = branch.other_end(node)
      if next == top or above[next] is not none { continue }
      above[next] = number
      levels[next] = next_level
      waiting.push(next)
    }
  }

  proof reaches_all_if_connected(top, branches, above, places)
  for node in 0..node_count {
    if node != top and above[node] is none { fail ShapeError.not_connected(node) }
  }

  proof reaching_all_makes_a_tree(top, branches, above, levels)
  for number, branch in branches {
    if above[branch.from] != number and above[branch.to] != number {
      proof unused_is_on_loop(top, branches, above, levels, number)
      fail ShapeError.closes_loop(number)
    }
  }

  Walk { order, touching, above, levels, places: proof_only(places) }
}

fn branches_by_node<Label: Owned>(node_count: Size, branches: [Branch<Label>]) -> List<List<Int>> {
  proved require has_ends(node_count, branches)

  // This one stands alone, to keep `walk_from`'s indexes in range (see ruled_out.stet).
  claim result.size == node_count and branches.all(branch => branch.is_within(node_count))

  claim lists_ends(branches, result)
  claim every node, numbers in result { numbers.size == degree(branches, node) }
  claim if every branch in branches { branch.from != branch.to } {
    every numbers in result { is_rising(numbers) }
  }

  var touching = List.filled(node_count, List<Int>())
  for number, branch in branches {
    invariant touching.size == node_count and lists_ends(branches[..number], touching)
    invariant every node, numbers in touching { numbers.size == degree(branches[..number], node) }

    if not branch.is_within(node_count) { ruled_out() }
    touching[branch.from].push(number)
    touching[branch.to].push(number)
  }

  touching
}

// Each branch ends at nodes that exist.
pub spec fn has_ends<Label: Owned>(node_count: Int, branches: [Branch<Label>]) -> Bool {
  every branch in branches {
    0 <= branch.from < node_count and 0 <= branch.to < node_count
  }
}

// How many branches end at the node. A leaf has one.
pub spec fn degree<Label: Owned>(branches: [Branch<Label>], node: Int) -> Int {
  branches.count(branch => branch.from == node) + branches.count(branch => branch.to == node)
}

// The branches join all the nodes, and there are only just enough of them, so they have no loop.
pub spec fn is_tree<Label: Owned>(node_count: Int, branches: [Branch<Label>]) -> Bool {
  has_ends(node_count, branches)
    and is_connected(node_count, branches)
    and branches.size == node_count - 1
}

// However the nodes are put on two sides, a branch runs between the sides, or one of them is empty.
pub spec fn is_connected<Label: Owned>(node_count: Int, branches: [Branch<Label>]) -> Bool {
  opaque

  every is_left: List<Bool> {
    if is_left.size == node_count and has_no_crossing(branches, is_left) {
      every side in is_left { side == is_left[0] }
    }
  }
}

pub spec fn has_no_crossing<Label: Owned>(branches: [Branch<Label>], is_left: [Bool]) -> Bool {
  every branch in branches { is_left.get(branch.from) == is_left.get(branch.to) }
}

// The two nodes can be put on different sides, with no branch between the sides.
pub spec fn is_cut_off<Label: Owned>(
  node_count: Int,
  branches: [Branch<Label>],
  one: Int,
  other: Int,
) -> Bool {
  opaque

  0 <= one < node_count and 0 <= other < node_count and any is_left: List<Bool> {
    is_left.size == node_count
      and has_no_crossing(branches, is_left)
      and is_left[one] != is_left[other]
  }
}

// The ends of the branch `spare` are joined without it: if no other branch runs between two sides,
// then nor does this one.
pub spec fn is_on_loop<Label: Owned>(
  node_count: Int,
  branches: [Branch<Label>],
  spare: Int,
) -> Bool {
  opaque

  0 <= spare < branches.size and every is_left: List<Bool> {
    if is_left.size == node_count and has_no_other_crossing(branches, spare, is_left) {
      has_no_crossing(branches, is_left)
    }
  }
}

spec fn has_no_other_crossing<Label: Owned>(
  branches: [Branch<Label>],
  spare: Int,
  is_left: [Bool],
) -> Bool {
  every number, branch in branches {
    number == spare or is_left.get(branch.from) == is_left.get(branch.to)
  }
}

// The walk has reached every node from `top`, and has gone down every branch.
pub spec fn is_walk<Label: Owned>(
  top: Int,
  node_count: Int,
  branches: [Branch<Label>],
  walk: Walk,
) -> Bool {
  has_ends(node_count, branches)
    and walk.touching.size == node_count
    and walk.above.size == node_count
    and lists_ends(branches, walk.touching)
    and (every node, numbers in walk.touching {
      is_rising(numbers) and numbers.size == degree(branches, node)
    })
    and leads_up(top, branches, walk.above, walk.levels)
    and is_in_order(branches, walk.above, walk.order, walk.places)
    and (every node in 0..node_count {
      is_reached(node, top, walk.above) and walk.places[node] >= 0
    })
    and every number, branch in branches {
      walk.above[branch.from] == number or walk.above[branch.to] == number
    }
}

pub spec fn is_rising(numbers: [Int]) -> Bool {
  every later in 0..numbers.size {
    every earlier in 0..later { numbers[earlier] < numbers[later] }
  }
}

// `places` says where each node is in `order`, or is negative if it isn't there yet. A node comes
// after the one that it was reached from.
pub spec fn is_in_order<Label: Owned>(
  branches: [Branch<Label>],
  above: [Int?],
  order: [Int],
  places: [Int],
) -> Bool {
  places.size == above.size
    and (every place, node in order { 0 <= node < places.size and places[node] == place })
    and (every node, place in places { place < 0 or (place < order.size and order[place] == node) })
    and every node, place in places {
      if above[node] is some(number) {
        0 <= number < branches.size
          and places.get(branches[number].other_end(node)) is some(earlier)
          and earlier >= 0
          and (place < 0 or earlier < place)
      }
    }
}

// Each node that has been reached is either in order or waiting, and only once.
spec fn is_under_way<Label: Owned>(
  top: Int,
  branches: [Branch<Label>],
  above: [Int?],
  order: [Int],
  places: [Int],
  waiting: [Int],
) -> Bool {
  is_in_order(branches, above, order, places)
    and waiting.all_distinct(node => node)
    and (every node in waiting { is_reached(node, top, above) and places[node] < 0 })
    and every node, place in places {
      is_reached(node, top, above) == (place >= 0 or waiting.has(node))
    }
}

pub spec fn touches<Label: Owned>(branches: [Branch<Label>], number: Int, node: Int) -> Bool {
  0 <= number < branches.size and (branches[number].from == node or branches[number].to == node)
}

// Each branch is listed at both of its ends, and nowhere else.
pub spec fn lists_ends<Label: Owned>(branches: [Branch<Label>], touching: [List<Int>]) -> Bool {
  (every node, numbers in touching {
    every number in numbers { touches(branches, number, node) }
  })
    and every number, branch in branches {
      0 <= branch.from < touching.size
        and 0 <= branch.to < touching.size
        and touching[branch.from].has(number)
        and touching[branch.to].has(number)
    }
}

pub spec fn is_reached(node: Int, top: Int, above: [Int?]) -> Bool {
  0 <= node < above.size and (node == top or above[node] is not none)
}

// The branch above a node leads to one that has been reached too, a level nearer to the top.
pub spec fn leads_up<Label: Owned>(
  top: Int,
  branches: [Branch<Label>],
  above: [Int?],
  levels: [Int],
) -> Bool {
  above.size == levels.size
    and 0 <= top < above.size
    and above[top] is none
    and levels[top] == 0
    and every node in 0..above.size {
      levels[node] >= 0
        and if above[node] is some(number) {
          touches(branches, number, node)
            and is_reached(branches[number].other_end(node), top, above)
            and levels[node] == levels[branches[number].other_end(node)] + 1
        }
    }
}
