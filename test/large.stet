// Roots trees of a million nodes, in the shapes that would make a careless method recurse too
// deeply or take quadratic time.
import random
import reroot { Branch, Rooted, Tree }

const node_count = 1_000_000

type Shape = path | comb | star | bushy

fn grown(shape: Shape) -> Tree<Int, Int> {
  var rng = random.new(1), branches = List<Branch<Int>>()
  for node in 1..node_count {
    stem = match shape {
      :path => node - 1
      :comb => (node - 1) / 2 * 2
      :star => 0
      :bushy => rng.below(node)
    }

    branches.push(Branch { from: stem, to: node, length: rng.float(), label: node })
  }

  Tree.new(List.filled_by(node_count, node => node), branches)
}

fn leaf_depths(rooted: Rooted<Int, Int>) -> List<F64> {
  depths = rooted.depths()
  rooted.preorder.filter(node => rooted.nodes[node].below.is_empty()).map(leaf => depths[leaf])
}

fn deviation(depths: [F64]) -> F64 {
  var total = 0.0, squares = 0.0
  for depth in depths { total += depth }
  for depth in depths { squares += (depth - total / F64(depths.size)).powi(2) }
  (squares / F64(depths.size)).sqrt()
}

fn insist(holds: Bool, what: Str) {
  if not holds { panic("it isn't so that {what}") }
}

fn try_shape(shape: Shape) {
  tree = grown(shape)

  middle = reroot.at_midpoint(tree)
  depths = leaf_depths(middle.tree).sorted_by(depth => -depth)
  tolerance = depths[0] * 1e-9
  insist((depths[1] - middle.chosen.score).abs() <= tolerance, "the score is the farthest leaf's")
  insist(depths[0] - depths[1] <= tolerance, "the two farthest leaves are level")

  even = reroot.at_even_depths(tree)
  spread = deviation(leaf_depths(even.tree))
  insist((spread - even.chosen.score).abs() <= tolerance, "the score is the depths' deviation")
  insist(spread <= deviation(depths) + tolerance, "the midpoint's depths are no more even")

  // The last node is always a leaf.
  outsider = node_count - 1
  beside = reroot.beside_outsiders(tree, ["{outsider}"], node => "{node}").tree
  var top = beside.preorder.find(outsider) else panic("the outsider is in the tree")
  while beside.nodes[beside.preorder[top]].level > 1 {
    top -= 1
    insist(beside.nodes[beside.preorder[top]].below.size == 1, "the outsider hangs alone")
  }
}

fn main() {
  for shape in Shape.all {
    started = Clock.monotonic()
    try_shape(shape)
    Console.print("{shape.name}: {Clock.monotonic() - started}")
  }
}
