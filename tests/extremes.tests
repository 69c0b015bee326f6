// Real trees mix lengths of very different sizes, where a sum can swallow a whole branch.
import random
import reroot
import ./model { graph_of, largest, standard_deviation }
import ./rules { expect_sound_rooting }
import ./samples { random_recipe, tree_of }

const lengths = [0.0, -0.0, 5e-324, 1.5e-323, 1e-20, 1e-12, 1e-6, 0.1, 0.3, 1.0, 1e17]

fn expect_rootings(seed: u32) {
  plain = random_recipe(seed).tree()
  var rng = random.new(seed)
  kinds = 1 + rng.below(lengths.size)
  links = plain.branches.map(branch => (branch.from, branch.to, lengths[rng.below(kinds)]))
  tree = tree_of(plain.nodes.join(" "), links)
  graph = graph_of(tree)

  // A root may be moved onto a node by 1e-12 of the depths, and the smallest float has no half.
  tolerance = graph.longest_path() * 2e-12 + 5e-324

  middle = reroot.at_midpoint(tree, alternatives: 99)
  expect_sound_rooting(tree, middle)
  middle_depths = graph.leaf_depths(middle.chosen.position)
  expect (largest(middle_depths) - graph.longest_path() / 2.0).abs() <= tolerance

  even = reroot.at_even_depths(tree, alternatives: 99)
  expect_sound_rooting(tree, even)
  deviation = standard_deviation(graph.leaf_depths(even.chosen.position))
  for number in 0..links.size {
    expect deviation <= graph.least_deviation_on(number) + tolerance
  }

  outsider = tree.nodes[graph.leaves()[0]]
  expect_sound_rooting(
    tree,
    reroot.beside_outsiders(tree, [outsider], name => name, alternatives: 99),
  )
}

test "every way of rooting copes with lengths of mixed sizes" (seed: u32) { expect_rootings(seed) }
