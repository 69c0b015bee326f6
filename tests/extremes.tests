// Real trees mix lengths of very different sizes, where a sum can swallow a whole branch.
import random
import reroot { Candidate, Rooting }
import ./model { graph_of, largest, standard_deviation }
import ./rules { expect_sound_rooting }
import ./samples { random_recipe, tree_of }

const lengths = [0.0, -0.0, 5e-324, 1.5e-323, 1e-20, 1e-12, 1e-6, 0.1, 0.3, 1.0, 1e17]

fn expect_rootings(seed: u32) {
  plain = random_recipe(seed).tree()
  var rng = random.new(seed)
  kinds = 1 + rng.below(lengths.size)
  links = plain.branches.map(branch => (branch.from, branch.to, lengths[rng.below(kinds)]))
  tree = tree_of(plain.nodes.join(" "), links)
  graph = graph_of(tree)

  // A root may be moved onto a node by 1e-12 of the depths, and the smallest float has no half.
  tolerance = graph.longest_path() * 2e-12 + 5e-324

  middle = reroot.at_midpoint(tree, alternatives: 99)
  expect_sound_rooting(tree, middle)
  middle_depths = graph.leaf_depths(middle.chosen.position)
  expect (largest(middle_depths) - graph.longest_path() / 2.0).abs() <= tolerance

  even = reroot.at_even_depths(tree, alternatives: 99)
  expect_sound_rooting(tree, even)
  deviation = standard_deviation(graph.leaf_depths(even.chosen.position))
  for number in 0..links.size {
    expect deviation <= graph.least_deviation_on(number) + tolerance
  }

  outsider = tree.nodes[graph.leaves()[0]]
  expect_sound_rooting(
    tree,
    reroot.beside_outsiders(tree, [outsider], name => name, alternatives: 99),
  )
}

test "every way of rooting copes with lengths of mixed sizes" (seed: u32) { expect_rootings(seed) }

// No proof follows lengths this large, and a sum that overflowed would miss its branch and panic.
test "every way of rooting copes with lengths that add up to the limit" (seed: u32) {
  plain = random_recipe(seed).tree()
  var total = 0.0
  for branch in plain.branches { total += branch.length }

  // A power of two scales every answer exactly. The total lands between 2^1022 and the limit.
  unit = F64(1).ldexp(1023 - max(total, 1.0).frexp().1)
  huge = random_recipe(seed).tree(unit)
  names = [plain.nodes[graph_of(plain).leaves()[0]]]
  expect_scaled(reroot.at_midpoint(plain), reroot.at_midpoint(huge), unit, unit)
  expect_scaled(reroot.at_even_depths(plain), reroot.at_even_depths(huge), unit, unit)
  expect_scaled(
    reroot.beside_outsiders(plain, names, name => name),
    reroot.beside_outsiders(huge, names, name => name),
    unit,
    1.0,
  )
}

fn expect_scaled(plain: Rooting<Text, Int>, huge: Rooting<Text, Int>, unit: F64, score_unit: F64) {
  expect huge.tree.depths() == plain.tree.depths().map(depth => depth * unit)
  expect [huge.chosen] + huge.alternatives
    == ([plain.chosen] + plain.alternatives).map(candidate => Candidate {
      position: if candidate.position is :on_branch(number, distance) {
        :on_branch(number, distance * unit)
      } else {
        candidate.position
      },
      score: candidate.score * score_unit,
    })
}

test "the longest branch that's allowed is halved" {
  limit = F64.max_value() / 2.0
  pair = tree_of("a b", [(0, 1, limit)])
  expect reroot.at_midpoint(pair).chosen
    == Candidate { position: :on_branch(0, limit / 2.0), score: limit / 2.0 }
  expect reroot.at_even_depths(pair).chosen
    == Candidate { position: :on_branch(0, limit / 2.0), score: 0.0 }
  expect tree_of("a b", [(0, 1, F64.from_bits(limit.bits() + 1))]) fails :too_long
}

test "a root on a path moves onto a node from within 1e-12 of the depths, and no farther" {
  // The path is 2 long, so the middle moves from up to 2e-12 away, which is half of this gap.
  (gap, is_moved) = each((3.9e-12, true), (4.1e-12, false))
  links = if each(true, false) {
    [(0, 1, 1.0), (1, 2, 1.0 + gap)]
  } else {
    [(1, 0, 1.0), (2, 1, 1.0 + gap)]
  }

  path = tree_of("a x b", links)
  expect (reroot.at_midpoint(path).chosen.position == :at_node(1)) == is_moved
  expect (reroot.at_even_depths(path).chosen.position == :at_node(1)) == is_moved
  expect (reroot.beside_outsiders(path, ["a"], name => name).chosen.position == :at_node(1))
    == is_moved
}

// A deviation that isn't 0 is flat around its lowest point, so scores can't place it as finely.
test "a most even point among uneven leaves is told from a node that's 1e-7 away" {
  tree = tree_of("x y a b z c d", [
    (0, 1, 1.0),
    (1, 2, 1.0),
    (1, 3, 3.0),
    (0, 4, 1.0 + 2e-7),
    (4, 5, 1.0),
    (4, 6, 3.0),
  ])
  expect reroot.at_even_depths(tree).chosen.position is :on_branch(3, distance)
    and (distance - 1e-7).abs() <= 1e-15
}
