import reroot { Candidate, Position }
import ./model { graph_of, standard_deviation }
import ./rules { expect_sound_rooting }
import ./samples { Recipe, Sample, quartet, random_recipe, tree_of, written }

test "a tree that grew at a steady rate gets its true root back" {
  tree = tree_of("a b c d x y", [(0, 4, 1.0), (1, 4, 1.0), (2, 5, 3.0), (3, 5, 3.0), (4, 5, 6.0)])
  rooting = reroot.at_even_depths(tree)
  expect written(rooting.tree) == "((a:1#0,b:1#1)x:4#4,(c:3#2,d:3#3)y:2#4)"
  expect rooting.chosen == Candidate { position: :on_branch(4, 4.0), score: 0.0 }
}

test "every leaf counts, and not just the farthest two" {
  // From y, the other leaves are 5, 6 and 3 away, so their mean is 14/3, and d is 9 away.
  rooting = reroot.at_even_depths(quartet())
  expect rooting.chosen.position is :on_branch(3, distance) and distance.is_near(13.0 / 6.0, 1e-14)
  expect rooting.chosen.score.is_near((7.0 / 6.0).sqrt(), 1e-14)
}

test "a star with equal arms is rooted at its center" {
  star = tree_of("x a b c", [(0, 1, 0.1), (2, 0, 0.1), (0, 3, 0.1)])
  rooting = reroot.at_even_depths(star)
  expect rooting.chosen == Candidate { position: :at_node(0), score: 0.0 }
  expect rooting.alternatives.is_empty()
}

test "small differences between great depths aren't lost" {
  star = tree_of("x a b c", [(0, 1, 1e10), (0, 2, 1e10), (0, 3, 1e10 + 1.0)])
  expect reroot.at_even_depths(star).chosen
    == Candidate { position: :on_branch(2, 0.5), score: 0.0 }
}

// The package gets the tree in the given unit, and the model in a unit of 1, where it can't
// overflow.
fn expect_even_depths(recipe: Recipe, unit: F64) {
  tree = recipe.tree(unit)
  rooting = reroot.at_even_depths(tree, alternatives: 99)
  expect_sound_rooting(tree, rooting)

  ranked = [rooting.chosen] + rooting.alternatives
  for candidate in ranked {
    depths = graph_of(tree).leaf_depths(candidate.position).map(depth => depth / unit)
    expect (standard_deviation(depths) - candidate.score / unit).abs() <= 1e-9
  }

  // Each branch's best point is listed, and no other point of it is.
  graph = graph_of(recipe.tree())
  least = List.filled_by(graph.links.size, number => graph.least_deviation_on(number))
  for number in 0..least.size {
    expect ranked.any(candidate => is_best_on(tree, number, candidate, least[number], unit))
  }

  for candidate in ranked {
    expect tree.branches.any(
      branch => is_best_on(tree, branch.label, candidate, least[branch.label], unit)
    )
  }
}

fn is_best_on(tree: Sample, number: Int, candidate: Candidate, least: F64, unit: F64) -> Bool {
  is_on_branch = match candidate.position {
    :at_node(node) => node == tree.branches[number].from or node == tree.branches[number].to
    :on_branch(other, _) => other == number
  }

  is_on_branch and (candidate.score / unit - least).abs() <= 1e-9
}

test "the most even depths agree with a search along every branch" (recipe: Recipe) {
  expect_even_depths(recipe, 1.0)
}

test "the most even depths are found at any scale" {
  unit = each(1.0, 0.1, 1e-300, 1e305)
  for seed in 0..100 { expect_even_depths(random_recipe(u32(seed)), unit) }
}

// The pairs' leaves have a mean depth that's 2 * `distance` less than x's, so the most even point
// is `distance` along x's branch, which is branch 0.
fn root_among(pair: Str, count: Int, mean: F64, distance: F64) -> Position {
  text = "(x:{mean + 2.0 * distance}{pair.repeat(count)});"
  reroot.at_even_depths(reroot.read_newick(text, :names)[0]).chosen.position
}

test "in a large tree, a most even point that's very near a node loses to it" {
  expect root_among(",(a:1,b:3):1", 5_000, 3.0, 1e-6) == :at_node(0)
}

test "a most even point doesn't lose to a node from as far away as the limit in NOTES.md" {
  (pair, mean, deepest) = each(
    (",(a:1,b:3):1", 3.0, 4.0),
    (",(a:0.1,b:2.7):1.9", 3.3, 4.6),
    (",(a:0,b:1e-9):7e-10", 1.2e-9, 1.7e-9),
    (",(a:0.7,b:0.7):0.1", 0.8, 0.8),
  )

  count = each(1, 2, 50, 5_000)
  limit = 3e-8 * F64(2 + 3 * count) * deepest
  expect root_among(pair, count, mean, limit) is :on_branch(0, distance)
    and (distance - limit).abs() <= limit / 100.0
}
