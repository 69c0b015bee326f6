import reroot { Candidate }
import ./model { graph_of, largest }
import ./rules { expect_sound_rooting }
import ./samples { Recipe, Sample, quartet, random_recipe, tree_of, written }

test "the root halves the longest path" {
  rooting = reroot.at_midpoint(quartet())
  expect written(rooting.tree) == "((c:3#2,(a:1#0,b:2#1)x:4#4)y:1.5#3,d:7.5#3)"
  expect rooting.chosen == Candidate { position: :on_branch(3, 1.5), score: 7.5 }
  expect rooting.alternatives == [
    Candidate { position: :at_node(5), score: 9.0 },
    Candidate { position: :at_node(4), score: 13.0 },
  ]
}

test "the caller says how many alternatives to return" {
  count = each(0, 1, 2, 1 << 56)
  expect reroot.at_midpoint(quartet(), alternatives: count).alternatives.size == min(count, 2)
}

test "no branch is split when the middle is a node, even if rounding misses it" {
  tree = tree_of("a x y b c", [(0, 1, 0.1), (1, 2, 0.2), (2, 3, 0.3), (2, 4, 0.05)])
  expect written(reroot.at_midpoint(tree).tree) == "((a:0.1#0)x:0.2#1,b:0.3#2,c:0.05#3)y"
}

test "a middle that's only just off a node splits the branch" {
  tree = tree_of("a x b", [(0, 1, 1.0), (1, 2, 1.000000001)])
  expect reroot.at_midpoint(tree).chosen.position is :on_branch(1, _)
}

test "a tree with no length at all is still not rooted at a leaf" {
  expect written(reroot.at_midpoint(tree_of("a b", [(0, 1, 0.0)])).tree) == "(a:0#0,b:0#0)"
  path = tree_of("a x b", [(0, 1, 0.0), (1, 2, 0.0)])
  expect written(reroot.at_midpoint(path).tree) == "(a:0#0,b:0#1)x"
}

test "both ends of a middle branch with no length are offered" {
  rooting = reroot.at_midpoint(tree_of("a x y b", [(0, 1, 2.0), (1, 2, 0.0), (2, 3, 2.0)]))
  expect rooting.chosen == Candidate { position: :at_node(1), score: 2.0 }
  expect rooting.alternatives == [Candidate { position: :at_node(2), score: 2.0 }]
}

fn expect_midpoint(tree: Sample) {
  rooting = reroot.at_midpoint(tree, alternatives: 99)
  expect_sound_rooting(tree, rooting)
  expect reroot.at_midpoint(tree).alternatives == rooting.alternatives.first_items(3)

  graph = graph_of(tree)
  half = graph.longest_path() / 2.0
  tolerance = half * 1e-13
  expect (rooting.chosen.score - half).abs() <= tolerance
  ranked = [rooting.chosen] + rooting.alternatives
  for candidate in ranked {
    expect (largest(graph.leaf_depths(candidate.position)) - candidate.score).abs() <= tolerance
  }

  // The runners-up are all of the inner nodes, and a branch is only split if none is as good.
  expect rooting.alternatives.all(candidate => candidate.position is :at_node(_))
  for node in 0..graph.size {
    expect ranked.any(candidate => candidate.position == :at_node(node)) == (graph.degree(node) > 1)
  }

  if rooting.chosen.position is :on_branch(_, _) {
    expect rooting.alternatives.all(candidate => candidate.score > half + tolerance)
  }
}

test "the midpoint agrees with a search of all paths" (recipe: Recipe) {
  expect_midpoint(recipe.tree())
}

test "the midpoint is found at any scale" {
  unit = each(1.0, 0.1, 1e-300, 1e305)
  for seed in 0..150 { expect_midpoint(random_recipe(u32(seed)).tree(unit)) }
}
