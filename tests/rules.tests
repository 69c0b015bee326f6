// Checks that turning a tree changes nothing about it, wherever the root is.
import reroot { Position, Rooted, Rooting }
import ./model { graph_of, graph_of_rooted }
import ./samples { Recipe, Sample, random_recipe }

// What every way of choosing a root has to give.
pub fn expect_sound_rooting(tree: Sample, rooting: Rooting<Text, Int>) {
  expect_same_tree(tree, rooting.tree)
  expect rooting.tree == reroot.at(tree, rooting.chosen.position)
  ranked = [rooting.chosen] + rooting.alternatives
  for index, candidate in ranked {
    expect reroot.at(tree, candidate.position) succeeds
    expect ranked[..index].all(
      better => better.score <= candidate.score and better.position != candidate.position
    )
  }
}

fn expect_same_tree(tree: Sample, rooted: Rooted<Text, Int>) {
  expect_same_leaves_and_distances(tree, rooted)
  expect_same_divisions(tree, rooted)
  expect_same_values(tree, rooted)
  expect subtree(rooted, rooted.root, 0) == rooted.preorder
  expect rooted.preorder.sorted() == List.filled_by(rooted.nodes.size, node => node)
  expect rooted.nodes[rooted.root].above is none
  expect rooted.depths() == graph_of_rooted(rooted).distances(rooted.root)
}

// The parts of a split branch are added to a path one at a time, so its sum may round differently.
fn expect_same_leaves_and_distances(tree: Sample, rooted: Rooted<Text, Int>) {
  before = graph_of(tree)
  after = graph_of_rooted(rooted)
  leaves = before.leaves()
  expect after.leaves() == leaves
  for start in leaves {
    was = before.distances(start)
    now = after.distances(start)
    expect leaves.all(end => (now[end] - was[end]).abs() <= was[end] * 1e-14)
  }
}

// A sample's label is the number of the branch that it started on.
fn expect_same_divisions(tree: Sample, rooted: Rooted<Text, Int>) {
  before = graph_of(tree)
  after = graph_of_rooted(rooted)
  for number, branch in rooted.branches {
    expect after.divided_by(number) == before.divided_by(branch.label)
    expect branch.original == branch.label
  }

  expect tree.branches.all(branch => rooted.branches[branch.label].label == branch.label)
}

fn expect_same_values(tree: Sample, rooted: Rooted<Text, Int>) {
  for number, node in rooted.nodes { expect node.value == tree.nodes.get(number) }
  expect rooted.nodes.size == max(tree.nodes.size, rooted.root + 1)
}

// Lists the nodes from `node` down, and checks that the links up and down agree.
fn subtree(rooted: Rooted<Text, Int>, node: Int, level: Int) -> List<Int> {
  expect rooted.nodes[node].level == level and rooted.nodes[node].below.is_sorted()
  var found: List<Int> = [node]
  for number in rooted.nodes[node].below {
    branch = rooted.branches[number]
    expect branch.parent == node and rooted.nodes[branch.child].above == number
    found.append(subtree(rooted, branch.child, level + 1))
  }

  found
}

fn expect_same_from_everywhere(tree: Sample) {
  graph = graph_of(tree)
  var positions = List<Position>()
  for node in 0..graph.size {
    if graph.degree(node) > 1 { positions.push(:at_node(node)) }
  }

  for number, branch in tree.branches {
    for share in [0.0, 0.3, 1.0] { positions.push(:on_branch(number, branch.length * share)) }
  }

  for position in positions { expect_same_tree(tree, reroot.at(tree, position)) }
}

test "a tree is the same from wherever it hangs" (recipe: Recipe) {
  expect_same_from_everywhere(recipe.tree())
}

test "a tree is the same from wherever it hangs, with lengths that round" {
  for seed in 0..20 {
    expect_same_from_everywhere(random_recipe(u32(seed)).tree(0.1))
  }
}
