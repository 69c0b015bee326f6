import reroot { Candidate, Intrusion, Position, Rooting, Tree }
import ./model { Graph, graph_of, graph_of_rooted }
import ./newick_helpers { read }
import ./rules { expect_sound_rooting }
import ./samples { Recipe, Sample, quartet, random_recipe, tree_of, written }

fn beside(tree: Sample, names: [Str]) -> Rooting<Text, Int> {
  reroot.beside_outsiders(tree, names, name => name)
}

test "the root halves the branch between the outsiders and the rest" {
  rooting = beside(quartet(), if each(true, false) { ["a", "b"] } else { ["d", "c"] })
  expect written(rooting.tree) == "((a:1#0,b:2#1)x:2#4,(c:3#2,d:9#3)y:2#4)"
  expect rooting.chosen == Candidate { position: :on_branch(4, 2.0), score: 0.0 }
}

test "one leaf can be the outsider, and the alternatives misplace the fewest leaves" {
  rooting = beside(quartet(), ["c", "c"])
  expect written(rooting.tree) == "(c:1.5#2,(d:9#3,(a:1#0,b:2#1)x:4#4)y:1.5#2)"
  expect rooting.alternatives[0] == Candidate { position: :on_branch(4, 2.0), score: 1.0 }
  expect rooting.alternatives.map(candidate => candidate.score) == [1.0, 2.0, 2.0]
}

test "a branch with no length is split too, so that the outsiders hang alone" {
  star = tree_of("x a b c", [(0, 1, 0.0), (0, 2, 1.0), (0, 3, 1.0)])
  expect written(beside(star, ["a"]).tree) == "((b:1#1,c:1#2)x:0#0,a:0#0)"
}

test "branches joined by a former root count as one" {
  lopsided = tree_of("a old x b c", [(1, 0, 1.0), (1, 2, 5.0), (2, 3, 1.0), (2, 4, 1.0)])
  expect written(beside(lopsided, ["a"]).tree) == "((a:1#0)old:2#1,(b:1#2,c:1#3)x:3#1)"
  expect beside(lopsided, ["a"]).alternatives.size == 2

  even = tree_of("a x old b", [(0, 1, 0.1), (1, 2, 0.2), (2, 3, 0.3)])
  expect beside(even, ["a"]).chosen.position == :at_node(2)
}

test "a name stands for every leaf that has it" {
  rooting =
    reroot.beside_outsiders(quartet(), ["early"], name => if name < "c" { "early" } else { "late" })
  expect rooting.chosen.position == :on_branch(4, 2.0)
}

test "only leaves are asked for a name, since inner nodes often have none" (
  recipe: Recipe,
  mask: u16,
) {
  tree = recipe.tree()
  leaves = graph_of(tree).leaves()
  names = names_of(leaves.filter(leaf => ((mask >> leaf) & 1) == 1))
  var asked = Set<Text>()
  _ = reroot.beside_outsiders(tree, names, name => {
    asked.add(name)
    name
  }) catch _ {}

  expect asked.has_all(Set.of(names)) and Set.of(names_of(leaves)).has_all(asked)
}

test "the leaves that keep the outsiders apart are reported" {
  tree = tree_of("a b c d e x y z", [
    (0, 5, 1.0),
    (1, 5, 1.0),
    (5, 6, 1.0),
    (2, 6, 1.0),
    (6, 7, 4.0),
    (3, 7, 1.0),
    (4, 7, 1.0),
  ])
  expect beside(tree, ["a", "c"]) fails :intruders(Intrusion {
    leaves: [1],
    names: ["b"],
    position: :on_branch(4, _),
  })
}

test "outsiders that meet the rest at a node, with no branch between, are refused" {
  star = tree_of("x a b c d", [(0, 1, 1.0), (0, 2, 1.0), (0, 3, 1.0), (0, 4, 1.0)])
  expect refusal(star, ["a", "b"]) == "no branch divides the outsiders from the rest, because of d"
}

test "an intruder is reported by its name as it was read" {
  text = "((Homo_sapiens:1,Pan_paniscus:1):1,Mus_musculus:1,(Gallus_gallus:1,Danio_rerio:1):1);"
  tree = read(text, :supports, underscores: :as_spaces)
  expect refusal(tree, ["Homo sapiens", "Mus musculus"])
    == "no branch divides the outsiders from the rest, because of Pan paniscus"
}

test "leaves that share a name can have intruders between them, and a tie reports just one" {
  tree = read("(a:1,b:2,(a:1,c:1)80:4);", :supports)
  expect refusal(tree, ["a"]) == "no branch divides the outsiders from the rest, because of c"
}

fn refusal<Label: Owned + Copy>(tree: Tree<Text, Label>, names: [Str]) -> Text {
  _ = reroot.beside_outsiders(tree, names, name => name) catch e { return "{e}" }
  "none"
}

test "the names have to be those of some leaves, but not all" {
  expect refusal(quartet(), []) == "no outsiders were named"
  expect refusal(quartet(), ["a", "b", "c", "d"]) == "every leaf was named as an outsider"
  expect refusal(quartet(), ["a", "B", "x", "B"]) == "no leaf is named B or x"
}

fn misplaced(sides: [List<Int>; 2], outsiders: [Int]) -> Int {
  wrong_if_first =
    sides[0].count(leaf => not outsiders.has(leaf)) + sides[1].count(leaf => outsiders.has(leaf))
  min(wrong_if_first, sides[0].size + sides[1].size - wrong_if_first)
}

// For each set of leaves behind a branch that has all of the outsiders, the others in it.
fn possible_intruders(graph: Graph, outsiders: [Int]) -> List<List<Int>> {
  var found = List<List<Int>>()
  for number in 0..graph.links.size {
    for side in graph.divided_by(number) {
      if outsiders.all(leaf => side.has(leaf)) {
        found.push(side.filter(leaf => not outsiders.has(leaf)))
      }
    }
  }

  found
}

// Checks that the root has two children, and is halfway along all the branches that divide the
// leaves as it does. Returns that division.
fn division_at(tree: Sample, position: Position) -> [List<Int>; 2] {
  rooted = reroot.at(tree, position)
  graph = graph_of_rooted(rooted)
  expect rooted.nodes[rooted.root].below.size == 2
  division = graph.divided_by(rooted.nodes[rooted.root].below[0])
  depths = graph.distances(rooted.root)
  var total = 0.0, farthest = 0.0
  for number, branch in rooted.branches {
    if graph.divided_by(number) != division { continue }
    total += branch.length
    farthest = max(farthest, depths[branch.child])
  }

  expect (farthest - total / 2.0).abs() <= total * 1e-13
  division
}

fn expect_outsiders(tree: Sample, outsiders: [Int]) {
  graph = graph_of(tree)
  possible = possible_intruders(graph, outsiders)
  rooting = reroot.beside_outsiders(
    tree,
    names_of(outsiders),
    name => name,
    alternatives: 99,
  ) catch :intruders(intrusion) {
    expect not intrusion.leaves.is_empty() and possible.has(intrusion.leaves)
    expect possible.all(others => others.size >= intrusion.leaves.size)
    expect intrusion.names == names_of(intrusion.leaves)
    expect beside(tree, names_of(outsiders) + intrusion.names).chosen.position == intrusion.position
    return
  }

  expect_sound_rooting(tree, rooting)
  expect division_at(tree, rooting.chosen.position).has(copy outsiders)

  // Each way to divide the leaves is offered once, with its true score.
  var offered = List<[List<Int>; 2]>()
  for candidate in [rooting.chosen] + rooting.alternatives {
    division = division_at(tree, candidate.position)
    expect candidate.score == F64(misplaced(division, outsiders)) and not offered.has(division)
    offered.push(division)
  }

  for number in 0..graph.links.size { expect offered.has(graph.divided_by(number)) }
}

fn names_of(leaves: [Int]) -> List<Text> { leaves.map(leaf => "{leaf}") }

// Tries the leaves behind each branch, which have to be accepted, and a group that `mask` picks.
fn expect_groups(tree: Sample, mask: Int) {
  graph = graph_of(tree)
  for number in 0..graph.links.size {
    expect_outsiders(tree, graph.divided_by(number)[(mask + number) % 2])
  }

  picked = graph.leaves().filter(leaf => ((mask >> leaf) & 1) == 1)
  if 0 < picked.size < graph.leaves().size { expect_outsiders(tree, picked) }
}

test "outsiders and intruders agree with cutting every branch" (recipe: Recipe, mask: u16) {
  expect_groups(recipe.tree(), mask)
}

test "outsiders are placed at any scale" {
  unit = each(1.0, 0.1, 1e-300, 1e305)
  for seed in 0..40 {
    expect_groups(random_recipe(u32(seed)).tree(unit), seed * 7919)
  }
}

test "every group of outsiders in some small trees" {
  for seed in 0..30 {
    tree = random_recipe(u32(seed)).tree()
    leaves = graph_of(tree).leaves()
    for mask in 1..(1 << leaves.size) - 1 {
      expect_outsiders(
        tree,
        leaves.filter(leaf => ((mask >> leaves.count(other => other < leaf)) & 1) == 1),
      )
    }
  }
}
