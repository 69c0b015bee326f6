import reroot { Candidate, Intrusion, Rooting }
import ./samples { Sample, quartet, tree_of, written }

fn beside(tree: Sample, names: [Text]) -> Rooting<Text, Int> {
  reroot.beside_outsiders(tree, names, name => name)
}

test "the root halves the branch between the outsiders and the rest" {
  rooting = beside(quartet(), if each(true, false) { ["a", "b"] } else { ["d", "c"] })
  expect written(rooting.tree) == "((a:1#0,b:2#1)x:2#4,(c:3#2,d:9#3)y:2#4)"
  expect rooting.chosen == Candidate { position: :on_branch(4, 2.0), score: 0.0 }
}

test "one leaf can be the outsider, and the alternatives misplace the fewest leaves" {
  rooting = beside(quartet(), ["c", "c"])
  expect written(rooting.tree) == "(c:1.5#2,(d:9#3,(a:1#0,b:2#1)x:4#4)y:1.5#2)"
  expect rooting.alternatives[0] == Candidate { position: :on_branch(4, 2.0), score: 1.0 }
  expect rooting.alternatives.map(candidate => candidate.score) == [1.0, 2.0, 2.0]
}

test "a branch with no length is split too, so that the outsiders hang alone" {
  star = tree_of("x a b c", [(0, 1, 0.0), (0, 2, 1.0), (0, 3, 1.0)])
  expect written(beside(star, ["a"]).tree) == "((b:1#1,c:1#2)x:0#0,a:0#0)"
}

test "branches joined by a former root count as one" {
  lopsided = tree_of("a old x b c", [(1, 0, 1.0), (1, 2, 5.0), (2, 3, 1.0), (2, 4, 1.0)])
  expect written(beside(lopsided, ["a"]).tree) == "((a:1#0)old:2#1,(b:1#2,c:1#3)x:3#1)"
  expect beside(lopsided, ["a"]).alternatives.size == 2

  even = tree_of("a x old b", [(0, 1, 0.1), (1, 2, 0.2), (2, 3, 0.3)])
  expect beside(even, ["a"]).chosen.position == :at_node(2)
}

test "a name stands for every leaf that has it" {
  rooting =
    reroot.beside_outsiders(quartet(), ["early"], name => if name < "c" { "early" } else { "late" })
  expect rooting.chosen.position == :on_branch(4, 2.0)
}

test "the leaves that keep the outsiders apart are reported" {
  tree = tree_of("a b c d e x y z", [
    (0, 5, 1.0),
    (1, 5, 1.0),
    (5, 6, 1.0),
    (2, 6, 1.0),
    (6, 7, 4.0),
    (3, 7, 1.0),
    (4, 7, 1.0),
  ])
  expect beside(tree, ["a", "c"]) fails :intruders(Intrusion {
    leaves: [1],
    names: ["b"],
    position: :on_branch(4, _),
  })
}

test "outsiders that meet the rest at a node, with no branch between, are refused" {
  star = tree_of("x a b c d", [(0, 1, 1.0), (0, 2, 1.0), (0, 3, 1.0), (0, 4, 1.0)])
  expect refusal(star, ["a", "b"]) == "no branch divides the outsiders from the rest, because of d"
}

fn refusal(tree: Sample, names: [Text]) -> Text {
  _ = beside(tree, names) catch e { return "{e}" }
  "none"
}

test "the names have to be those of some leaves, but not all" {
  expect refusal(quartet(), []) == "no outsiders were named"
  expect refusal(quartet(), ["a", "b", "c", "d"]) == "every leaf was named as an outsider"
  expect refusal(quartet(), ["a", "B", "x", "B"]) == "no leaf is named B or x"
}
