// Roots a small tree of animals in each of the three ways, and draws the results.
import reroot { Branch, Position, Rooted, Rooting, Tree }

// A node holds its name, and a branch holds how well the data supports it, as a percentage.
type Animals = Tree<Text, Int?>

const names: List<Text> = [
  "human", "chimp", "mouse", "rat", "opossum", "chicken", "p", "q", "r", "s",
]

fn animals() -> Animals {
  Tree.new(names, [
    branch("human", "p", 1.0),
    branch("chimp", "p", 1.0),
    branch("mouse", "q", 8.0),
    branch("rat", "q", 9.0),
    branch("p", "r", 12.0, support: 100),
    branch("q", "r", 27.0, support: 98),
    branch("r", "s", 9.0, support: 71),
    branch("opossum", "s", 18.0),
    branch("chicken", "s", 24.0),
  ])
}

fn branch(from: Str, to: Str, length: F64, support: Int? = none) -> Branch<Int?> {
  Branch { from: number_of(from), to: number_of(to), length, label: support }
}

fn number_of(name: Str) -> Int { names.find(name) else panic("{name} isn't in the list") }

fn main() {
  tree = animals()
  show("At the midpoint", "farthest leaf", tree, reroot.at_midpoint(tree, alternatives: 2))
  show("At the most even depths", "deviation", tree, reroot.at_even_depths(tree, alternatives: 2))

  for group in [["chicken", "opossum"], ["chicken", "human"]] {
    title = "Beside {group.join(" and ")}"
    rooting = reroot.beside_outsiders(tree, group, name => name, alternatives: 2) catch e {
      Console.print("{title}: {e}")
      continue
    }

    show(title, "misplaced leaves", tree, rooting)
  }
}

fn show(title: Str, measure: Str, tree: Animals, rooting: Rooting<Text, Int?>) {
  Console.print(title)
  draw(rooting.tree)
  for rank, candidate in [rooting.chosen] + rooting.alternatives {
    place = describe(tree, candidate.position)
    Console.print("  {rank + 1}. {place} ({measure}: {candidate.score.round_to(2)})")
  }

  Console.print("")
}

fn draw(rooted: Rooted<Text, Int?>) {
  for number in rooted.preorder {
    node = rooted.nodes[number]
    var line = "  " + "|  ".repeat(node.level) + (node.value else "(root)")
    if node.above is some(above) {
      line.add(" {rooted.branches[above].length.round_to(2)}")
      if rooted.branches[above].label is some(support) { line.add(" [{support}%]") }
    }

    Console.print(line)
  }
}

fn describe(tree: Animals, position: Position) -> Text {
  match position {
    :at_node(node) => "at {tree.nodes[node]}"
    :on_branch(number, distance) => {
      ends = tree.branches[number]
      "{distance.round_to(2)} from {tree.nodes[ends.from]} toward {tree.nodes[ends.to]}"
    }
  }
}
