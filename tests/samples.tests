// Trees for the tests. Each node holds its name, and each branch is labeled with its own number.
import reroot { Branch, Rooted, Tree }

pub type Sample = Tree<Text, Int>

// `names` has a word for each node, and each of `links` is (from, to, length).
pub fn tree_of(names: Str, links: [(Int, Int, F64)]) -> Sample {
  var branches = List<Branch<Int>>()
  for number, (from, to, length) in links {
    branches.push(Branch { from, to, length, label: number })
  }

  Tree.new(names.words().map(name => Text(name)), branches)
}

//  a           c
//   \1       3/
//    x---4---y
//   /2       9\
//  b           d
pub fn quartet() -> Sample {
  tree_of("a b c d x y", [(0, 4, 1.0), (4, 1, 2.0), (2, 5, 3.0), (5, 3, 9.0), (4, 5, 4.0)])
}

// Writes each node as (children)name:length#label.
pub fn written(rooted: Rooted<Text, Int>) -> Text { written_from(rooted, rooted.root) }

fn written_from(rooted: Rooted<Text, Int>, node: Int) -> Text {
  children = rooted.nodes[node].below.map(number => {
    branch = rooted.branches[number]
    "{written_from(rooted, branch.child)}:{branch.length}#{branch.label}"
  })

  name = rooted.nodes[node].value else ""
  if children.is_empty() { name } else { "({children.join(",")}){name}" }
}
