// Trees for the tests. Each node holds its name, and each branch is labeled with its own number.
import reroot { Branch, Tree }

pub type Sample = Tree<Text, Int>

// `names` has a word for each node, and each of `links` is (from, to, length).
pub fn tree_of(names: Str, links: [(Int, Int, F64)]) -> Sample {
  var branches = List<Branch<Int>>()
  for number, (from, to, length) in links {
    branches.push(Branch { from, to, length, label: number })
  }

  Tree.new(names.words().map(name => Text(name)), branches)
}
