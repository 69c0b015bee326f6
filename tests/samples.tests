// Trees for the tests. Each node holds its name, and each branch is labeled with its own number.
import random
import reroot { Branch, Rooted, Tree }

pub type Sample = Tree<Text, Int>

// `names` has a word for each node, and each of `links` is (from, to, length).
pub fn tree_of(names: Str, links: [(Int, Int, F64)]) -> Sample {
  var branches = List<Branch<Int>>()
  for number, (from, to, length) in links {
    branches.push(Branch { from, to, length, label: number })
  }

  Tree.new(names.words().map(name => Text(name)), branches)
}

//  a           c
//   \1       3/
//    x---4---y
//   /2       9\
//  b           d
pub fn quartet() -> Sample {
  tree_of("a b c d x y", [(0, 4, 1.0), (4, 1, 2.0), (2, 5, 3.0), (5, 3, 9.0), (4, 5, 4.0)])
}

// Writes each node as (children)name:length#label.
pub fn written(rooted: Rooted<Text, Int>) -> Text { written_from(rooted, rooted.root) }

fn written_from(rooted: Rooted<Text, Int>, node: Int) -> Text {
  children = rooted.nodes[node].below.map(number => {
    branch = rooted.branches[number]
    "{written_from(rooted, branch.child)}:{branch.length}#{branch.label}"
  })

  name = rooted.nodes[node].value else ""
  if children.is_empty() { name } else { "({children.join(",")}){name}" }
}

// Makes any tree of up to 15 nodes, by adding one at a time. The seed shuffles the numbers of the
// nodes and branches, and the ends of each branch.
pub data Recipe { first: Sprout, rest: Sprouts, seed: u32 }
pub data Sprout { on: u8, length: u8 }
pub type Sprouts = List<Sprout> where it.size <= 13

// Lengths are whole numbers from 0 to 7 times `unit`, so that ties and zeros are common. Each
// node's name is its number.
pub fn Recipe.tree(self, unit: F64 = 1.0) -> Sample {
  sprouts = [@first] + @rest
  var rng = random.new(@seed), numbers = List.filled_by(sprouts.size + 1, node => node)
  names = numbers.map(node => "{node}").join(" ")
  rng.shuffle(edit numbers)

  var links = List<(Int, Int, F64)>()
  for index, sprout in sprouts {
    stem = numbers[index - Int(sprout.on) % (index + 1)]
    tip = numbers[index + 1]
    length = F64(sprout.length % 8) * unit
    links.push(if rng.below(2) == 0 { (stem, tip, length) } else { (tip, stem, length) })
  }

  rng.shuffle(edit links)
  tree_of(names, links)
}

// Generated recipes lean toward small and extreme trees, and these are more even.
pub fn random_recipe(seed: u32) -> Recipe {
  var rng = random.new(seed)
  sprouts = List.filled_by(1 + rng.below(14), _ => Sprout {
    on: u8(rng.below(256)),
    length: u8(rng.below(8)),
  })

  Recipe { first: sprouts[0], rest: copy sprouts[1..], seed }
}
