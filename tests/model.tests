// Slow, obvious versions of the spec's terms. They read only lists of nodes and branches, and call
// nothing of the package's.
import reroot { Position, Rooted }
import ./samples { Sample }

pub data Link { a: Int, b: Int, length: F64 }
pub data Graph { size: Int, links: List<Link> }

pub fn graph_of(tree: Sample) -> Graph {
  links = tree.branches.map(branch => Link { a: branch.from, b: branch.to, length: branch.length })
  Graph { size: tree.nodes.size, links }
}

pub fn graph_of_rooted(rooted: Rooted<Text, Int>) -> Graph {
  links =
    rooted.branches.map(branch => Link { a: branch.parent, b: branch.child, length: branch.length })
  Graph { size: rooted.nodes.size, links }
}

pub fn Graph.degree(self, node: Int) -> Int {
  @links.count(link => link.a == node or link.b == node)
}

pub fn Graph.leaves(self) -> List<Int> {
  List.filled_by(@size, node => node).filter(node => @degree(node) == 1)
}

// Returns the distance to each node, or none if the way there is through the link `cut`.
fn Graph.spread(self, start: Int, cut: Int?) -> List<F64?> {
  var found = List<F64?>.filled(@size, none)
  found[start] = 0.0
  for _ in 0..@size {
    for number, link in @links {
      if cut == number { continue }
      match (found[link.a], found[link.b]) {
        (some(distance), none) => found[link.b] = distance + link.length
        (none, some(distance)) => found[link.a] = distance + link.length
        else => {}
      }
    }
  }

  found
}

pub fn Graph.distances(self, start: Int) -> List<F64> {
  @spread(start, none).map(distance => distance else panic("a tree is connected"))
}

// The two sets of leaves that are left when a link is cut. The one with the lowest leaf is first.
pub fn Graph.divided_by(self, cut: Int) -> [List<Int>; 2] {
  leaves = @leaves()
  found = @spread(leaves[0], cut)
  [leaves.filter(leaf => found[leaf] is not none), leaves.filter(leaf => found[leaf] is none)]
}

// The distance from a position to each leaf.
pub fn Graph.leaf_depths(self, position: Position) -> List<F64> {
  match position {
    :at_node(node) => {
      distances = @distances(node)
      @leaves().map(leaf => distances[leaf])
    }
    :on_branch(number, distance) => {
      link = @links[number]
      from_a = @distances(link.a)
      from_b = @distances(link.b)
      @leaves().map(leaf => min(from_a[leaf] + distance, from_b[leaf] + (link.length - distance)))
    }
  }
}

pub fn largest(numbers: [F64]) -> F64 {
  var found = numbers[0]
  for number in numbers { found = max(found, number) }
  found
}

pub fn Graph.longest_path(self) -> F64 {
  largest(@leaves().map(leaf => largest(@leaf_depths(:at_node(leaf)))))
}

pub fn standard_deviation(numbers: [F64]) -> F64 {
  var total = 0.0, squares = 0.0
  for number in numbers { total += number }
  for number in numbers { squares += (number - total / F64(numbers.size)).powi(2) }
  (squares / F64(numbers.size)).sqrt()
}

// The lowest deviation of leaf depths anywhere on a link, found by narrowing in on it. The variance
// is a parabola along the link, so it has one low point.
pub fn Graph.least_deviation_on(self, number: Int) -> F64 {
  length = @links[number].length
  at_start = @leaf_depths(:on_branch(number, 0.0))
  at_end = @leaf_depths(:on_branch(number, length))
  var low = 0.0, high = 1.0
  for _ in 0..70 {
    third = (high - low) / 3.0
    if deviation_between(at_start, at_end, low + third)
        < deviation_between(at_start, at_end, high - third) {
      high -= third
    } else {
      low += third
    }
  }

  deviation_between(at_start, at_end, low)
}

fn deviation_between(start: [F64], end: [F64], share: F64) -> F64 {
  standard_deviation(List.filled_by(start.size, i => start[i] + (end[i] - start[i]) * share))
}
