// From text to text, a label stays on its branch, and a name on its node.
import random
import reroot { FormerRoots, Rooted, Style, Tree }
import ./newick_helpers { beside, read, write }

const seven_leaves = "((a:1,b:1)90:1,(c:1,d:1)80:1,(e:1,(f:1,g:1)60:1)70:1);"

test "support values stay on their branches" {
  rooted = beside(read(seven_leaves, :supports), ["f"])
  expect write(rooted, :supports)
    == "(((((a:1,b:1)90:1,(c:1,d:1)80:1)70:1,e:1)60:1,g:1):0.5,f:0.5);"
  expect write(rooted, :names)
    == "(((((a:1,b:1):1[90],(c:1,d:1):1[80]):1[70],e:1):1[60],g:1):0.5,f:0.5);"
}

test "names stay on their nodes" {
  rooted = beside(read(seven_leaves, :names), ["f"])
  expect write(rooted, :names) == "(((((a:1,b:1)90:1,(c:1,d:1)80:1):1,e:1)70:1,g:1)60:0.5,f:0.5);"
  expect write(rooted, :supports) fails :inner_name(_, "90")
}

test "a support value can end up on a leaf's branch" {
  tree = read("(a:1,(b:1,c:5)100:2);", :supports, :remove)
  expect write(beside(tree, ["c"]), :supports) == "((a:3[100],b:1):2.5,c:2.5);"
  expect write(beside(tree, ["a"]), :supports) == "(a:1.5[100],(b:1,c:5)100:1.5);"
}

// Makes trees as text. The leaves are n0, n1 and so on, and the labels are L1, L2 and so on. A
// third of the branches have no label.
type Maker { rng: random.Rng, style: Style, leaves: Int = 0, labels: Int = 0 }

fn Maker.children(edit self, count: Int, depth: Int) -> Text {
  var children = List<Text>()
  for _ in 0..count { children.push(@subtree(depth)) }
  "({children.join(",")})"
}

fn Maker.subtree(edit self, depth: Int) -> Text {
  is_leaf = depth == 0 or @rng.below(3) == 0
  var node = ""
  if is_leaf {
    node = "n{@leaves}"
    @leaves += 1
  } else {
    count = 1 + @rng.below(3)
    node = @children(count, depth - 1)
  }

  length = @rng.below(8)
  if @rng.below(3) == 0 { return "{node}:{length}" }
  @labels += 1
  if is_leaf or @style == :names or @rng.below(4) == 0 { return "{node}:{length}[L{@labels}]" }
  "{node}L{@labels}:{length}"
}

// What such a text says, found by matching parentheses, and without the package's reader: for each
// label, the leaves on the side of its branch that doesn't have n0.
fn divisions(text: Str) -> Set<(Text, List<Text>)> {
  var found = Set<(Text, List<Text>)>()
  for at, byte in text.bytes {
    if byte != 'L' { continue }
    var start = at, depth = 0
    while depth > 0 or text[start - 1] is not '(' | ',' {
      start -= 1
      if text[start] == ')' { depth += 1 }
      if text[start] == '(' { depth -= 1 }
    }

    inside = leaves_in(text[start..at])
    outside = leaves_in(text).filter(leaf => not inside.has(leaf))
    found.add((words_in(text[at..])[0], if inside.has("n0") { outside } else { inside }))
  }

  found
}

fn words_in(text: Str) -> List<Text> { text.split_in(ascii_set("()[]:,;")).map(word => Text(word)) }

fn leaves_in(text: Str) -> List<Text> {
  words_in(text).filter(word => word.starts_with("n")).sorted()
}

fn every_rooting(tree: Tree<Text, Text>) -> List<Rooted<Text, Text>> {
  var rootings: List<Rooted<Text, Text>> = [
    reroot.at_midpoint(tree).tree,
    reroot.at_even_depths(tree).tree,
    beside(tree, ["n0"]),
  ]

  for node in 0..tree.nodes.size {
    if not tree.is_leaf(node) { rootings.push(reroot.at(tree, :at_node(node))) }
  }

  for number, branch in tree.branches {
    rootings.push(reroot.at(tree, :on_branch(number, branch.length / 4.0)))
  }

  rootings
}

test "from text to text, every label separates the same leaves, wherever the root is put" (
  seed: u32,
  style: Style,
  former_roots: FormerRoots,
) {
  var maker = Maker { rng: random.new(seed), style }
  count = 2 + maker.rng.below(2)
  given = maker.children(count, 2) + ";"
  trees = reroot.read_newick(given, style, former_roots) catch e {
    expect e.reason is :two_labels(_, _) and count == 2 and former_roots == :remove
    return
  }

  expected = divisions(given)
  for rooted in every_rooting(trees[0]) {
    for written_style in Style.all {
      written = write(rooted, written_style)
      expect divisions(written) == expected and leaves_in(written) == leaves_in(given)
    }
  }
}
