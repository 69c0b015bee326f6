// Takes Newick texts of a million nodes or marks from text to text, in the shapes that would make a
// careless reader or writer recurse too deeply or take quadratic time.
import reroot { Rooted }

const leaf_count = 500_000

fn insist(holds: Bool, what: Str) {
  if not holds { panic("it isn't so that {what}") }
}

fn write(rooted: Rooted<Text, Text>) -> Text {
  reroot.write_newick(rooted, :supports, name => name, label => label)
}

// Each label is how many leaves are below its branch, which are those with lower numbers.
fn ladder() -> Text {
  var text = "(".repeat(leaf_count - 1) + "0:1"
  for leaf in 1..leaf_count { text.add(",{leaf}:0.25){leaf + 1}:0.1") }
  text + ";"
}

fn try_ladder() {
  tree = reroot.read_newick(ladder(), :supports, :remove)[0]
  written = write(reroot.at_midpoint(tree).tree)
  again = reroot.at(reroot.read_newick(written, :supports)[0], :at_node(0))
  insist(write(again) == written, "the ladder reads back the same")

  var leaves_below = again.nodes.map(node => Int(node.below.is_empty())), labeled = 0
  for node in reverse again.preorder {
    branch = again.branches[again.nodes[node].above else continue]
    leaves_below[branch.parent] += leaves_below[node]
    count = branch.label.to_int() else continue
    insist(leaves_below[node] == count or leaves_below[node] == leaf_count - count, "labels fit")
    labeled += 1
  }

  insist(leaves_below[0] == leaf_count, "the ladder has all its leaves")
  insist(labeled == leaf_count - 1, "the ladder has all its labels, and the split one twice")
}

fn try_unchanged(text: Str) {
  trees = reroot.read_newick(text, :supports)
  written = trees.map(tree => write(reroot.at(tree, :at_node(0)))).join("")
  insist(written == text, "a text that's as it would be written comes back unchanged")
}

fn try_underscores(text: Str, first_name: Str) {
  tree = reroot.read_newick(text, :names, underscores: :as_spaces)[0]
  insist(tree.nodes[1] == first_name, "underscores are read as spaces")
  rooted = reroot.at(tree, :at_node(0))
  written = reroot.write_newick(rooted, :names, name => name, label => label, :as_spaces)
  insist(written == text, "spaces are written as underscores")
}

// The most even point is (x's length - 3) / 2 along x's branch. NOTES.md lets it lose from up to
// 3e-8 of the greatest depth for each node, which here is 0.108.
fn try_most_even() {
  pairs = ",(a:1,b:3):1".repeat(300_000)
  near = reroot.read_newick("(x:3.00002{pairs});", :names)[0]
  insist(reroot.at_even_depths(near).chosen.position == :at_node(0), "a point 1e-5 away loses")
  far = reroot.read_newick("(x:3.216{pairs});", :names)[0]
  insist(reroot.at_even_depths(far).chosen.position is :on_branch(0, _), "one at the limit wins")
}

fn try_refused(text: Str, column: Int) {
  _ = reroot.read_newick(text, :supports) catch e {
    insist(e.line == 1 and e.column == column, "the refusal is at column {column}: {e}")
    return
  }

  panic("a bad text was accepted")
}

fn main() {
  started = Clock.monotonic()
  try_ladder()
  Console.print("ladder: {Clock.monotonic() - started}")

  try_most_even()

  million = 1_000_000
  try_unchanged("(" + "a:1[9],".repeat(million) + "b:2);")
  try_unchanged("(a:1," + "(".repeat(million) + "b:1" + ")9:1".repeat(million) + ");")
  try_unchanged("(a:1,b:2);".repeat(million / 3))
  try_unchanged("('" + "''".repeat(million) + "':1,b:2);")

  try_underscores("(" + "a_b:1[x_y],".repeat(million) + "'c_d':2);", "a b")
  try_underscores("(" + "_".repeat(million) + ":1,b:2);", " ".repeat(million))

  annotated = "(" + "a:1[&x],".repeat(million) + "b:2);"
  dropped = reroot.read_newick(annotated, :supports, annotations: :drop)[0]
  insist(dropped.branches.size == million + 1, "a million annotations are dropped")
  try_refused(annotated, 5)
  try_refused("(" + "a[c]:1,".repeat(million) + "[" + " ".repeat(million) + "&]b:2);", 7_000_002)

  for mark in ["(", " ", "[]"] { try_refused(mark.repeat(million), mark.size * million + 1) }
  for mark in ["[", ")", ";"] { try_refused(mark.repeat(million), 1) }
  try_refused("(a:" + "9".repeat(million) + ",b:1);", 4)
  Console.print("all: {Clock.monotonic() - started}")
}
