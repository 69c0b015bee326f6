// What the Newick tests share. These pass every choice on, so a test of one of the package's own
// defaults has to call the package itself.
import random
import reroot { Annotations, FormerRoots, Rooted, Style, Tree, Underscores }

// Reads a text that has just one tree.
pub fn read(
  text: Str,
  style: Style,
  former_roots: FormerRoots = :keep,
  underscores: Underscores = :literal,
  annotations: Annotations = :refuse,
) -> Tree<Text, Text> {
  trees = reroot.read_newick(text, style, former_roots, underscores, annotations)
  [tree] = trees else panic("the text has one tree")
  tree
}

pub fn write(
  rooted: Rooted<Text, Text>,
  style: Style,
  underscores: Underscores = :literal,
) -> Text {
  reroot.write_newick(rooted, style, name => name, label => label, underscores)
}

// Hangs a tree from its top.
pub fn hung(tree: Tree<Text, Text>) -> Rooted<Text, Text> { reroot.at(tree, :at_node(0)) }

pub fn beside(tree: Tree<Text, Text>, names: [Str]) -> Rooted<Text, Text> {
  reroot.beside_outsiders(tree, names, name => name).tree
}

// Takes each tree in a text to its midpoint and back to text, in the supports style.
pub fn at_midpoints(text: Str, former_roots: FormerRoots) -> List<Text> {
  trees = reroot.read_newick(text, :supports, former_roots)
  trees.map(tree => write(reroot.at_midpoint(tree).tree, :supports))
}

// Lists the trees that a text is read as, or returns the message that it's refused with.
pub fn listing(
  text: Str,
  style: Style = :supports,
  former_roots: FormerRoots = :keep,
  annotations: Annotations = :refuse,
) -> Text {
  trees = reroot.read_newick(text, style, former_roots, :literal, annotations) catch e {
    return "{e}"
  }

  trees.map(tree => listed(tree)).join("; ")
}

// Lists the nodes' names, and then each branch as from-to:length[label].
pub fn listed(tree: Tree<Text, Text>) -> Text {
  branches = tree.branches.map(branch => {
    label = if branch.label.is_empty() { "" } else { "[{branch.label}]" }
    "{branch.from}-{branch.to}:{branch.length}{label}"
  })

  "{tree.nodes.join("|")} {branches.join(" ")}"
}

pub const awkward: List<Text> = [
  "", "a", "é", "&", "_", " ", "\n", "'", "(", ")", "[", "]", ":", ";", ",",
]

// Replaces `count` of a text's characters with awkward ones, or with nothing.
pub fn damaged(edit rng: random.Rng, text: Str, count: Int) -> Text {
  var parts = text.chars.map(char => "{char}")
  for _ in 0..count {
    parts[rng.below(parts.size)] = awkward[rng.below(awkward.size)]
  }

  parts.join("")
}
