// Finds where an unrooted tree with branch lengths should be rooted, and hangs it from there.

pub module

part src/errors

must only panic explicitly
must terminate

import ./src/even_depths
import ./src/midpoint
import ./src/newick_choices { ReadingChoices }
import ./src/newick_reading
import ./src/newick_writing
import ./src/outsider_rules {
  hangs_apart, has_both_kinds, have_true_scores, is_fair_refusal, is_known, named_leaves,
}
import ./src/outsiders
import ./src/ranking
import ./src/rooted
import ./src/rules { are_roots, is_ranked, is_rehung, is_root }
import ./src/tree as unrooted
import ./src/walk

pub type Branch<Label: Owned> = walk.Branch<Label>
pub type Tree<Value: Owned, Label: Owned> = unrooted.Tree<Value, Label>

pub type Rooted<Value: Owned, Label: Owned> = rooted.Rooted<Value, Label>
pub type RootedNode<Value: Owned> = rooted.RootedNode<Value>
pub type RootedBranch<Label: Owned> = rooted.RootedBranch<Label>

pub type Candidate = ranking.Candidate
pub type Rooting<Value: Owned, Label: Owned> = ranking.Rooting<Value, Label>

pub type Style = newick_choices.Style
pub type FormerRoots = newick_choices.FormerRoots
pub type Underscores = newick_choices.Underscores
pub type Annotations = newick_choices.Annotations

// A place for a root: a node that isn't a leaf, or a branch and a distance from its `from` end.
//
// This is declared here, and isn't an alias like those above, because BadPosition and Intrusion
// hold one. An importer can only export an error whose parts are all declared in a pub module.
pub type Position = at_node(Int) | on_branch(Int, F64)

// How many runners-up are returned, unless you ask for another number.
pub const default_alternatives = 3

// Roots the tree at the middle of the longest path between two leaves. A score is the distance to
// the farthest leaf, so the alternatives are the inner nodes that are nearest to that middle.
pub fn at_midpoint<Value: Owned + Copy, Label: Owned + Copy>(
  tree: Tree<Value, Label>,
  alternatives: Size = default_alternatives,
) -> Rooting<Value, Label> {
  claim is_rehung(tree, result.chosen.position, result.tree)
  claim is_ranked(midpoint.candidates(tree), alternatives, result)
  claim are_roots(tree, result.alternatives)

  ranking.choose(tree, midpoint.candidates(tree), alternatives)
}

// Roots the tree at the middle of the branch that divides the named leaves from the rest. A name
// stands for every leaf that has it. A score is how many leaves are on the wrong side of a root, so
// the chosen one's is 0.
pub fn beside_outsiders<Value: Owned + Copy, Label: Owned + Copy>(
  tree: Tree<Value, Label>,
  names: [Str],
  name_of: fn(Value) -> Text,
  alternatives: Size = default_alternatives,
) -> Rooting<Value, Label> fails OutsiderError {
  claim if succeeds { is_rehung(tree, result.chosen.position, result.tree) }
  claim if succeeds {
    is_ranked(outsiders.candidates(tree, names, name_of), alternatives, result)
  }

  claim if succeeds { are_roots(tree, result.alternatives) }

  // The root has the named leaves below one child, and the rest below the other.
  spec is_outsider = named_leaves(tree, names, name_of)
  claim if succeeds {
    hangs_apart(result.tree, is_outsider) and result.chosen.score == 0.0
  }

  claim if succeeds {
    has_both_kinds(tree, is_outsider) and every name in names { is_known(tree, name, name_of) }
  }

  claim if succeeds { have_true_scores(tree, result.alternatives, is_outsider) }

  // It only fails for a reason that's true. Intruders are leaves that weren't named, and as few as
  // can be, and they're only reported if no branch sets the outsiders apart.
  claim if fails error { is_fair_refusal(tree, names, name_of, error) }

  rooting = ranking.choose(tree, outsiders.candidates(tree, names, name_of), alternatives)
  proof outsiders.rehanging_separates_outsiders(
    tree, rooting.chosen.position, rooting.tree, is_outsider,
  )
  rooting
}

// Roots the tree where its leaves' depths vary least. A score is their standard deviation, and the
// alternatives are the best points on the other branches.
pub fn at_even_depths<Value: Owned + Copy, Label: Owned + Copy>(
  tree: Tree<Value, Label>,
  alternatives: Size = default_alternatives,
) -> Rooting<Value, Label> {
  claim is_rehung(tree, result.chosen.position, result.tree)
  claim is_ranked(even_depths.candidates(tree), alternatives, result)
  claim are_roots(tree, result.alternatives)

  ranking.choose(tree, even_depths.candidates(tree), alternatives)
}

// Hangs the tree from a position of your choice. A position on a branch always splits it, even at
// one of its ends.
pub fn at<Value: Owned + Copy, Label: Owned + Copy>(
  tree: Tree<Value, Label>,
  position: Position,
) -> Rooted<Value, Label> fails BadPosition {
  claim succeeds == is_root(tree, position)
  claim if succeeds { is_rehung(tree, position, result) }

  if not rooted.can_root_at(tree, position) { fail BadPosition { position } }
  rooted.rehang(tree, position)
}

// Returns the trees in a Newick text, in order. A node's value is its name, and a name or a label
// that's empty means none. Nodes are numbered in the order they begin, so the top is node 0.
//
// A top with two children is a former root. If you remove it, its two branches become one, and node
// 0 is its first child.
//
// With `underscores: :as_spaces`, each underscore in an unquoted name is read as a space.
//
// An annotation is a comment that begins with &. One inside a tree's parentheses refuses the text,
// unless you pass `annotations: :drop`.
pub fn read_newick(
  text: Str,
  style: Style,
  former_roots: FormerRoots = :keep,
  underscores: Underscores = :literal,
  annotations: Annotations = :refuse,
) -> List<Tree<Text, Text>> fails ReadError {
  claim never panics
  claim terminates

  newick_reading.read_trees(text, ReadingChoices { style, former_roots, underscores, annotations })
}

// Returns the tree as Newick text that reads back the same in this style, and with this choice of
// `underscores`, or else fails. An empty name or label means none.
//
// With `underscores: :as_spaces`, a name's spaces are written as underscores, unless it needs
// quotes for something else, such as an underscore of its own.
pub fn write_newick<Value: Owned, Label: Owned>(
  tree: Rooted<Value, Label>,
  style: Style,
  name_of: fn(Value) -> Text,
  label_of: fn(Label) -> Text,
  underscores: Underscores = :literal,
) -> Text fails WriteError {
  newick_writing.write_tree(tree, style, name_of, label_of, underscores)
}
