// Finds where an unrooted tree with branch lengths should be rooted, and hangs it from there.

pub module

import ./src/tree
import ./src/walk

pub type Branch<Label: Owned> = walk.Branch<Label>
pub type Tree<Value: Owned, Label: Owned> = tree.Tree<Value, Label>
pub type TreeError = tree.TreeError
