// What a caller chooses about how Newick is read and written.

// What the text after a closing parenthesis means: the label of the branch above that node, or the
// node's name.
pub type Style = supports | names

// What becomes of a top with two children.
pub type FormerRoots = keep | remove

// What an underscore in an unquoted name means: itself, or a space. In a label it's always itself.
pub type Underscores = literal | as_spaces

// What becomes of a comment that begins with &, inside a tree. It may hold data, such as a support
// value, and the text doesn't say whether that's a node's or a branch's.
pub type Annotations = refuse | drop

pub data ReadingChoices {
  style: Style,
  former_roots: FormerRoots,
  underscores: Underscores,
  annotations: Annotations,
}
