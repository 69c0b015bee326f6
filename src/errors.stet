// Why a call is refused. An importer's `export fn` can only fail with a type that's declared in a
// pub module, and made of such types. An alias there isn't enough.
part of reroot

// Why a list of nodes and branches isn't a tree that can be rooted. Each number is a branch's,
// except in `not_connected`, where it's that of a node which can't be reached from node 0.
pub type TreeError =
  | no_branches
  | unknown_end(Int)
  | bad_length(Int)
  | too_long
  | not_connected(Int)
  | closes_loop(Int)

TreeError is Shown {
  fn text(self) -> Text {
    match self {
      :no_branches => "a tree needs at least one branch"
      :unknown_end(branch) => "branch {branch} ends at a node that doesn't exist"
      :bad_length(branch) => "the length of branch {branch} is negative or isn't finite"
      :too_long => "the lengths add up to more than half of the largest float"
      :not_connected(node) => "node {node} isn't connected to node 0"
      :closes_loop(branch) => "branch {branch} closes a loop"
    }
  }
}

pub data BadPosition { position: Position }

BadPosition is Shown {
  fn text(self) -> Text {
    match @position {
      :at_node(node) => "node {node} is a leaf or doesn't exist, so it can't be the root"
      :on_branch(branch, distance) => "the tree has no point at {distance} along branch {branch}"
    }
  }
}

pub type OutsiderError =
  | no_outsiders
  | only_outsiders
  // No leaf has these names. Skipping a misspelled one could silently move the root.
  | unknown_names(List<Text>)
  | intruders(Intrusion)

// The fewest leaves that would have to join the outsiders for one branch to divide them from the
// rest.
pub data Intrusion {
  // Their numbers, in rising order, and their names in the same order.
  leaves: List<Int>,
  names: List<Text>,
  // Where the root would be if they did join.
  position: Position,
}

OutsiderError is Shown {
  fn text(self) -> Text {
    match self {
      :no_outsiders => "no outsiders were named"
      :only_outsiders => "every leaf was named as an outsider"
      :unknown_names(names) => "no leaf is named {names.join(" or ")}"
      :intruders(intrusion) =>
        "no branch divides the outsiders from the rest, because of {intrusion.names.join(", ")}"
    }
  }
}

// Why a text is refused.
pub type ReadProblem =
  | no_tree
  | expected(Text)
  | unclosed_quote
  | unclosed_bracket
  | missing_length
  | bad_length
  | too_long
  | too_few_children
  | two_labels(Text, Text)
  | annotation

// Lines and columns count from 1, and a column counts characters.
pub data ReadError { reason: ReadProblem, line: Int, column: Int }

ReadError is Shown {
  fn text(self) -> Text {
    reason = match @reason {
      :no_tree => "the text has no tree"
      :expected(what) => "expected {what}"
      :unclosed_quote => "this quote is never closed"
      :unclosed_bracket => "this square bracket is never closed"
      :missing_length => "a branch needs a length"
      :bad_length => "this length is negative or too large for a float"
      :too_long => "this tree's lengths add up to more than half of the largest float"
      :too_few_children => "the top of a tree needs at least two children"
      :two_labels(one, other) => "one branch has two labels, {one} and {other}"
      :annotation => "this annotation can't be kept, but annotations can be dropped on request"
    }

    "line {@line}, column {@column}: {reason}"
  }
}

// Why a tree isn't written. Each number is a branch's, except in `inner_name` and `not_a_tree`,
// where it's a node's. The last is only for a tree that was edited, and so is `bad_length`.
pub type WriteError =
  | inner_name(Int, Text)
  | label_like_comment(Int, Text)
  | bad_length(Int)
  | too_long(Int)
  | not_a_tree(Int)

WriteError is Shown {
  fn text(self) -> Text {
    match self {
      :inner_name(node, name) =>
        "inner node {node} is named {name}, which would be read as a support value"
      :label_like_comment(branch, label) =>
        "branch {branch} is labeled {label}, which would be read as a comment"
      :bad_length(branch) => "the length of branch {branch} is negative or isn't finite"
      :too_long(branch) =>
        "with branch {branch}, the lengths add up to more than half of the largest float"
      :not_a_tree(node) => "at node {node}, this isn't a tree whose root has two children or more"
    }
  }
}
