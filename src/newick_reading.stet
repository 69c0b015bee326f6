// Reads Newick trees. Each label is put on its branch as it's read, so rooting can't misplace it.
part proofs/newick_reading

import scan
import ../reroot { ReadError, ReadProblem }
import ./newick_choices { FormerRoots, ReadingChoices }
import ./newick_tokens { Reader }
import ./tree { Tree, is_usable_length }
import ./walk { Branch, has_no_crossing, is_tree }

// A tree as far as it's been read. Nodes are numbered in the order they begin, so the top is 0, and
// branch n leads down to node n + 1. That's the way back up too, so reading needs no stack.
type Draft { names: List<Text>, branches: List<Branch<Text>> }
  claim @names.size == @branches.size + 1
  claim leads_down(@branches)

spec fn leads_down(branches: [Branch<Text>]) -> Bool {
  every number, branch in branches { 0 <= branch.from <= number and branch.to == number + 1 }
}

pub fn read_trees(text: Str, choices: ReadingChoices) -> List<Tree<Text, Text>> fails ReadError {
  // Some editors begin a file with a byte order mark, which would be taken for a name.
  var reader = Reader { scanner: scan.new(text.trim_prefix("\u{feff}")), choices }
  var trees = List<Tree<Text, Text>>()
  loop {
    decreases reader.remaining()

    start = reader.skip_blanks()
    if reader.scanner.is_at_end() {
      if trees.is_empty() { fail reader.refusal(start, :no_tree) }
      return trees
    }

    draft = read_draft(edit reader)
    tree = draft.finished(choices.former_roots) catch reason { fail reader.refusal(start, reason) }
    trees.push(tree)
  }
}

// Reads one tree, and its semicolon.
fn read_draft(edit reader: Reader) -> Draft fails ReadError {
  claim if succeeds { reader.remaining() < old reader.remaining() }

  // A node is closed once its children have been read.
  var draft = Draft { names: [""], branches: [] }, node = 0, is_closed = false
  loop {
    decreases reader.remaining()

    reader.is_in_tree = node != 0
    if not is_closed and reader.eat_mark("(") {
      node = draft.add_child(node)
      continue
    }

    _ = reader.skip_blanks()
    is_label = is_closed and reader.choices.style == :supports
    word = if is_label { reader.read_word() } else { reader.read_name() }
    if not is_label { draft.names[node] = word }
    if node == 0 { break }

    (length, label) = read_branch(edit reader, if is_label { word } else { "" })
    parent = draft.branches[node - 1].from
    draft.branches[node - 1] = Branch { from: parent, to: node, length, label }

    is_closed = reader.read_separator() == :closing_parenthesis
    node = if is_closed { parent } else { draft.add_child(parent) }
  }

  // The top has no branch for these to belong to.
  if reader.eat_mark(":") {
    _ = reader.skip_blanks()
    _ = reader.read_number()
    _ = reader.read_bracketed_label()
  }

  if not reader.eat_mark(";") { fail reader.refusal_here(:expected("a semicolon")) }
  draft
}

// Returns the new node. Its branch gets a length and a label when the node ends.
fn Draft.add_child(edit self, parent: Int) -> Int {
  proved require 0 <= parent < @names.size

  child = @names.size
  @names.push("")
  @branches.push(Branch { from: parent, to: child, length: 0.0, label: "" })
  child
}

// Returns a branch's length and label. `support` is the label that came before them, if any.
fn read_branch(edit reader: Reader, support: Str) -> (F64, Text) fails ReadError {
  claim reader.remaining() <= old reader.remaining()

  if not reader.eat_mark(":") {
    is_over = reader.scanner.peek() is some(',' | ')')
    reason: ReadProblem = if is_over { :missing_length } else { :expected("a colon and a length") }
    fail reader.refusal_here(reason)
  }

  start = reader.skip_blanks()
  length = reader.read_number() else fail reader.refusal(start, :bad_length)
  if not is_usable_length(length) { fail reader.refusal(start, :bad_length) }

  end = reader.scanner.offset()
  bracketed = reader.read_bracketed_label()
  label =
    one_label(support, bracketed) else fail reader.refusal(end, :two_labels(support, bracketed))

  (length, label)
}

fn Draft.finished(take self, former_roots: FormerRoots) -> Tree<Text, Text> fails ReadProblem {
  // The first branch always hangs from the top.
  second = @next_from_top(0) else fail :too_few_children
  is_removed = former_roots == :remove and @next_from_top(second) is none
  draft = if is_removed { @without_top(second) } else { self }

  proof makes_a_tree(draft.branches)
  Tree.new(draft.names, draft.branches) catch e {
    match e {
      // Each length was checked as it was read, so only a joined one can be bad, by overflowing.
      :too_long | :bad_length(_) => fail :too_long
      else => never
    }
  }
}

// Returns the first branch after `earlier` that hangs from the top.
fn Draft.next_from_top(self, earlier: Size) -> Size? {
  for number in earlier + 1..@branches.size {
    if @branches[number].from == 0 { return number }
  }

  none
}

// Removes a top that has just the branches 0 and `second`. Every other node's number falls by one,
// so the top's first child is now node 0, and its second child hangs from that.
fn Draft.without_top(self, second: Int) -> Draft fails ReadProblem {
  proved require 0 < second < @branches.size
  proved require every number, branch in @branches {
    (branch.from == 0) == (number == 0 or number == second)
  }

  claim fails == are_two_labels(@branches[0].label, @branches[second].label)
  claim if succeeds { is_without_top(self, second, result) }

  // Every branch still divides the other nodes in the same way, so no label changes its meaning.
  claim if succeeds {
    every is_left: List<Bool> {
      every cut in 0..@branches.size {
        if divides(@branches, cut, is_left) {
          divides(result.branches, number_without_top(cut, second), is_left[1..])
        }
      }
    }
  }

  (one, other) = (@branches[0], @branches[second])
  label = one_label(one.label, other.label) else fail :two_labels(one.label, other.label)
  joined = Branch { from: 0, to: second, length: one.length + other.length, label }

  Draft {
    names: copy @names[1..],
    branches: @branches[1..].map(branch => if branch.from == 0 {
      joined
    } else {
      Branch { ..branch, from: branch.from - 1, to: branch.to - 1 }
    }),
  }
}

// Returns the label that either is, or none if they're two different ones.
fn one_label(one: Str, other: Str) -> Text? {
  if one.is_empty() { other } else if other.is_empty() or other == one { one } else { none }
}
