// Writes a rehung tree as Newick, unless it wouldn't read back the same.
import ../reroot { WriteError }
import ./newick_choices { Style, Underscores }
import ./newick_tokens { write_name, write_word }
import ./rooted { Rooted }
import ./tree { is_usable_length, max_total_length }

// A node that's being written, the branch that led to it, and how many of its children are begun.
type Visit { node: Int, above: Int?, begun: Size }

// The stack is a list, since a tree may be as deep as it is large. A Rooted's fields are the
// caller's to edit, so each link is checked as it's followed.
pub fn write_tree<Value: Owned, Label: Owned>(
  rooted: Rooted<Value, Label>,
  style: Style,
  name_of: fn(Value) -> Text,
  label_of: fn(Label) -> Text,
  underscores: Underscores,
) -> Text fails WriteError {
  root = rooted.nodes.get(rooted.root) else fail :not_a_tree(rooted.root)
  if root.below.size < 2 { fail :not_a_tree(rooted.root) }

  var is_reached = List.filled(rooted.nodes.size, false)
  is_reached[rooted.root] = true
  var visits: List<Visit> = [Visit { node: rooted.root, above: none, begun: 0 }]
  var text = "", total_length = 0.0
  while visits.pop() is some(visit) {
    decreases 2 * is_reached.count(reached => not reached) + visits.size

    node = rooted.nodes[visit.node]
    if node.below.get(visit.begun) is some(number) {
      branch = rooted.branches.get(number) else fail :not_a_tree(visit.node)
      if branch.parent != visit.node or is_reached.get(branch.child) != false {
        fail :not_a_tree(visit.node)
      }

      // Reading adds the lengths up in this order, which can round past the limit where the order
      // that Tree.new was given didn't.
      if not is_usable_length(branch.length) { fail :bad_length(number) }
      total_length += branch.length
      if total_length > max_total_length { fail :too_long(number) }

      text.add(if visit.begun == 0 { "(" } else { "," })
      is_reached[branch.child] = true
      visits.push(Visit { ..visit, begun: visit.begun + 1 })
      visits.push(Visit { node: branch.child, above: number, begun: 0 })
      continue
    }

    is_inner = not node.below.is_empty()
    has_support_place = is_inner and style == :supports
    name = if node.value is some(value) { name_of(value) } else { "" }
    if has_support_place and not name.is_empty() { fail :inner_name(visit.node, name) }
    if is_inner { text.add(")") }
    write_name(edit text, name, underscores)
    if visit.above is some(number) {
      branch = rooted.branches[number]
      write_branch(edit text, number, branch.length, label_of(branch.label), has_support_place)
    }
  }

  if is_reached.find_where(reached => not reached) is some(node) { fail :not_a_tree(node) }
  if rooted.branches.size != rooted.nodes.size - 1 { fail :not_a_tree(rooted.root) }
  text + ";"
}

// Writes the label before the length if there's a place for a support value, and otherwise after
// it.
fn write_branch(edit text: Text, number: Int, length: F64, label: Str, has_support_place: Bool)
    fails WriteError {
  if has_support_place { write_word(edit text, label) }
  text.add(":{length}")
  if has_support_place or label.is_empty() { return }

  if label.starts_with("&") { fail :label_like_comment(number, label) }
  text.add("[")
  write_word(edit text, label)
  text.add("]")
}
