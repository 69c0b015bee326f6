// Writes a rehung tree as Newick, unless it wouldn't read back the same.
import ../reroot { WriteError }
import ./newick_choices { Style, Underscores }
import ./newick_tokens { write_name, write_word }
import ./rooted { Rooted, RootedNode }
import ./tour { go_round }

pub fn write_tree<Value: Owned, Label: Owned>(
  rooted: Rooted<Value, Label>,
  style: Style,
  name_of: fn(Value) -> Text,
  label_of: fn(Label) -> Text,
  underscores: Underscores,
) -> Text fails WriteError {
  var text = ""
  go_round(rooted, step => match step {
    :begin_first_child => text.add("(")
    :begin_next_child => text.add(",")
    :end_node(number, node) => {
      name = if node.value is some(value) { name_of(value) } else { "" }
      if has_support_place(node, style) and not name.is_empty() {
        fail WriteError.inner_name(number, name)
      }

      if not node.below.is_empty() { text.add(")") }
      write_name(edit text, name, underscores)
    }
    :end_branch(number, branch, child) => {
      label = label_of(branch.label)
      write_branch(edit text, number, branch.length, label, has_support_place(child, style))
    }
  })

  text + ";"
}

// Whether what follows the node's closing parenthesis would be read as a support value.
fn has_support_place<Value: Owned>(node: RootedNode<Value>, style: Style) -> Bool {
  style == :supports and not node.below.is_empty()
}

// Writes the label before the length if there's a place for a support value, and otherwise after
// it.
fn write_branch(edit text: Text, number: Int, length: F64, label: Str, is_support: Bool)
    fails WriteError {
  if is_support { write_word(edit text, label) }
  text.add(":{length}")
  if is_support or label.is_empty() { return }

  if label.starts_with("&") { fail :label_like_comment(number, label) }
  text.add("[")
  write_word(edit text, label)
  text.add("]")
}
