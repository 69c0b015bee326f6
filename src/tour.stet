// Goes round a rehung tree in the order that Newick lists it. A Rooted's fields are the caller's to
// edit, so each link and length is checked as it's reached.
import ../reroot { WriteError }
import ./rooted { Rooted, RootedBranch, RootedNode }
import ./tree { is_usable_length, max_total_length }

// A node ends after all its children, and the branch above it ends next. Each comes with its
// number, and a branch with its child too.
pub type Step<Value: Owned, Label: Owned> =
  | begin_first_child
  | begin_next_child
  | end_node(Int, read RootedNode<Value>)
  | end_branch(Int, read RootedBranch<Label>, read RootedNode<Value>)

// A node that's under way, the branch that led to it, and how many of its children are begun.
type Visit { node: Int, above: Int?, begun: Size }

// Calls `take_step` for each step, until it fails or the tree turns out to be one that couldn't be
// read. The stack is a list, since a tree may be as deep as it is large.
pub fn go_round<Value: Owned, Label: Owned>(
  rooted: Rooted<Value, Label>,
  take_step: fn(Step<Value, Label>) fails WriteError,
) fails WriteError {
  root = rooted.nodes.get(rooted.root) else fail :not_a_tree(rooted.root)
  if root.below.size < 2 { fail :not_a_tree(rooted.root) }

  var is_reached = List.filled(rooted.nodes.size, false), total_length = 0.0
  is_reached[rooted.root] = true
  var visits: List<Visit> = [Visit { node: rooted.root, above: none, begun: 0 }]
  while visits.pop() is some(visit) {
    decreases 2 * is_reached.count(reached => not reached) + visits.size

    node = rooted.nodes[visit.node]
    if node.below.get(visit.begun) is some(number) {
      branch = rooted.branches.get(number) else fail :not_a_tree(visit.node)
      if branch.parent != visit.node or is_reached.get(branch.child) != false {
        fail :not_a_tree(visit.node)
      }

      add_length(edit total_length, number, branch.length)
      is_reached[branch.child] = true
      visits.push(Visit { ..visit, begun: visit.begun + 1 })
      visits.push(Visit { node: branch.child, above: number, begun: 0 })
      take_step(if visit.begun == 0 { :begin_first_child } else { :begin_next_child })
    } else {
      take_step(:end_node(visit.node, node))
      if visit.above is some(number) {
        take_step(:end_branch(number, rooted.branches[number], node))
      }
    }
  }

  if is_reached.find_where(reached => not reached) is some(node) { fail :not_a_tree(node) }
  if rooted.branches.size != rooted.nodes.size - 1 { fail :not_a_tree(rooted.root) }
}

// Reading adds the lengths up in the tour's order, which can round past the limit where the order
// that Tree.new was given didn't.
fn add_length(edit total: F64, number: Int, length: F64) fails WriteError {
  if not is_usable_length(length) { fail :bad_length(number) }
  total += length
  if total > max_total_length { fail :too_long(number) }
}
