# reroot

A Stet package that finds where an unrooted tree should be rooted: at the middle of its longest path, beside a named group of outsiders, or where its leaves' depths vary least. It returns the rehung tree and the next best roots. Your data on nodes and branches can be of any type that can be copied, and each branch's label stays on that branch.

Add it to your project with `stet add PATH/TO/THIS/FOLDER trees/reroot`, and then:

```stet
import trees/reroot { Branch, Tree }

fn main() {
  // Nodes and branches are numbered by their places in these lists.
  tree = Tree<Text, Text>.new(["cat", "dog", "hen", "newt", "toad", "x", "y", "z"], [
    Branch { from: 0, to: 5, length: 1.0, label: "purrs" },
    Branch { from: 1, to: 5, length: 2.0, label: "barks" },
    Branch { from: 5, to: 6, length: 4.0, label: "fur" },
    Branch { from: 2, to: 6, length: 3.0, label: "feathers" },
    Branch { from: 6, to: 7, length: 7.0, label: "tadpoles" },
    Branch { from: 3, to: 7, length: 2.0, label: "crest" },
    Branch { from: 4, to: 7, length: 1.0, label: "warts" },
  ])

  rooted = reroot.at_midpoint(tree).tree
  for number in rooted.nodes[rooted.root].below {
    branch = rooted.branches[number]
    Console.print("{tree.nodes[branch.child]} {branch.length} {branch.label}")
  }

  _ = reroot.beside_outsiders(tree, ["cat", "hen"], name => name) catch e {
    Console.print("{e}")
    return
  }
}
```

That prints:

    y 1.5 tadpoles
    z 5.5 tadpoles
    no branch divides the outsiders from the rest, because of dog

demo/main.stet is a longer program, which draws a tree from each kind of root.

## Choosing a root

| Call | Where the root goes | Its score (lower is better) | The alternatives |
|-|-|-|-|
| `at_midpoint(tree)` | The middle of the longest path | The distance to the farthest leaf | The inner nodes nearest to that middle |
| `at_even_depths(tree)` | Where leaf depths vary least | Their standard deviation | The best points on other branches |
| `beside_outsiders(tree, names, name_of)` | The middle of the branch between those leaves and the rest | How many leaves are on the wrong side | The middles of other branches |

Each returns a `Rooting`, with the rehung `tree`, the `chosen` position and its score, and up to three `alternatives`, best first. Pass `alternatives: n` for another number. `at(tree, position)` hangs the tree from one of those, or from any position of your own: `:at_node(node)`, or `:on_branch(branch, distance)` measured from the branch's `from` end.

`Tree.new` fails unless the branches join all the nodes with no loop, and every length is finite and not negative. `beside_outsiders` fails if a name matches no leaf, or if no single branch divides the outsiders from the rest. In that case `:intruders(…)` has the fewest leaves that would have to join them, and where the root would then be.

## The rehung tree

Nodes and branches keep their numbers. A node has its `value`, the branch `above` it and the branches `below` it, and a branch has its `parent`, `child`, `length` and `label`. `preorder` lists the nodes from the root down, and `depths()` gives their distances from it.

If the root is inside a branch, it's a new last node with no value, and the branch's second part is a new last branch. Both parts carry the label, since both separate the same leaves. No node is ever removed, so a former root stays as a node with one child.

Nothing recurses, and the time grows as n log n. A tree of a million nodes takes about a second to root.

## What's proved, and what's tested

These are proved of every tree that the four calls return, for the types of data that this repository uses:
- Every node keeps its value. Every branch joins the same two nodes with the same length and label, except that a split one becomes two, which join its ends to the root and both have its label.
- So every label still divides the original nodes, and with them the leaves, into the same two sets (proved.stet).
- The root is the node, or on the branch, that's reported as chosen. Every other node has one parent, going up from it leads to the root, and `above` and `below` agree with the branches. That no node or branch was left unreached is checked on every call.

These are only tested, against slow and obvious versions on generated trees:
- Distances between leaves are unchanged. The part that isn't proved is that a split branch's two lengths add up to exactly the original, with no rounding. A sum of floats that you make along a path can still round differently.
- Each root is the right one, the scores and alternatives are right, the right intruders are reported, and no leaf becomes the root.
- `preorder` and `depths()` are right, bad input is refused, and no call panics or runs forever on a valid tree.
