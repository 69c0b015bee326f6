# reroot

A tree that's inferred from similarities, such as a family tree of species, has branch lengths but no natural top. This Stet package finds where its root should go, and hangs the tree from there without moving any label to the wrong branch. It can put the root at the middle of the longest path, beside a group of outsiders, or where the leaves' depths vary least.

This page relies on four terms:

- **Newick** is the usual way to write a tree as text. Parentheses group a node's children, and a colon gives the length of the branch above a node. So `((a:1,b:2)90:3,c:4,d:5);` has four leaves, and `a` and `b` share a branch of length 3. The outermost parentheses are the tree's top.
- A **support value**, such as that 90, says how well the data supports a branch. It's written like a node's name, but it's the label of the branch above that node.
- **Outsiders**, also called an outgroup, are leaves that you know to have split off first. The root belongs between them and the remaining leaves, which are the insiders.
- A **former root** is a top with just two children. It's left over from an earlier rooting, and cuts what is really one branch in two.

## Rooting a tree from text to text

Add the package to your project with `stet add PATH/TO/THIS/FOLDER trees/reroot`. This program reads two trees, removes the second one's former root, and roots each beside the outsider `f`:

```stet
import trees/reroot

fn main() {
  text = "((a:1,b:1)90:1,(c:1,d:1)80:1,(e:1,(f:1,g:1)60:1)70:1); ((a:1,f:2)95:1,(c:1,d:8)95:2);"

  // The style :supports says that a support value follows each closing parenthesis.
  for tree in reroot.read_newick(text, :supports, former_roots: :remove) {
    rooted = reroot.beside_outsiders(tree, ["f"], name => name).tree
    Console.print(reroot.write_newick(rooted, :supports, name => name, label => label))
  }
}
```

That prints:

    (((((a:1,b:1)90:1,(c:1,d:1)80:1)70:1,e:1)60:1,g:1):0.5,f:0.5);
    ((a:1,(c:1,d:8)95:3):1,f:1);

If you know of no outsiders, call `reroot.at_midpoint(tree)` or `reroot.at_even_depths(tree)` instead. The small functions turn a node's or a branch's data into text, which here it already is.

### Warning: the wrong style misplaces support values

The other style, `:names`, takes what follows a closing parenthesis for that node's name. A name stays with its node, and rooting can put another branch above that node. **So if you read support values as names, they're misplaced, and nothing tells you.**

```stet
import trees/reroot

fn main() {
  text = "((a:1,b:1)90:1,(c:1,d:1)80:1,e:1);"

  for style in reroot.Style.all {
    for tree in reroot.read_newick(text, style) {
      rooted = reroot.beside_outsiders(tree, ["a"], name => name).tree
      written = reroot.write_newick(rooted, style, name => name, label => label)
      Console.print("{style.name}: {written}")
    }
  }
}
```

That prints:

    supports: ((((c:1,d:1)80:1,e:1)90:1,b:1):0.5,a:0.5);
    names: ((((c:1,d:1)80:1,e:1):1,b:1)90:0.5,a:0.5);

As a support value, 90 still divides `a` and `b` from the rest. As a name, it now seems to support all the leaves but `a`.

### Warning: comments are dropped

Square brackets that come next after a length hold that branch's label, as in `a:3[100]`. Any others are a comment. **A comment is dropped, even if it holds a number.** So in `(a:1,b:1)[100]:1`, the 100 is lost without a word.

The exception is an annotation, which is a comment that begins with `&`, such as `[&&NHX:B=100]`. Many programs write their support values that way, but the text doesn't say whether such data belongs to a node or a branch. So an annotation inside a tree refuses the whole text, unless you [ask for it to be dropped](#choices).

## What's proved, and what's only tested

It's proved that rehanging a tree loses and misplaces nothing, and that a root beside outsiders sets them apart. It's only tested that a root is really the midpoint or the most even place, and that Newick is read and written correctly. The calls and fields that are named here are described under [Details](#details).

### Proved
- `Tree.new` accepts exactly the trees that have a branch and usable lengths, and keeps them as given. If it refuses, the branch or node that it names has that fault. `at` accepts exactly the inner nodes and the points on branches.
- Rooting keeps every node's value, and every branch's ends, length and label, apart from the one branch that a root may split. Every label still divides the leaves into the same two sets, and the leaves are still the only nodes with nothing below them.
- No distance between leaves changes, except by rounding in a split branch. Its two parts are never negative, they add up to its length, and the split is at the chosen position. The rounding is at most 1e-15 times the length, plus 1e-60, though that bound isn't proved for a branch longer than 1e59.
- The root is at the node, or on the branch, that's reported as chosen, and it has at least two children. Every other node hangs from it. `above`, `below` and `depths()` agree with the branches, and `preorder` has each node once, after its parent.
- The root and its alternatives are the places with the lowest scores, in order, and there are as many as you asked for unless the places run out. No two are at the same node or on the same branch, and `at` accepts each one. For the midpoint and even depths, a place is scored on every branch or at one of its ends. For outsiders, one is scored for every way that a branch divides the leaves, and its score is right.
- `beside_outsiders` succeeds whenever every name matches a leaf, and a branch divides those leaves from the insiders. The root then has two children, with the outsiders below one and the insiders below the other. If it fails, its reason is true, and no branch has all the outsiders on one side with fewer intruders than it reports.
- Removing a former root joins its two branches as described below, and changes no other name, length or label. Every branch still divides the remaining leaves into the same two sets. It's only tested that `read_newick` applies this to the right trees, and returns its result.
- No text makes `read_newick` panic or loop forever. In the rest of the package too, every loop ends, no index is out of range, and no integer overflows. The exceptions are the three checks below, your own `name_of` or `label_of`, and the limits of memory and of std's lists and sets.

These proofs are checked for the types of data, and the `name_of` functions, that this repository uses. For your own types, your release proves again only what keeps the package's indexes in range, which takes some tens of seconds the first time. If your `name_of` has effects, such as logging, what's proved above of scores and of outsiders doesn't cover that call.

### Checked on every call
- A point that the package works out in floats has to lie on its branch. It would panic otherwise, which no test has made it do.
- `depths()` panics if you've edited a `preorder`, an `above` or a `parent` that it follows to name something that doesn't exist. After any other edit it may give wrong depths. It's proved not to panic on a tree as it was returned.
- `is_leaf` panics if you give it a number that isn't a node's.

### Only tested
Worked examples, or slow and obvious versions on generated trees, check these:
- For the midpoint and even depths, the scores are right and never NaN, and the place that's scored on each branch is its best.
- A root beside outsiders is halfway along its branch, no two of its alternatives divide the leaves alike, and `name_of` is only called on leaves.
- A split branch's two lengths add up to exactly the original, and whole paths between leaves keep their lengths. A sum of floats that you make along a path can still round differently.
- In `preorder`, all that hangs below a node follows it directly.
- Newick is read, written and refused as this page says, annotations and underscores included. So it's only tested that every label separates the same leaves from text to text, and that what's written reads back the same.

## Details

Every call can be used in a command, a server, a web page or a library of your own, even one that's built for another language. Your `export fn` can fail with any of the package's errors: `TreeError`, `BadPosition`, `OutsiderError`, `ReadError` and `WriteError`.

Nothing recurses, and the time grows as n log n. A tree of a million nodes, however deep, is rooted in about a second, and goes from text to text in a few.

### Choosing a root

| Call | Where the root goes | Its score (lower is better) | The alternatives |
|-|-|-|-|
| `at_midpoint(tree)` | The middle of the longest path | The distance to the farthest leaf | The inner nodes nearest to that middle |
| `at_even_depths(tree)` | Where leaf depths vary least | Their standard deviation | The best points on other branches |
| `beside_outsiders(tree, names, name_of)` | The middle of the branch between those leaves and the insiders | How many leaves are on the wrong side | The middles of other branches |

Each returns a `Rooting`, with the rehung `tree`, the `chosen` position and its score, and the three `alternatives` that score next best. Pass `alternatives: n` for another number. `at(tree, position)` hangs the tree from one of those, or from a position of your own. That's `:at_node(node)`, or `:on_branch(branch, distance)` measured from the branch's `from` end.

`beside_outsiders` fails if a name matches no leaf, or if no single branch divides the outsiders from the insiders. It then finds the branch that has all the outsiders on one side with the fewest insiders. Those are the intruders, and `:intruders(…)` has them and that branch's middle.

### The rehung tree

Nodes and branches keep their numbers. A node has its `value`, the branch `above` it and the branches `below` it, and a branch has its `parent`, `child`, `length` and `label`. `preorder` lists the nodes from the root down, and `depths()` gives their distances from it.

If the root is inside a branch, it's a new last node with no value, and the branch's second part is a new last branch. Both parts carry the label, since both separate the same leaves. Rooting never removes a node, not even one with just two branches.

### Trees of your own data

The data on nodes and branches can be of any type that can be copied. `Tree.new` fails unless there's a branch, and the branches join all the nodes with no loop. The lengths have to be usable too: finite, not negative, and in all at most half of the largest float.

```stet
import trees/reroot { Branch, Tree }

fn main() {
  // Nodes and branches are numbered by their places in these lists.
  tree = Tree<Text, Text>.new(["cat", "dog", "hen", "newt", "toad", "x", "y", "z"], [
    Branch { from: 0, to: 5, length: 1.0, label: "purrs" },
    Branch { from: 1, to: 5, length: 2.0, label: "barks" },
    Branch { from: 5, to: 6, length: 4.0, label: "fur" },
    Branch { from: 2, to: 6, length: 3.0, label: "feathers" },
    Branch { from: 6, to: 7, length: 7.0, label: "tadpoles" },
    Branch { from: 3, to: 7, length: 2.0, label: "crest" },
    Branch { from: 4, to: 7, length: 1.0, label: "warts" },
  ])

  rooted = reroot.at_midpoint(tree).tree
  for number in rooted.nodes[rooted.root].below {
    branch = rooted.branches[number]
    Console.print("{tree.nodes[branch.child]} {branch.length} {branch.label}")
  }

  _ = reroot.beside_outsiders(tree, ["cat", "hen"], name => name) catch e {
    Console.print("{e}")
    return
  }
}
```

That prints:

    y 1.5 tadpoles
    z 5.5 tadpoles
    no branch divides the outsiders from the rest, because of dog

demo/main.stet is a longer program, which draws a tree from each kind of root.

### Reading Newick

`read_newick(text, style)` returns each tree in the text, in order, as a `Tree<Text, Text>`. Nodes are numbered in the order they begin, so `at(tree, :at_node(0))` hangs a tree from its top.

- Names and labels are kept exactly, unless you choose underscores as spaces, and an empty one means none. One that has white space or any of `()[]':;,` needs single quotes, with its own quotes doubled. That goes for a label in square brackets too, so `a:3[two words]` is refused.
- Every branch needs a length. The top has no branch, so a length or a label there is skipped, but a name is kept.
- Comments don't nest. One is an annotation if its first character, white space aside, is `&`, and such brackets never hold a label.
- One bad tree refuses the whole text, with a `ReadError` that has the `reason`, `line` and `column`. That happens for text that isn't Newick or has no tree, a missing or unusable length, a top with fewer than two children, two different labels for one branch, or an annotation.

### Writing Newick

`write_newick(rooted, style, name_of, label_of)` writes one tree, with children in the order of `below`. It quotes only where it must, and gives a length the fewest digits that read back the same. In the supports style only a leaf's branch has its label in square brackets, and in the names style every branch does.

What wouldn't read back the same is refused, with a `WriteError` that has the node's or the branch's number. That happens for an inner node's name in the supports style, even the root's, and for a label that begins with `&` and would go in square brackets. It also happens for unusable lengths, and for links that you've edited to make no tree.

### Choices

`read_newick` takes three more choices in either style, and `write_newick` takes `underscores` too.

- With `former_roots: :remove`, a former root goes, and so does its name. Its two branches become one, with the sum of their lengths and the label that either has, and two different labels are refused. Node 0 is then its first child, which may be a leaf. The default is `:keep`.
- With `annotations: :drop`, annotations are dropped like other comments. The default is `:refuse`, which gives the reason `:annotation` and points to its `[`. Those outside a tree's outermost parentheses, such as a leading `[&U]`, are always dropped.
- With `underscores: :as_spaces`, each underscore in an unquoted name is read as a space, and each plain space in a name is written as an underscore. A name that has an underscore of its own, or needs quotes for anything else, is quoted with its spaces left as they are, as in `'E_coli K12'`. Labels are never respelled. The default is `:literal`. To get the same names back, read a text with the choice that it was written with.

```stet
import trees/reroot

fn main() {
  text = "((Homo_sapiens:1,Pan_troglodytes:1)90:1[&r=2],Gorilla_gorilla:2,Pongo_abelii:4);"

  for tree in reroot.read_newick(text, :supports, underscores: :as_spaces, annotations: :drop) {
    rooted = reroot.beside_outsiders(tree, ["Pongo abelii"], name => name).tree
    Console.print(
      reroot.write_newick(rooted, :supports, name => name, label => label, underscores: :as_spaces),
    )
    Console.print(reroot.write_newick(rooted, :supports, name => name, label => label))
  }

  _ = reroot.read_newick(text, :supports) catch e {
    Console.print("{e}")
    return
  }
}
```

That prints:

    (((Homo_sapiens:1,Pan_troglodytes:1)90:1,Gorilla_gorilla:2):2,Pongo_abelii:2);
    ((('Homo sapiens':1,'Pan troglodytes':1)90:1,'Gorilla gorilla':2):2,'Pongo abelii':2);
    line 1, column 40: this annotation can't be kept, but annotations can be dropped on request

NOTES.md has the finer rules, such as those on rounding and ties. AGENTS.md is for those who change the package.
