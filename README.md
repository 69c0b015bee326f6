# reroot

A Stet package that finds where an unrooted tree should be rooted: at the middle of its longest path, beside a named group of outsiders, or where its leaves' depths vary least. It returns the rehung tree and the next best roots. Your data on nodes and branches can be of any type that can be copied, and each branch's label stays on that branch. It reads and writes Newick, so you can go from text to text.

Add it to your project with `stet add PATH/TO/THIS/FOLDER trees/reroot`, and then:

```stet
import trees/reroot

fn main() {
  text = "((a:1,b:1)90:1,(c:1,d:1)80:1,(e:1,(f:1,g:1)60:1)70:1); ((a:1,f:2)95:1,(c:1,d:8)95:2);"

  // :supports says that the text after a closing parenthesis is the label of the branch above.
  for tree in reroot.read_newick(text, :supports, former_roots: :remove) {
    rooted = reroot.beside_outsiders(tree, ["f"], name => name).tree
    Console.print(reroot.write_newick(rooted, :supports, name => name, label => label))
  }
}
```

That prints:

    (((((a:1,b:1)90:1,(c:1,d:1)80:1)70:1,e:1)60:1,g:1):0.5,f:0.5);
    ((a:1,(c:1,d:8)95:3):1,f:1);

Every call can be used in a command, a server, a web page or a library of your own, even one that's built for another language. Your `export fn` can fail with any of the package's errors: `TreeError`, `BadPosition`, `OutsiderError`, `ReadError` and `WriteError`.

You can also build a tree from your own data:

```stet
import trees/reroot { Branch, Tree }

fn main() {
  // Nodes and branches are numbered by their places in these lists.
  tree = Tree<Text, Text>.new(["cat", "dog", "hen", "newt", "toad", "x", "y", "z"], [
    Branch { from: 0, to: 5, length: 1.0, label: "purrs" },
    Branch { from: 1, to: 5, length: 2.0, label: "barks" },
    Branch { from: 5, to: 6, length: 4.0, label: "fur" },
    Branch { from: 2, to: 6, length: 3.0, label: "feathers" },
    Branch { from: 6, to: 7, length: 7.0, label: "tadpoles" },
    Branch { from: 3, to: 7, length: 2.0, label: "crest" },
    Branch { from: 4, to: 7, length: 1.0, label: "warts" },
  ])

  rooted = reroot.at_midpoint(tree).tree
  for number in rooted.nodes[rooted.root].below {
    branch = rooted.branches[number]
    Console.print("{tree.nodes[branch.child]} {branch.length} {branch.label}")
  }

  _ = reroot.beside_outsiders(tree, ["cat", "hen"], name => name) catch e {
    Console.print("{e}")
    return
  }
}
```

That prints:

    y 1.5 tadpoles
    z 5.5 tadpoles
    no branch divides the outsiders from the rest, because of dog

demo/main.stet is a longer program, which draws a tree from each kind of root.

## Choosing a root

| Call | Where the root goes | Its score (lower is better) | The alternatives |
|-|-|-|-|
| `at_midpoint(tree)` | The middle of the longest path | The distance to the farthest leaf | The inner nodes nearest to that middle |
| `at_even_depths(tree)` | Where leaf depths vary least | Their standard deviation | The best points on other branches |
| `beside_outsiders(tree, names, name_of)` | The middle of the branch between those leaves and the rest | How many leaves are on the wrong side | The middles of other branches |

Each returns a `Rooting`, with the rehung `tree`, the `chosen` position and its score, and up to three `alternatives`, best first. Pass `alternatives: n` for another number. `at(tree, position)` hangs the tree from one of those, or from any position of your own: `:at_node(node)`, or `:on_branch(branch, distance)` measured from the branch's `from` end.

`Tree.new` fails unless the branches join all the nodes with no loop, and every length is finite and not negative. `beside_outsiders` only calls `name_of` on leaves, so inner nodes need no names. It fails if a name matches no leaf, or if no single branch divides the outsiders from the rest. In that case `:intruders(…)` has the fewest leaves that would have to join them, and where the root would then be.

## The rehung tree

Nodes and branches keep their numbers. A node has its `value`, the branch `above` it and the branches `below` it, and a branch has its `parent`, `child`, `length` and `label`. `preorder` lists the nodes from the root down, and `depths()` gives their distances from it.

If the root is inside a branch, it's a new last node with no value, and the branch's second part is a new last branch. Both parts carry the label, since both separate the same leaves. Rooting never removes a node, so a former root stays as a node with one child, unless you had `read_newick` remove it.

Nothing recurses, and the time grows as n log n. A tree of a million nodes takes about a second to root.

## Newick

Newick puts a branch's support value where a node's name would go, so both calls need a style:

| Style | After a closing parenthesis comes | Written in square brackets after the length, as in `a:3[100]` |
|-|-|-|
| `:supports` | The label of the branch above that node | The label of a leaf's branch |
| `:names` | That node's name | Every label |

**The wrong style misplaces support values, and nothing tells you.** A name stays with its node, and rooting can put another branch above that node. So if the numbers after the parentheses are support values, read them with `:supports`:

```stet
import trees/reroot

fn main() {
  text = "((a:1,b:1)90:1,(c:1,d:1)80:1,e:1);"

  for style in reroot.Style.all {
    for tree in reroot.read_newick(text, style) {
      rooted = reroot.beside_outsiders(tree, ["a"], name => name).tree
      written = reroot.write_newick(rooted, style, name => name, label => label)
      Console.print("{style.name}: {written}")
    }
  }
}
```

That prints:

    supports: ((((c:1,d:1)80:1,e:1)90:1,b:1):0.5,a:0.5);
    names: ((((c:1,d:1)80:1,e:1):1,b:1)90:0.5,a:0.5);

As a support value, 90 still divides `a` and `b` from the rest. As a name, it now seems to support all the leaves but `a`.

`read_newick(text, style)` returns each tree in the text, in order, as a `Tree<Text, Text>`. Nodes are numbered in the order they begin, so `at(tree, :at_node(0))` hangs a tree from its top.

- Names and labels are kept exactly, unless you ask for [underscores as spaces](#underscores-for-spaces), and an empty one means none. One that has white space or any of `()[]':;,` needs single quotes, with its own quotes doubled. That goes for a label in square brackets too.
- Every branch needs a length. In either style, square brackets that come next after it hold the branch's label, unless that would begin with `&`. All others are [comments](#comments-and-annotations), and don't nest.
- The top has no branch, so a length or a label there is skipped. A name is kept.
- A top with two children is a former root, and stays unless you pass `former_roots: :remove`. Then it goes, with its name, and its two branches become one, with the sum of their lengths and the label that either has. Node 0 is then its first child, which may be a leaf.
- One bad tree refuses the whole text, with a `ReadError` that has the `reason`, `line` and `column`. That's for text that isn't Newick or has no tree, a missing length, a top with fewer than two children, two different labels for one branch, an annotation, or lengths that `Tree.new` would refuse.

`write_newick(rooted, style, name_of, label_of)` returns one tree, with children in the order of `below`. Your two functions turn a node's value and a branch's label into text. It quotes only where it must, and gives a length the fewest digits that read back the same. What wouldn't read back the same is refused, with a `WriteError` that has the node's or the branch's number:

- An inner node's name in the supports style, even the root's.
- A label that begins with `&` and would go in square brackets.
- Lengths that couldn't be read, or links that you've edited to make no tree.

A tree of a million nodes, however deep, is read, rooted and written in a few seconds.

### Comments and annotations

An annotation is a comment whose first character, white space aside, is `&`, as in `[&&NHX:B=100]`. Many programs write their support values that way, but the text doesn't say whether such data belongs to a node or a branch. So in either style, an annotation inside a tree's outermost parentheses refuses the whole text, with the reason `:annotation` and the line and column of its `[`. The default is `annotations: :refuse`. If you can do without them, pass `annotations: :drop`.

```stet
import trees/reroot

fn main() {
  text = "((a:1,b:1):1[&&NHX:B=100],c:1,d:1);"

  for tree in reroot.read_newick(text, :supports, annotations: :drop) {
    rooted = reroot.at(tree, :at_node(0))
    Console.print(reroot.write_newick(rooted, :supports, name => name, label => label))
  }

  _ = reroot.read_newick(text, :supports) catch e {
    Console.print("{e}")
    return
  }
}
```

That prints:

    ((a:1,b:1):1,c:1,d:1);
    line 1, column 13: this annotation can't be kept, but annotations can be dropped on request

Annotations outside those parentheses, such as a leading `[&U]`, are always dropped. **So are all other comments, even if they hold a number.** In `(a:1,b:1)[100]:1`, the 100 comes before the length, so it's no label, and is lost without a word.

### Underscores for spaces

Most Newick texts have an underscore for each space in a name. Either call takes `underscores: :as_spaces`, in either style. The default is `:literal`, where an underscore is just an underscore.

```stet
import trees/reroot

fn main() {
  text = "((Homo_sapiens:1,Pan_troglodytes:1)90:1,Gorilla_gorilla:2,Pongo_abelii:4);"

  for tree in reroot.read_newick(text, :supports, underscores: :as_spaces) {
    rooted = reroot.beside_outsiders(tree, ["Pongo abelii"], name => name).tree
    Console.print(
      reroot.write_newick(rooted, :supports, name => name, label => label, underscores: :as_spaces),
    )
    Console.print(reroot.write_newick(rooted, :supports, name => name, label => label))
  }
}
```

That prints:

    (((Homo_sapiens:1,Pan_troglodytes:1)90:1,Gorilla_gorilla:2):2,Pongo_abelii:2);
    ((('Homo sapiens':1,'Pan troglodytes':1)90:1,'Gorilla gorilla':2):2,'Pongo abelii':2);

With `:as_spaces`:

- Each underscore in an unquoted name is read as one space. A quoted name is kept exactly.
- Each plain space in a name is written as an underscore, with no quotes. A name that has other white space, any of `()[]':;,` or an underscore of its own is quoted instead, with its spaces left as they are. So `E_coli` is written as `'E_coli'`, and doesn't read back as `E coli`.
- That covers the names of leaves and of inner nodes, and never a label.

To get the same names back, read a text with the choice that it was written with.

## What's proved, and what's tested

It's proved that rehanging a tree loses and misplaces nothing, and that a root beside outsiders sets them apart. It's only tested that a root is really the midpoint or the most even place, and that Newick is read and written correctly.

The proofs have two limits:
- They're checked for the types of data, and the `name_of` functions, that this repository uses. For your own types, your release proves again only what the package needs to keep its indexes in range. That takes some tens of seconds the first time.
- If the `name_of` that you give `beside_outsiders` has effects, such as logging, then Ranking and Outsiders below don't cover that call.

### Proved
- **Input.** `Tree.new` accepts exactly the trees that have a branch and usable lengths, and keeps them as given. If it refuses, the branch or node that it names has that fault. `at` accepts exactly the inner nodes and the points on branches.
- **Nothing is lost.** Every node keeps its value, and an added root has none. Every branch joins the same two nodes with the same length and label, except that a split one becomes two, which join its ends to the root and both have its label.
- **Distances.** No distance between leaves changes, except by rounding in a split branch. Its two parts are never negative, they add up to its length, and the split is at the chosen position. The rounding is at most 1e-15 times the length, plus 1e-60. For a branch longer than 1e59, that bound isn't proved.
- **Labels.** In a rehung tree, every label still divides the leaves into the same two sets (proved.stet).
- **Leaves.** The nodes with nothing below them are exactly the original leaves. The root has at least two children, so it's never a leaf.
- **Shape.** The root is the node, or on the branch, that's reported as chosen. Every other node has one parent, going up from it leads to the root, and `above` and `below` agree with the branches. `preorder` has each node once, after its parent. `depths()` gives the root 0, and each other node its parent's depth plus its branch's length.
- **Ranking.** The package scores a list of places, and returns those with the lowest scores, in order: first the root, and then as many alternatives as you asked for, unless the places run out. No two are at the same node or on the same branch, and `at` accepts each one.
  - For the midpoint and even depths, the list has a place on every branch or at one of its ends. That its score is right is only tested.
  - For outsiders, the list has a place for every way that a branch divides the leaves, and its score is how many leaves it puts on the wrong side.
- **Outsiders.** `beside_outsiders` succeeds whenever every name matches a leaf, and a branch divides those leaves from the rest. The root then has two children, with all the named leaves below one and all other leaves below the other. If it fails, the reason that it gives is true.
  - The intruders are all the other leaves on the outsiders' side of the reported position. No branch has all the outsiders on one side with fewer others.
- **Former roots.** Removing a top keeps the other nodes' names, and the other branches' lengths and labels. The joined branch has the float sum of the two lengths, and the label that either had. Two different labels are refused. Every branch still divides the remaining leaves into the same two sets. That's proved of the removal alone, so it's only tested that `read_newick` applies it to the right trees, and returns its result.
- **No crashes or hangs.** No text makes `read_newick` panic or loop forever. In the rest of the package too, every loop ends, no index is out of range, and no integer overflows. The exceptions are the three checks below, a panic or a loop in your own `name_of` or `label_of`, and the limits of memory and of std's lists and sets.

### Checked on every call
- A point that the package works out in floats lies on its branch. It would panic otherwise, which no test has made it do.
- `depths()` panics if you've edited a `preorder`, an `above` or a `parent` that it follows to name something that doesn't exist. It notices no other edit, and may then give wrong depths. It's proved not to panic on a tree as it was returned.
- `is_leaf` panics if you give it a number that isn't a node's.

### Only tested
These are compared with slow and obvious versions on generated trees, or with worked examples:
- For the midpoint and even depths, the scores are right and never NaN, and the place that's scored on each branch is its best. So it's only tested that the root is really the midpoint, or where depths vary least.
- A root beside outsiders is halfway along its branch, and no two of its alternatives divide the leaves alike.
- A split branch's two lengths add up to exactly the original, with no rounding, and whole paths between leaves keep their lengths. A sum of floats that you make along a path can still round differently.
- `beside_outsiders` only calls `name_of` on leaves.
- In `preorder`, all that hangs below a node follows it directly.
- What a Newick text is read as, what's written, and what's refused and where. So it's only tested that every label separates the same leaves from text to text, and that what's written reads back the same.
- That an annotation inside a tree is refused, unless you ask for it to be dropped.
- How underscores stand for spaces, and that the choice changes no label, length, shape or refusal.

test/large.stet roots trees of a million nodes, and test/large_newick.stet reads and writes them. test/add.sh adds the package to a new project, and checks that the examples above print what's shown. test/add_library.sh adds a library that makes every call to a program, and test/export_errors.sh checks that each error can be exported. The scripts in slow/ have to be run by hand. They release commands, web pages, libraries for Python, C, JavaScript and Wasm, and the package's main file.
