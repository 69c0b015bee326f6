# Notes

## Rules that must always hold
1. Rerooting never changes the distance between any two leaves.
2. Every branch label still separates the same two sets of leaves.
3. Rooting loses none of my nodes, branches or data, every leaf is still a leaf, and everything hangs from the one root.
4. The root is where I asked for it: at the middle of the longest path, between the outsiders and the rest, or where leaf depths vary least.
5. If no single branch divides the outsiders from the rest, I'm told which leaves intrude, and I get no tree that pretends otherwise.
6. The alternatives are different roots, in order, and no better one was passed over.
7. What isn't a tree with usable lengths is refused, and never repaired behind my back.
8. From the Newick text that I give to the text that I get, every label separates the same two sets of leaves, wherever the root is put.
9. What's written reads back, in the same style and with the same choice about underscores, as the same tree, with the same names, labels and exact lengths. What couldn't is refused.
10. No text makes reading crash or hang.
11. Letting underscores stand for spaces never changes a label, a length or the shape of a tree, and it's off unless I ask for it.
12. No annotation inside a tree is dropped unless I ask for that.

## Other rules that a user would notice

### Rooting
- Roots are worked out in floats, so rounding matters near a node. A root that comes within 1e-12 of an inner node, relative to the depths around it, is put on that node. For outsiders, that's only a node with two branches, and it's relative to the length that's halved. A large tree can round by more than that:
  - On a path of many thousands of branches, a middle that's exactly at a node can split off a sliver, of about 1e-11 of a path of a million.
  - For even depths in a tree of n nodes, rounding can hide a difference between two scores of up to about n × 2e-15 of the greatest depth. So a better point can lose to a node at the end of its branch from up to about n × 3e-8 of that depth away. Those are worst cases, and the losses that we've seen are 3e-7 of the depth at 15,000 nodes, and 2e-5 at 900,000.
- Ties between roots, and between equally small sets of intruders, are settled by how the nodes and branches are numbered, so the same input always gives the same answer.
- A position on a branch always splits it, even at one of its ends, or if its length is 0.
- A label is never changed, even if its branch now points the other way. A label with a direction can be flipped by comparing `parent` with the original's `from`.

### Outsiders
- Only leaves can be outsiders, and a name stands for every leaf that has it. Naming no leaf, or all of them, is refused.
- Branches that are joined end to end by nodes with two branches count as one, and the root is at the middle of them all.
- No outsider is left out, and no node is pulled apart, to make a branch that divides them from the insiders. So one stray outsider deep among the insiders makes many intruders. And if the outsiders are some of the branches at one node, the leaves of all its other branches but the largest are blamed.

### Newick
- White space is whatever Unicode calls so, such as a no-break space. A byte order mark at the start is skipped.
- A length may have a sign, and needs digits on only one side of its point. It's read as the nearest float. It's written with an exponent if it's below 1e-6 or at least 1e21, and -0 is written as 0.
- A negative length is refused even if removing the former root would add it to a larger one. Only the top's length may be negative or too large, though it and its label have to be well formed.
- Only the first square brackets after a length can hold a label, so `a:3[&x][100]` has none when annotations are dropped. Quotes don't let that label begin with `&`, so `a:3['&x']` holds a plain comment, which is no annotation.
- The same label given twice for one branch counts once.
- A text with an annotation and another fault is refused for the one that's met first as it's read. A comment that's never closed is refused as that, even if it begins with `&`.
- In a refusal's place, a line ends at a line feed, and a column counts characters. It's where the tree begins if the fault is the whole tree's: too few children at the top, too much length in all, or two labels on a joined branch.
