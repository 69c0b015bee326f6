# Notes

## Open questions about the spec
None.

## Rules that must always hold
1. Rerooting never changes the distance between any two leaves.
2. Every branch label still separates the same two sets of leaves.
3. Rooting loses none of my nodes, branches or data, every leaf is still a leaf, and everything hangs from the one root.
4. The root is where I asked for it: at the middle of the longest path, between the outsiders and the rest, or where leaf depths vary least.
5. If no single branch divides the outsiders from the rest, I'm told which leaves intrude, and I get no tree that pretends otherwise.
6. The alternatives are different roots, in order, and no better one was passed over.
7. What isn't a tree with usable lengths is refused, and never repaired behind my back.
8. From the Newick text that I give to the text that I get, every label separates the same two sets of leaves, wherever the root is put.
9. What's written reads back, in the same style and with the same choice about underscores, as the same tree, with the same names, labels and exact lengths. What couldn't is refused.
10. No text makes reading crash or hang.
11. Letting underscores stand for spaces never changes a label, a length or the shape of a tree, and it's off unless I ask for it.
12. No annotation inside a tree is dropped unless I ask for that.

## Other rules that a user would notice
- The closest alternatives are the runners-up by the measure that chose the root, and not the places nearest to it in the tree. For the midpoint these are the same.
- A tree with a negative length is refused.
- A node with just two branches is kept like any other. Only a former root at the top of a Newick tree can be removed, as it's read, and only if the caller asks.
- The intruders are the other leaves on the outsiders' side of the branch that has all the outsiders on one side with the fewest others. So one stray outsider deep among the rest makes many intruders. And if outsiders hang from a node with many branches, all of its other branches but the largest are blamed.
- A root is worked out in plain floats, and may be off by rounding. So a middle that's exactly at a node can split off a sliver, of about 1e-11 of a path of a million branches.
- The most even root gets coarser as a tree grows. In a tree of n nodes, rounding can hide a difference between two scores of up to about n × 2e-15 of the greatest depth. So a better point can lose to a node at the end of its branch from up to about n × 3e-8 of that depth away. Those are worst cases, and the losses that we've seen are far smaller: 3e-7 of the depth at 15,000 nodes, and 2e-5 at 900,000.
- A tree needs at least one branch, and its lengths may add up to at most half of the largest float.
- A root that works out in floats to be within 1e-12 of an inner node, relative to the depths around it, is put on that node. So rounding doesn't split off a sliver, unless a path has many thousands of branches. For outsiders, that's only a node with two branches, and it's relative to the length that's halved.
- Ties between roots, and between equally small sets of intruders, are settled by how the nodes and branches are numbered, so the same input always gives the same answer.
- A root beside outsiders always has exactly two children, even if that means splitting a branch of length 0.
- For outsiders, branches that are joined end to end by nodes with two branches count as one, and the root is at the middle of them all.
- Outsiders that are some of the branches at one node, with no branch of their own to the rest, are refused like any others that no branch divides. The node isn't pulled apart.
- Only leaves can be outsiders, and a name stands for every leaf that has it. Naming no leaf, or all of them, is refused.
- `at` refuses a leaf as the root. Given a position on a branch, it always splits that branch, even at one of its ends.
- A split may be moved by one rounding of the branch's length, so that the parts add up exactly.
- A label is never changed, even if its branch now points the other way. A label with a direction can be flipped by comparing `parent` with the original's `from`.
- In Newick, white space is whatever Unicode calls so, such as a no-break space. A line ends at a line feed, and a column counts characters. A byte order mark at the start is skipped.
- A length may have a sign, and needs digits on only one side of its point. It's read as the nearest float. It's written with an exponent if it's below 1e-6 or at least 1e21, and -0 is written as 0.
- When underscores stand for spaces, a name with an underscore of its own is quoted, with its spaces left as they are, as in `'E_coli K12'`. Otherwise it wouldn't read back the same.
- When underscores stand for spaces, a refusal's line and column still point into the text as it was given, and a space in an unquoted name is still refused.
- A label in square brackets is spelled like any other. So `a:3['two words']` is read and written with its quotes, and `a:3[two words]` is refused.
- Quotes don't let a label in square brackets begin with `&`. So `a:3['&x']` holds a comment, and writing a label that would have to go there is refused. That comment begins with a quote, so it's no annotation, and is skipped.
- Only the first square brackets after a length can hold a label, so `a:3[&x][100]` has none when annotations are dropped. The same label given twice for one branch counts once.
- A text with an annotation and another fault is refused for the one that's met first as it's read. A square bracket that's never closed is refused as that, even if `&` comes next.
- The top's length and label have to be well formed, but that length may be negative or too large.
- A negative length is refused even if removing the former root would add it to a larger one.
- A refusal of a whole tree points to where that tree begins. That's for too few children at the top, too much length in all, or two labels on a joined branch.
- Writing follows each node's `below`, so it shows your edits to a rehung tree, and refuses those that leave no tree that could be read.
