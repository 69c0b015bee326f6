# Notes

## Open questions about the spec
- **Which alternative roots are "closest"?** We take it to mean the runners-up by the measure that chose the root, and not the places nearest to it in the tree. For the midpoint these are the same.
- **May a length be negative?** Neighbor joining sometimes gives one. A tree that has one is refused, with the branch's number, since a path then has no one middle, and setting it to zero would change distances without the user knowing.
- **Should a former root be removed?** The spec's input is unrooted, so a node with just two branches is kept like any other. Removing it would lose its data, and one of two labels.
- **Which leaves are the intruders?** We take the branch that has all the outsiders on one side with the fewest other leaves, and report those other leaves. So one stray outsider deep among the rest makes many intruders. And if outsiders hang from a node with many branches, all of its other branches but the largest are blamed, though pulling that node apart would divide the outsiders from the rest.
- **Is a root close enough if it's only off by rounding?** We take it to be, and work in plain floats. So a middle that's exactly at a node can split off a sliver, of about 1e-11 of a path of a million branches. And a most even point within about 1e-8 of a node, relative to the depths, can tie with that node and lose. The alternative is to carry each sum in two floats.

## Rules that must always hold
1. Rerooting never changes the distance between any two leaves.
2. Every branch label still separates the same two sets of leaves.
3. None of my nodes, branches or data is lost, every leaf is still a leaf, and everything hangs from the one root.
4. The root is where I asked for it: at the middle of the longest path, between the outsiders and the rest, or where leaf depths vary least.
5. If no single branch divides the outsiders from the rest, I'm told which leaves intrude, and I get no tree that pretends otherwise.
6. The alternatives are different roots, in order, and no better one was passed over.
7. What isn't a tree with usable lengths is refused, and never repaired behind my back.

## Other rules that a user would notice
- A tree needs at least one branch, and its lengths may add up to at most half of the largest float.
- A root that works out in floats to be within 1e-12 of an inner node, relative to the depths around it, is put on that node. So rounding doesn't split off a sliver, unless a path has many thousands of branches. For outsiders, that's only a node with two branches, and it's relative to the length that's halved.
- Ties between roots, and between equally small sets of intruders, are settled by how the nodes and branches are numbered, so the same input always gives the same answer.
- A root beside outsiders always has exactly two children, even if that means splitting a branch of length 0.
- For outsiders, branches that are joined end to end by nodes with two branches count as one, and the root is at the middle of them all.
- Outsiders that are some of the branches at one node, with no branch of their own to the rest, are refused like any others that no branch divides. The node isn't pulled apart.
- Only leaves can be outsiders, and a name stands for every leaf that has it. Naming no leaf, or all of them, is refused.
- `at` refuses a leaf as the root. Given a position on a branch, it always splits that branch, even at one of its ends.
- A split may be moved by one rounding of the branch's length, so that the parts add up exactly.
- A label is never changed, even if its branch now points the other way. A label with a direction can be flipped by comparing `parent` with the original's `from`.
