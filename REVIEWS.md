# Reviews

## 2027-01-09, at 4a99eb7

**No bug found.**

### What was tried
All of it ran in throwaway projects that add the package.
- 8,000 generated trees, each rooted in all three ways from text to text, against a separate model in exact fractions. They had ties, zero and mixed lengths, nodes with one child or many, and former roots kept and removed. Distances, labels, roots, scores, alternatives and intruders agreed.
- 200,000 awkward or damaged texts, in both styles and with each choice, against a separate reader written from README.md and NOTES.md. The same texts were refused, and what was written read back the same.
- Lengths at the edges (`5e-324`, near the limit, thousands of digits, huge exponents, `inf`, `nan`), bad positions, repeated names, and edits to a rehung tree.
- Stars, ladders, chains and balanced trees of a million nodes, and 200,000 trees in one text, with every alternative asked for and with up to 500,000 names. Each run took under a second.
- Releasing programs that call only part of the package, or use optionals, variants, tuples, NaN labels or a `name_of` with effects. These passed, and so did slow/importer.sh and the package's own `stet release`.

### For the owner to decide
README.md or NOTES.md gives each of these as a rule, so none counts as a bug. Each could still hurt a user. The first four give no warning.

1. **Support values inside comments are dropped.** `((a:1,b:1):1[&&NHX:B=100],c:1,d:1);` is read as supports, and written as `((a:1,b:1):1,c:1,d:1);`. The same happens to `(a:1,b:1)[100]:1` and to `(a:1,b:1):1[&x][100]`. Someone who reroots an annotated file loses every annotation. Should they be kept, or the caller told?
2. **In the names style, support values end up on the wrong branches.** Read `((a:1,b:1)90:1,(c:1,d:1)80:1,e:1);` as names and root it beside `a`. That's written as `((((c:1,d:1)80:1,e:1):1,b:1)90:0.5,a:0.5);`, where 90 now seems to support all but `a`. The caller chose the wrong style, but it's the very mistake that the package is meant to prevent. Should README.md warn of it?
3. **The intruders can be most of the tree, and don't point to a stray outsider.** In `(o1:1,(a:1,(b:1,(c:1,(d:1,(e:1,o2:1):1):1):1):1):1,o3:1);` with the outsiders `o1`, `o2` and `o3`, the intruders are `b`, `c`, `d` and `e`. The position that's offered has only `a` on the other side, though leaving out `o2` alone would mend it.
4. **A comment after a length is taken for a label.** `(a:1[checked],b:1);` gives `a`'s branch the label `checked`. With `[checked by hand]`, which is ordinary Newick, the whole text is refused.
5. **One slightly negative length refuses a whole file,** as in `(a:-0.00001,b:1);`. Neighbor joining often gives such lengths, and the caller has to edit the text to get past it.
6. **With `:as_spaces`, `E_coli K12` is written as `'E_coli K12'`,** though the ticket lists no such reason for quotes. This is the open question in NOTES.md.

### Also noticed
`stet release reroot.stet`, with the file named, fails with 11 unproved guards in src/outsiders.stet and src/stretches.stet. Plain `stet release` passes, and no importer that was tried is affected.
