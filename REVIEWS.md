# Reviews

## 2027-01-09, at 4a99eb7

**No bug found.**

### What was tried
All of it ran in throwaway projects that add the package.
- 8,000 generated trees, each rooted in all three ways from text to text, against a separate model in exact fractions. They had ties, zero and mixed lengths, nodes with one child or many, and former roots kept and removed. Distances, labels, roots, scores, alternatives and intruders agreed.
- 200,000 awkward or damaged texts, in both styles and with each choice, against a separate reader written from README.md and NOTES.md. The same texts were refused, and what was written read back the same.
- Lengths at the edges (`5e-324`, near the limit, thousands of digits, huge exponents, `inf`, `nan`), bad positions, repeated names, and edits to a rehung tree.
- Stars, ladders, chains and balanced trees of a million nodes, and 200,000 trees in one text, with every alternative asked for and with up to 500,000 names. Each run took under a second.
- Releasing programs that call only part of the package, or use optionals, variants, tuples, NaN labels or a `name_of` with effects. These passed, and so did slow/importer.sh and the package's own `stet release`.

### For the owner to decide
README.md or NOTES.md gives each of these as a rule, so none counts as a bug. Each could still hurt a user. The first four give no warning.

1. **Support values inside comments are dropped.** `((a:1,b:1):1[&&NHX:B=100],c:1,d:1);` is read as supports, and written as `((a:1,b:1):1,c:1,d:1);`. The same happens to `(a:1,b:1)[100]:1` and to `(a:1,b:1):1[&x][100]`. Someone who reroots an annotated file loses every annotation. Should they be kept, or the caller told?
2. **In the names style, support values end up on the wrong branches.** Read `((a:1,b:1)90:1,(c:1,d:1)80:1,e:1);` as names and root it beside `a`. That's written as `((((c:1,d:1)80:1,e:1):1,b:1)90:0.5,a:0.5);`, where 90 now seems to support all but `a`. The caller chose the wrong style, but it's the very mistake that the package is meant to prevent. Should README.md warn of it?
3. **The intruders can be most of the tree, and don't point to a stray outsider.** In `(o1:1,(a:1,(b:1,(c:1,(d:1,(e:1,o2:1):1):1):1):1):1,o3:1);` with the outsiders `o1`, `o2` and `o3`, the intruders are `b`, `c`, `d` and `e`. The position that's offered has only `a` on the other side, though leaving out `o2` alone would mend it.
4. **A comment after a length is taken for a label.** `(a:1[checked],b:1);` gives `a`'s branch the label `checked`. With `[checked by hand]`, which is ordinary Newick, the whole text is refused.
5. **One slightly negative length refuses a whole file,** as in `(a:-0.00001,b:1);`. Neighbor joining often gives such lengths, and the caller has to edit the text to get past it.
6. **With `:as_spaces`, `E_coli K12` is written as `'E_coli K12'`,** though the ticket lists no such reason for quotes. This is the open question in NOTES.md.

### Also noticed
`stet release reroot.stet`, with the file named, fails with 11 unproved guards in src/outsiders.stet and src/stretches.stet. Plain `stet release` passes, and no importer that was tried is affected.

## 2027-01-09, at 57d8f54

**One bug found.** This review looked where the one above didn't: at importers that aren't plain commands, and at other targets.

### Bug: a web page that roots a tree can't be released, nor can a Stet library that's built for another language

**Input A, a page.** Run `stet new page web`, and in it `stet add PATH/TO/THIS/FOLDER trees/reroot`. Remove site/src/app.tests, put this in site/src/app.stet, and run `stet release`.

```stet
import trees/reroot

fn middle(text: Str) -> F64 {
  trees = reroot.read_newick(text, :supports) catch _ { return 0.0 }
  trees.map(tree => reroot.at_midpoint(tree).chosen.score).max() else 0.0
}

view Page() {
  <p>{"{middle("(a:1,b:2,c:4);")}"}</p>
}
```

**Input B, a library.** Run `stet new middles package empty`, and add the package in the same way. Put this in middles.stet, below the starter's `pub module`, and run `stet release --lib python -o dist`, or the same with `c`, `js` or `wasm`.

```stet
import trees/reroot

export fn middles(text: Str) -> List<F64> {
  trees = reroot.read_newick(text, :supports) catch _ { return [] }
  trees.map(tree => reroot.at_midpoint(tree).chosen.score)
}
```

**Input C, one package inside another.** In a new tool, add B's folder with `stet add ../middles my/middles`.

**The right answer.** Each passes. SPEC.md asks for "a package that other programs import". README.md excludes no kind of importer, and says that your release proves again what the package needs to keep its indexes in range. B's function in a command is released, and gives `[3]` for A's tree.

**What happened.** A and B fail, and build nothing. The errors are all inside this package, in src/ranking.stet, src/rooted.stet and src/walk.stet:

    deps/trees.reroot/src/ranking.stet:29:12: error: unproved: This call may not satisfy a `require` clause, and `must only panic explicitly` covers it. This is in package `trees/reroot`. Its author needs to fix it.
    …
    FAILED: 18 errors. Nothing was built.

C prints the same errors, and exits with 3 and `add: NOT READY`, though that tool's own release then passes.

**How far it goes.**
- In a page, every way of rooting fails: `at_even_depths` with 18 errors, `beside_outsiders` with 29 and `at` with 16. A page that only calls `read_newick` is released.
- Nothing that was tried in the page got past it: running `stet prove` and `stet prove deps` first, a `must only panic explicitly` of its own, or a claim on `middle`.
- B is released for Python without its `pub module`, but then Stet programs can't import it.
- There's no earlier warning. Adding this package passes, and so do `stet check`, `stet prove`, `stet build`, and a library's plain `stet release`.

### What else was tried
All of it ran in throwaway projects that add the package, and found no bug.
- Releasing a server, a library with a command, and a command that roots in `tasks.map` and through a generic function of its own.
- Node values that are `none`, Bools, NaN or whole trees, and `Frozen` labels. Asking for no alternatives, and for 2^56.
- 5,000 generated texts, each rooted in all three ways in unreleased native, JavaScript and Wasm builds. They had CR LF, comments, emoji and lengths from `5e-324` to `1e300`. All three builds wrote the same text, or all refused.
- Feeding each of those results back in, and rooting it four more times with former roots removed. The leaves came back to the same depths, except for exact ties in evenness and the refusal in point 2 below.
- A ladder and a star of a million nodes, and 100,000 trees in one text. Each took under 4 s in JavaScript, and under 1 s in Wasm. An importer's own `stet test` roots 200,000 nodes in about 2 s, compiling included.

### For the owner to decide
1. **In a large tree, the most even root is coarser than NOTES.md says.** It gives about 1e-8 of the depths as how near a node a better point can be and still lose. Take `(x:3.000002` and 5,000 times `,(a:1,b:3):1` and then `);`. The best point is 1e-6 along `x`'s branch, which is 3e-7 of the depths, but the root is put at the top. With 300,000 repeats and `x:3.00002`, a point 1e-5 away loses. The two scores differ only by rounding, so this isn't counted as a bug, but the note should say that the figure grows with the tree.
2. **The package can write a text that it refuses with `former_roots: :remove`.** Read `((a:2[7])95:2,b:1,c:1);` as supports and root it beside `a`. That's written as `((b:1,c:1)95:2,a:2[7]);`, which reads back with `:keep`, but has two labels for one branch with `:remove`. It takes a node with one child and a different label on each side, and the refusal is clear.
3. **An importer's `export fn` can't fail with `reroot.ReadError`.** Building it for Python gives `not-exportable`, since the type is in a private module. The importer has to catch it and fail with a type of its own.

### Not tried
A phone app's model, since this copy of Stet lacks that starter. The page was built, but not opened in a browser.
