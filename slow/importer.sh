#!/bin/sh
# Adds the package to a new project, as a user would. That project's release proves the package's
# guards again, for its own types and closures, and without the searches saved in proofs/found/.
# Run it from the package's top. It takes over a minute unless those proofs are cached.
set -eu
. test/helpers/readme.sh
. test/helpers/projects.sh

enter_new_project program tool empty

cat > src/main.stet <<'END'
import trees/reroot { Branch, Tree }

data Taxon { name: Text, weight: F64, tags: Map<Text, Int> }

fn taxon(name: Str) -> Taxon { Taxon { name, weight: 1.0, tags: Map() } }

fn main() {
  tree = Tree<Taxon, List<F64>>.new([taxon("A"), taxon("X"), taxon("B")], [
    Branch { from: 0, to: 1, length: 1.0, label: [0.5] },
    Branch { from: 2, to: 1, length: 3.0, label: [] },
  ])

  middle = reroot.at_midpoint(tree)
  even = reroot.at_even_depths(tree)
  Console.print("{middle.tree.depths()} {even.chosen.score} {reroot.at(tree, :at_node(1)).root}")

  // The claims about names don't cover a closure with effects, but it has to be allowed.
  beside = reroot.beside_outsiders(tree, ["a"], node => {
    Log.line("naming {node.name}")
    node.name.lower_ascii()
  })

  Console.print("{beside.tree.depths()}")

  // So does one with a guard of its own, which the package's `must` line doesn't cover.
  aliases = Env.args().map(arg => "{arg}") + ["first", "other"]
  aliased = reroot.beside_outsiders(tree, ["first"], node => aliases[Int(node.name != "A")])
  Console.print("{aliased.tree == beside.tree} {tree.is_leaf(1)}")

  text = reroot.write_newick(middle.tree, :names, node => node.name, label => {
    Log.line("naming a label")
    if label.is_empty() { "" } else { "{label[0]}" }
  })

  Console.print("{text} {reroot.read_newick(text, :names, :remove)[0].nodes}")
}
END

# A release only checks the code that it reaches, so the program has to call every function.
for name in $(sed -n 's/^pub fn \([a-z_]*\).*/\1/p' "$package/reroot.stet"); do
  grep -qF "reroot.$name(" src/main.stet || { echo "nothing here calls $name"; exit 1; }
done

run stet prove
if grep -q warning said.txt; then cat said.txt; exit 1; fi

# A release asks more of the package's proofs than `stet prove` does.
run stet release
run out/main
cat > expected.txt <<'END'
[2, 1, 2, 0] 0 1
[2, 1, 2, 0]
true false
(B:2,(A:1[0.5])X:1); ["B", "X", "A"]
END
grep -v '^naming ' said.txt | diff expected.txt -

# Users copy the README's examples, so each has to be released too, and print what the README says.
release_and_run() {
  run stet release >&2
  out/main 2>&1
}

check_examples "$package/README.md" release_and_run
