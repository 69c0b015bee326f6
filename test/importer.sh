#!/bin/sh
# Adds the package to a new project, as a user would. That project's release proves the package's
# guards again, for its own types and closures, and without the searches saved in proofs/found/.
set -eu

package=$PWD
project=$(mktemp -d)
trap 'rm -rf "$project"' EXIT
cd "$project"
stet new . tool empty > /dev/null

run() {
  "$@" > said.txt 2>&1 || { cat said.txt; exit 1; }
}

# The user is told of the two panics that README.md lists, and of no guard or loop.
run stet add "$package" trees/reroot
grep -qF '`trees/reroot` has 2 calls of `panic`. ' said.txt || { cat said.txt; exit 1; }

cat > src/main.stet <<'END'
import trees/reroot { Branch, Tree }

data Taxon { name: Text, weight: F64, tags: Map<Text, Int> }

fn taxon(name: Str) -> Taxon { Taxon { name, weight: 1.0, tags: Map() } }

fn main() {
  tree = Tree<Taxon, List<F64>>.new([taxon("A"), taxon("X"), taxon("B")], [
    Branch { from: 0, to: 1, length: 1.0, label: [0.5] },
    Branch { from: 2, to: 1, length: 3.0, label: [] },
  ])

  middle = reroot.at_midpoint(tree)
  even = reroot.at_even_depths(tree)
  Console.print("{middle.tree.depths()} {even.chosen.score} {reroot.at(tree, :at_node(1)).root}")

  // The claims about names don't cover a closure with effects, but it has to be allowed.
  beside = reroot.beside_outsiders(tree, ["a"], node => {
    Log.line("naming {node.name}")
    node.name.lower_ascii()
  })

  Console.print("{beside.tree.depths()}")
}
END

run stet prove
if grep -q warning said.txt; then cat said.txt; exit 1; fi

# A release asks more of the package's proofs than `stet prove` does.
run stet release
run out/main
grep -qxF '[2, 1, 2, 0] 0 1' said.txt && grep -qxF '[2, 1, 2, 0]' said.txt || { cat said.txt; exit 1; }
