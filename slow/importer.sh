#!/bin/sh
# Adds the package to a new project, as a user would. That project's release proves the package's
# guards again, for its own types and closures, and without the searches saved in proofs/found/.
# Run it from the package's top. It takes over a minute unless those proofs are cached.
set -eu
. test/helpers/readme.sh
. test/helpers/projects.sh
. "$package/test/helpers/calls.sh"

enter_new_project program tool empty

# Prints a main that makes every call on a sample, and then passes closures of its own.
main_with_closures() {
  cat <<'END'
fn main() {
  Console.print(answer())

  // The claims about names don't cover a closure with effects, but it has to be allowed.
  tree = sample()
  beside = reroot.beside_outsiders(tree, ["a"], node => {
    Log.line("naming {name_of(node)}")
    name_of(node).lower_ascii()
  })

  // So does one with a guard of its own, which the package's `must` line doesn't cover.
  aliases = Env.args().map(arg => "{arg}") + ["first", "other"]
  aliased = reroot.beside_outsiders(tree, ["first"], node => aliases[Int(name_of(node) != "A")])
  Console.print("{beside.tree.depths()} {aliased.tree == beside.tree} {tree.is_leaf(0)}")

  middle = reroot.at_midpoint(tree).tree
  text = reroot.write_newick(middle, :names, name_of, label => {
    Log.line("naming a label")
    label_of(label)
  })

  Console.print("{middle.depths()} {text} {reroot.read_newick(text, :names, :remove)[0].nodes}")
}
END
}

cat > answers.txt <<END
$every_answer
[1, 2, 2, 0] true false
[1, 2, 2, 0] ((A:1[9])X:1,B:2); ["X", "A", "B"]
END

for sample in $samples; do
  { module_answering $sample "$every_call"; main_with_closures; } > src/main.stet
  run stet prove
  if grep -q warning said.txt; then cat said.txt; exit 1; fi

  # A release asks more of the package's proofs than `stet prove` does.
  run stet release
  run out/main
  grep -v '^naming ' said.txt | diff answers.txt -
done

# Users copy the README's examples, so each has to be released too, and print what the README says.
release_and_run() {
  run stet release >&2
  out/main 2>&1
}

check_examples "$package/README.md" release_and_run
