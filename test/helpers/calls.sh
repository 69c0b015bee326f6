# Every call that the package offers, for scripts that have read projects.sh. Each line has a Stet
# string that makes a call, then a bar, and then what that string comes to.
calls=$(cat <<'END'
"{sample().nodes.size}"|3
"{sample().is_leaf(1)}"|true
"{reroot.at_midpoint(sample()).chosen.score}"|2
"{reroot.at_even_depths(sample()).chosen.score}"|0
"{reroot.beside_outsiders(sample(), ["A"], name_of).tree.root}"|3
"{reroot.at(sample(), :on_branch(1, 0.5)).depths()}"|[0.5, 1.5, 2.5, 0]
"{reroot.write_newick(reroot.at(sample(), :at_node(0)), :names, name_of, label_of)}"|(A:1[9],B:3)X;
END
)

# A Stet expression that makes all of those calls, and the lines that it comes to.
every_call="[$(echo "$calls" | sed 's/|.*//' | paste -s -d , -)].join(\"\\n\")"
every_answer=$(echo "$calls" | sed 's/.*|//')

# The package's generic code is checked anew for each type, and not alike for those that it uses
# itself. So each call is made on two kinds of tree, by a function that prints the sample.
samples="read_sample built_sample"

read_sample() {
  cat <<'END'
fn sample() -> Tree<Text, Text> {
  reroot.read_newick("(A:1[9],B:3)X;", :names).first() else panic("a text has a tree")
}

fn name_of(name: Text) -> Text { name }
fn label_of(label: Text) -> Text { label }
END
}

built_sample() {
  cat <<'END'
data Taxon { name: Text, tags: Map<Text, Int> = Map() }

fn sample() -> Tree<Taxon, List<F64>> {
  Tree.new([Taxon { name: "X" }, Taxon { name: "A" }, Taxon { name: "B" }], [
    reroot.Branch { from: 1, to: 0, length: 1.0, label: [9.0] },
    reroot.Branch { from: 0, to: 2, length: 3.0, label: [] },
  ])
}

fn name_of(taxon: Taxon) -> Text { taxon.name }
fn label_of(label: List<F64>) -> Text { label.map(support => "{support}").join("/") }
END
}

# A release only checks the code that it reaches, so no function can be left out.
for name in $(sed -n 's/^pub fn \([a-z_]*\).*/\1/p' "$package/reroot.stet"); do
  echo "$calls $(read_sample)" | grep -qF "reroot.$name(" \
    || { echo "nothing here calls $name"; exit 1; }
done

# Takes one of the samples and a Stet expression, and prints a module whose `answer()` returns that.
module_answering() {
  echo 'import trees/reroot { Tree }'
  $1
  printf 'pub fn answer() -> Text { (%s) catch _ { "refused" } }\n' "$2"
}

# Moves into a new library, whose export `answers()` has a line for each call on each sample. It
# also passes calls on, for the types of its own importers.
enter_library_of_every_call() {
  enter_new_project every_call package empty
  for sample in $samples; do module_answering $sample "$every_call" > $sample.stet; done

  cat > every_call.stet <<'END'
pub module

import trees/reroot { Tree }
import ./built_sample
import ./read_sample

export fn answers() -> Text { "{read_sample.answer()}\n{built_sample.answer()}" }

pub fn beside<Value: Owned + Copy>(tree: Tree<Value, Int>, name_of: fn(Value) -> Text) -> Text {
  rooting = reroot.beside_outsiders(tree, ["a"], name_of) catch _ { return "refused" }
  reroot.write_newick(rooting.tree, :names, name_of, label => "{label}") catch _ { "refused" }
}
END
}
