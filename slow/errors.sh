#!/bin/sh
# Releases a library whose exports fail with the package's own errors, and catches those from other
# languages. Run it from the package's top.
set -eu
. test/helpers/projects.sh
. "$package/test/helpers/hosts.sh"

enter_new_project counter package empty

cat > counter.stet <<'END'
pub module

import trees/reroot { BadPosition, Branch, OutsiderError, ReadError, Tree, TreeError, WriteError }

export fn count_trees(text: Str) -> Int fails ReadError {
  reroot.read_newick(text, :supports).size
}

export fn count_nodes(length: F64) -> Int fails TreeError {
  Tree<Int, Int>.new([1, 2], [Branch { from: 0, to: 1, length, label: 0 }]).nodes.size
}

fn sample() -> Tree<Text, Text> {
  trees = reroot.read_newick("((a:1,b:1)x:1,c:1,(d:1,e:1):1);", :names) catch e { panic("{e}") }
  trees.first() else panic("a text has a tree")
}

export fn root_at(node: Int) -> Int fails BadPosition { reroot.at(sample(), :at_node(node)).root }

export fn root_beside(one: Str, other: Str) -> Int fails OutsiderError {
  reroot.beside_outsiders(sample(), [one, other], name => name).tree.root
}

export fn as_supports() -> Text fails WriteError {
  reroot.write_newick(reroot.at_midpoint(sample()).tree, :supports, name => name, label => label)
}
END

release_for_hosts

messages="ReadError: line 1, column 4: this length is negative or too large for a float
TreeError: the length of branch 0 is negative or isn't finite
BadPosition: node 2 is a leaf or doesn't exist, so it can't be the root
OutsiderError: no branch divides the outsiders from the rest, because of b
WriteError: inner node 1 is named x, which would be read as a support value"

python_prints "$messages
1 1 4" <<'END'
def refusal(name, function, *arguments):
    try:
        function(*arguments)
    except getattr(library, name) as error:
        print(f"{name}: {error}")
        return error

error = refusal("ReadError", library.count_trees, "(a:-1,b:1);")
refusal("TreeError", library.count_nodes, -1.0)
refusal("BadPosition", library.root_at, 2)
refusal("OutsiderError", library.root_beside, "a", "c")
refusal("WriteError", library.as_supports)
print(library.count_trees("(a:1,b:1);"), error.line, error.column)
END

node_prints "$messages
1 1 4" <<'END'
function refusal(name, ...call) {
  const { error } = library.attempt(...call);
  if (error instanceof library[name]) console.log(`${name}: ${error.message}`);
  return error;
}

const { value } = refusal("ReadError", library.countTrees, "(a:-1,b:1);");
refusal("TreeError", library.countNodes, -1);
refusal("BadPosition", library.rootAt, 2);
refusal("OutsiderError", library.rootBeside, "a", "c");
refusal("WriteError", library.asSupports);
console.log(library.countTrees("(a:1,b:1);"), value.line, value.column);
END

c_prints "1 1 4" <<'END'
int main(void) {
  counter_IntOrReadError good = counter_count_trees((counter_Str){"(a:1,b:1);", 10});
  counter_IntOrReadError bad = counter_count_trees((counter_Str){"(a:-1,b:1);", 11});
  if (good.kind != counter_IntOrReadError_ok || bad.kind == counter_IntOrReadError_ok) return 1;
  printf("%d %d %d\n", (int)good.ok, (int)bad.failed.line, (int)bad.failed.column);
}
END
