#!/bin/sh
# Releases a library that imports the package for four other languages, and adds that library to a
# program. Run it from the package's top.
set -eu
. test/helpers/projects.sh
. "$package/test/helpers/calls.sh"
. "$package/test/helpers/hosts.sh"

enter_new_project middles package empty

cat > middles.stet <<'END'
pub module

import trees/reroot

export fn middles(text: Str) -> List<F64> {
  trees = reroot.read_newick(text, :supports) catch _ { return [] }
  trees.map(tree => reroot.at_midpoint(tree).chosen.score)
}
END

release_for_hosts

python_prints '[3.0]' <<'END'
print(library.middles("(a:1,b:2,c:4);"))
END

c_prints 3 <<'END'
int main(void) {
  middles_F64List found = middles_middles((middles_Str){"(a:1,b:2,c:4);", 14});
  for (size_t at = 0; at < found.size; at++) printf("%g\n", found.data[at]);
}
END

node_prints '[3]' <<'END'
console.log(JSON.stringify(library.middles("(a:1,b:2,c:4);")));
END

add_to_new_program

enter_library_of_every_call
release_for_hosts
node_prints "$(for _ in $samples; do echo "$every_answer"; done)" <<'END'
console.log(library.answers());
END
