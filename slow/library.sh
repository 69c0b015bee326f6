#!/bin/sh
# Releases a library that imports the package for four other languages, and adds that library to a
# program. Run it from the package's top.
set -eu
. test/helpers/projects.sh
. "$package/test/helpers/calls.sh"

enter_new_project middles package empty

cat > middles.stet <<'END'
pub module

import trees/reroot

export fn middles(text: Str) -> List<F64> {
  trees = reroot.read_newick(text, :supports) catch _ { return [] }
  trees.map(tree => reroot.at_midpoint(tree).chosen.score)
}
END

for language in python c js wasm; do run stet release --lib $language -o dist/$language; done

cat > host.py <<'END'
from stet_middles import middles

print(middles("(a:1,b:2,c:4);"))
END
python3 -m zipfile -e dist/python/*.whl .
prints '[3.0]' python3 host.py

cat > host.c <<'END'
#include <stdio.h>
#include "middles.h"

int main(void) {
  middles_F64List found = middles_middles((middles_Str){"(a:1,b:2,c:4);", 14});
  for (size_t at = 0; at < found.size; at++) printf("%g\n", found.data[at]);
}
END
cc -iquote dist/c host.c dist/c/middles_rt.c dist/c/libmiddles.a -pthread -lm -o host
prints 3 ./host

cat > host.mjs <<'END'
const { middles } = await import(`./dist/${process.argv[2]}/index.js`);

console.log(JSON.stringify(middles("(a:1,b:2,c:4);")));
END
for language in js wasm; do prints '[3]' node host.mjs $language; done

cd "$scratch"
run stet new program tool empty
cd program
run stet add ../middles my/middles

enter_library_of_every_call
for language in python c js wasm; do run stet release --lib $language -o dist/$language; done

answers=$(for _ in $samples; do echo "$calls" | sed 's/.*|//'; done)
for language in js wasm; do
  prints "$answers" node --input-type=module \
    -e "import { answers } from './dist/$language/index.js'; console.log(answers());"
done
