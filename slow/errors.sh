#!/bin/sh
# Releases a library whose exports fail with the package's own errors, and catches those from other
# languages. Run it from the package's top.
set -eu
. test/helpers/projects.sh

enter_new_project counter package empty

cat > counter.stet <<'END'
pub module

import trees/reroot

export fn count_trees(text: Str) -> Int fails reroot.ReadError {
  reroot.read_newick(text, :supports).size
}
END

run stet release --lib python -o dist
python3 -m zipfile -e dist/*.whl .

cat > host.py <<'END'
from stet_counter import ReadError, count_trees

print(count_trees("(a:1,b:1);"))
try:
    count_trees("(a:-1,b:1);")
except ReadError as error:
    print(error.line, error.column)
END
prints "1
1 4" python3 host.py
