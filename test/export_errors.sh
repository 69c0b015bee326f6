#!/bin/sh
# Checks that a library for any language can fail with each error that a call of the package can.
# slow/errors.sh goes on to catch them there.
set -eu
. test/helpers/projects.sh

enter_new_project passer package empty

errors=$(sed -n 's/.* fails \([A-Z][A-Za-z]*\).*/\1/p' "$package/reroot.stet" "$package/src/tree.stet")
[ -n "$errors" ]

printf 'pub module\n\nimport trees/reroot\n\n' > passer.stet
for error in $errors; do
  echo "export fn pass_on_$(echo $error | tr A-Z a-z)(take error: reroot.$error) fails reroot.$error {"
  printf '  fail error\n}\n'
done >> passer.stet

run stet check --lib python,c,js,wasm,rust,go
