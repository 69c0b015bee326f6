#!/bin/sh
# Adds the package to a new project, as a user would, and runs the README's examples there.
# slow/importer.sh goes on to release programs.
set -eu
. test/helpers/readme.sh
. test/helpers/projects.sh

enter_new_project program tool empty

# The user is told of the two panics that README.md lists, and of no guard or loop.
grep -qF '`trees/reroot` has 2 calls of `panic`. ' said.txt || { cat said.txt; exit 1; }

check_examples "$package/README.md" stet run src/main.stet
