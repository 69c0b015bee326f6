#!/bin/sh
# Releases web pages that import the package. Run it from the package's top.
set -eu
. test/helpers/projects.sh
. "$package/test/helpers/calls.sh"

enter_new_project page web

# A release runs the page's tests, so this also checks what the page shows.
release_showing() {
  cat > site/src/app.tests <<END
import test_tabs { css, open_tab }

test "the page shows its answer" with test_tabs {
  expect open_tab("/").texts(css("p")) == [\`$1\`]
}
END
  run stet release
}

cat > site/src/app.stet <<'END'
import trees/reroot

fn middle(text: Str) -> F64 {
  trees = reroot.read_newick(text, :supports) catch _ { return 0.0 }
  trees.map(tree => reroot.at_midpoint(tree).chosen.score).max() else 0.0
}

view Page() {
  <p>{"{middle("(a:1,b:2,c:4);")}"}</p>
}
END
release_showing 3

cat > site/src/app.stet <<'END'
import ./call

view Page() {
  <p>{call.answer()}</p>
}
END

# What's proved of a helper can depend on who else calls it, so each call gets a page to itself.
for sample in $samples; do
  echo "$calls" | while IFS='|' read -r call expected; do
    module_answering $sample "$call" > site/src/call.stet
    release_showing "$expected" < /dev/null
  done
done
