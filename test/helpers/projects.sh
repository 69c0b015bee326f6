# For scripts that try the package in new projects. It moves to an empty folder, which is removed at
# the end, and sets `package` to the package's top.
package=$PWD
scratch=$(mktemp -d)
trap 'rm -rf "$scratch"' EXIT
cd "$scratch"

# Runs a command, and only shows what it said if it fails.
run() {
  "$@" > said.txt 2>&1 || { cat said.txt; exit 1; }
}

# Takes a text and a command, and checks that the command prints just that.
prints() {
  expected=$1
  shift
  run "$@"
  echo "$expected" | diff - said.txt
}

# Moves into a new project that has added the package. The arguments are those of `stet new`, and
# said.txt has what `stet add` said.
enter_new_project() {
  cd "$scratch"
  run stet new "$@"
  cd "$1"
  run stet add "$package" trees/reroot
}

# Adds the current project, which is a library, to a new program, and moves into that.
add_to_new_program() {
  library=${PWD##*/}
  cd "$scratch"
  run stet new program tool empty
  cd program
  run stet add "../$library" "my/$library"
}
