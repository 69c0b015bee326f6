# Makes each example in the README that's named the main of the current project, and checks that the
# command which follows prints what the README says.
check_examples() {
  readme=$1
  shift

  # grep fails if there's no example, and so ends the script.
  count=$(grep -c '^```stet$' "$readme")
  for example in $(seq "$count"); do
    awk -v wanted="$example" '/^```stet$/ { seen++ } seen == wanted' "$readme" > part.md
    sed -n '/^```stet$/,/^```$/{/^```/!p;}' part.md > src/main.stet
    sed -n '/^That prints:$/,/^[^ ]/s/^    //p' part.md > expected.txt
    "$@" > printed.txt
    diff expected.txt printed.txt
  done
}
