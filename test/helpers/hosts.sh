# Releases a library for other languages and runs it from them, for scripts that have read
# projects.sh. The library is the current project, and is named for its folder.

release_for_hosts() {
  for language in python c js wasm; do run stet release --lib $language -o dist/$language; done
}

# Each of the rest reads a program from standard input, and checks that it prints just the text
# that's given. The program knows the library as `library`, except in C.

python_prints() {
  { echo "import stet_${PWD##*/} as library"; cat; } > host.py
  python3 -m zipfile -e dist/python/*.whl .
  prints "$1" python3 host.py
}

# This runs both the JavaScript build and the Wasm one.
node_prints() {
  { echo 'const library = await import(`./dist/${process.argv[2]}/index.js`);'; cat; } > host.mjs
  for language in js wasm; do prints "$1" node host.mjs $language; done
}

c_prints() {
  library=${PWD##*/}
  { printf '#include <stdio.h>\n#include "%s.h"\n' $library; cat; } > host.c
  cc -iquote dist/c host.c dist/c/${library}_rt.c dist/c/lib$library.a -pthread -lm -o host
  prints "$1" ./host
}
