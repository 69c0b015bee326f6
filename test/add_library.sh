#!/bin/sh
# Adds a library that makes every call of the package to a new program. That's refused if a guard in
# the package's generic code needs a claim, as the release of a page or a library would be.
set -eu
. test/helpers/projects.sh
. "$package/test/helpers/calls.sh"

enter_library_of_every_call
add_to_new_program
