#!/bin/sh
# Adds the package to a new project, as a user would, and runs README.md's examples there as shown.
. "$(dirname "$0")/common.sh"

enter_user_project

# Each example goes in a file that's named for the heading above it.
mkdir "$work/examples"
awk -v folder="$work/examples" '
  /^```/ { is_example = ($0 == "```stet"); next }
  is_example { print >(folder "/" heading); next }
  /^#+ / { heading = $0; sub(/^#+ /, "", heading) }
' "$package/README.md"

# The example under this heading has to build and run. It becomes the project's program.
runs() {
  heading=$1
  capture mv "$work/examples/$heading" src/main.stet || fail "README.md has no example: $heading"
  run_program "$heading"
}

# The last example has to be this file's code, apart from its imports. Its tests are beside the file.
is_same_as() {
  grep -v '^import ' src/main.stet >"$work/shown"
  grep -v '^import ' "$package/$1" | capture diff "$work/shown" - || fail "isn't $1: $heading"
}

runs 'Checking that keys are unique'
printed 'eu 2 is repeated' "$heading"
is_same_as demo/unique_keys.stet

runs 'Drawing with several workers'
printed 'chose 60 of 6000' "$heading"
is_same_as demo/workers.stet

# Every other example has to run too, including any that's added later.
for example in "$work/examples"/*; do runs "${example##*/}"; done
