#!/bin/sh
# Adds the package to a new project, as a user would, and runs README.md's examples there as shown.
. "$(dirname "$0")/common.sh"

enter_user_project

# Each example, and any output that's shown for it, goes in a file that's named for their heading.
mkdir "$work/examples" "$work/outputs"
awk -v work="$work" '
  /^```/ { folder = ($0 == "```stet") ? "examples" : ($0 == "```text") ? "outputs" : ""; next }
  folder { print >(work "/" folder "/" heading); next }
  /^#+ / { heading = $0; sub(/^#+ /, "", heading) }
' "$package/README.md"

# The example under this heading has to build and run. It becomes the project's program.
runs() {
  heading=$1
  capture mv "$work/examples/$heading" src/main.stet || fail "README.md has no example: $heading"
  run_program "$heading"
}

# The last example has to have printed exactly what README.md says.
printed_as_shown() {
  [ -f "$work/outputs/$heading" ] || fail "README.md shows no output: $heading"
  printed "$(cat "$work/outputs/$heading")" "$heading"
}

# The last example has to be this file's code, apart from its imports. That file has its tests.
is_same_as() {
  grep -v '^import ' src/main.stet >"$work/shown"
  grep -v '^import ' "$package/$1" | capture diff "$work/shown" - || fail "isn't $1: $heading"
}

AUDIT_SECRET=$(sed -n 's/^ *AUDIT_SECRET=\([0-9a-f]*\) stet run$/\1/p' "$package/README.md")
export AUDIT_SECRET
runs 'Running an audit'
printed_as_shown

runs 'Checking that keys are unique'
printed_as_shown
is_same_as demo/unique_keys.stet

runs 'Drawing with several workers'
printed_as_shown
is_same_as demo/workers.stet

# Every other example has to run too, including any that's added later.
for example in "$work/examples"/*; do runs "${example##*/}"; done
