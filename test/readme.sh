#!/bin/sh
# Adds the package to a new project, as a user would, and runs README.md's examples there as shown.
set -eu

package=$PWD
work=$(mktemp -d)
trap 'rm -rf "$work"' EXIT

stet new "$work/user" tool empty >/dev/null
cd "$work/user"
stet add "$package" team/audit_sampling >/dev/null

# Each example goes in a file that's named for the heading above it.
mkdir "$work/examples"
awk -v folder="$work/examples" '
  /^```/ { is_example = ($0 == "```stet"); next }
  is_example { print >(folder "/" heading); next }
  /^#+ / { heading = $0; sub(/^#+ /, "", heading) }
' "$package/README.md"

fail() {
  echo "$heading: $1"
  cat "$work/output"
  exit 1
}

# The example under this heading has to build and run. It becomes the project's program.
runs() {
  heading=$1
  mv "$work/examples/$heading" src/main.stet 2>"$work/output" || fail "README.md has no such example"
  stet build src/main.stet --dev -o "$work/program" >"$work/output" 2>&1 || fail "didn't build"
  "$work/program" >"$work/output" 2>&1 || fail "didn't run"
}

# That goes for every example, including any that's added later.
for example in "$work/examples"/*; do runs "${example##*/}"; done
