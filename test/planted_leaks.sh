#!/bin/sh
# Checks test/interface.sh itself: plants a way to a secret in a copy of the package, and expects
# that script to notice.
set -eu

package=$PWD
work=$(mktemp -d)
trap 'rm -rf "$work"' EXIT

fail() {
  echo "$1"
  cat "$work/output"
  exit 1
}

enter_fresh_copy() {
  cd "$(mktemp -d "$work/copy.XXXXXX")"
  cp -R "$package"/*.stet "$package/src" "$package/demo" "$package/bench" .
}

# Runs the given command to plant a leak. It has to compile, so that a typo here can't pass for one.
noticed() {
  enter_fresh_copy
  "$@"
  stet check >"$work/output" 2>&1 || fail "didn't compile: $*"
  if sh "$package/test/interface.sh" >"$work/output" 2>&1; then fail "wasn't noticed: $*"; fi
  grep -q 'Could that leak a secret?' "$work/output" || fail "failed for another reason: $*"
}

# Rewrites a file by a sed script.
rewrite() {
  sed "$2" "$1" >"$work/rewritten"
  mv "$work/rewritten" "$1"
}

offer_secret_from_proved() {
  echo 'internal fn raw(secret: Secret) -> [u8; 16] { reveal secret.bytes }' >>audit_sampling.stet
  rewrite proved.stet 's/^must be proved$/pub module/'
  echo 'pub fn raw(secret: Secret) -> [u8; 16] { audit_sampling.raw(secret) }' >>proved.stet
}

enter_fresh_copy
sh "$package/test/interface.sh" >"$work/output" 2>&1 || fail "an untouched copy was refused"

noticed offer_secret_from_proved
