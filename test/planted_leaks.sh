#!/bin/sh
# Checks test/interface.sh itself: plants a way to a secret in a copy of the package, and expects
# that script to notice.
. "$(dirname "$0")/common.sh"

enter_fresh_copy() {
  cd "$(mktemp -d "$work/copy.XXXXXX")"
  cp -R "$package"/*.stet "$package/src" "$package/demo" "$package/bench" "$package/test" .
}

# Runs the given command to plant a leak. It has to compile, so that a typo here can't pass for one.
noticed() {
  enter_fresh_copy
  "$@"
  capture stet check || fail "didn't compile: $*"
  if capture sh "$package/test/interface.sh"; then fail "wasn't noticed: $*"; fi
  grep -q 'Could that leak a secret?' "$work/output" || fail "failed for another reason: $*"
}

# Rewrites a file by a sed script.
rewrite() {
  sed "$2" "$1" >"$work/rewritten"
  mv "$work/rewritten" "$1"
}

# Adds a function that reveals a secret. $1 is how it's declared, and $2 the file that it goes in.
add_reveal() {
  echo "$1 raw(secret: Secret) -> [u8; 16] { reveal secret.bytes }" >>"$2"
}

add_reveal_in_part() {
  rewrite audit_sampling.stet 's|^pub module$|&\
part src/more|'
  echo 'part of audit_sampling' >src/more.stet
  add_reveal "$1" src/more.stet
}

make_public() {
  touch "$1"
  echo 'pub module' | cat - "$1" >"$work/rewritten"
  mv "$work/rewritten" "$1"
}

offer_secret_from_proved() {
  add_reveal 'internal fn' audit_sampling.stet
  make_public proved.stet
  echo 'pub fn raw(secret: Secret) -> [u8; 16] { audit_sampling.raw(secret) }' >>proved.stet
}

enter_fresh_copy
capture sh "$package/test/interface.sh" || fail "an untouched copy was refused"

# A secret is opened in just one place, and only its own module can call that.
for declared in 'pub fn' 'internal fn' 'fn'; do
  noticed add_reveal "$declared" audit_sampling.stet
  noticed add_reveal_in_part "$declared"
done

noticed add_reveal 'pub fn' audit_sampling.fakes
noticed rewrite audit_sampling.stet 's/^fn Secret.opened/internal &/'

# It stays sealed, and so can't be handed to a port.
noticed rewrite audit_sampling.stet 's/^sealed Hidden$/& to host/'
noticed rewrite audit_sampling.stet 's/^sealed Hidden$/data Hidden<T> { value: T }/
  s/reveal @bytes/@bytes.value/
  s/Hidden(array)/Hidden { value: array }/'

# Users can import no other module.
noticed make_public proved.stet
noticed make_public more.stet
noticed offer_secret_from_proved
