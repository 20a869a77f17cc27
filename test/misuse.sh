#!/bin/sh
# Adds the package to a new project, as a user would, and tries to get at a secret from there.
set -eu

package=$PWD
work=$(mktemp -d)
trap 'rm -rf "$work"' EXIT

stet new "$work/user" tool empty >/dev/null
cd "$work/user"
stet add "$package" team/audit_sampling >/dev/null

# Writes a program that has a secret and a sampler, and then runs the given line.
write_program() {
  cat >src/main.stet <<END
import json
import team/audit_sampling { Sampler, Secret }

data Config { name: Text, secret: Secret }

port Journal { note(config: Config) }

fn main() {
  secret = Secret.from_hex("000102030405060708090a0b0c0d0e0f")
  sampler = Sampler.new(secret, 10_000)
  $1
}
END
}

fail() {
  echo "$1"
  cat "$work/output"
  exit 1
}

# The line has to run, and print exactly this to standard output and standard error.
prints() {
  write_program "$2"
  stet build src/main.stet --dev -o "$work/program" >"$work/output" 2>&1 || fail "didn't build: $2"
  "$work/program" >"$work/output" 2>&1 || fail "didn't run: $2"
  [ "$(cat "$work/output")" = "$1" ] || fail "didn't print '$1': $2"
}

# The line has to be refused with this error code, so that a typo here can't pass for a refusal.
refused() {
  write_program "$2"
  if stet check >"$work/output" 2>&1; then fail "wasn't refused: $2"; fi
  grep -q "^src/main.stet:11:[0-9]*: error: $1:" "$work/output" || fail "wasn't refused as $1: $2"
}

# What isn't secret can be used in the same ways.
prints '10000' 'Console.print("{sampler.rate}")'
prints '10000' 'Console.print(json.encode(sampler.rate))'

refused not-printable 'Console.print("{secret}")'
refused not-printable 'Console.print("{sampler}")'
refused not-printable 'Console.print("{Config { name: "audit", secret }}")'
refused interpolation-type 'Log.line("{secret}")'
refused interpolation-type 'Log.line("{sampler}")'
refused unmet-trait 'Console.print(json.encode(secret))'
refused unmet-trait 'Console.print(json.encode(sampler))'
refused unmet-trait 'fail Config { name: "audit", secret }'
refused not-yours 'Journal.note(Config { name: "audit", secret })'
refused not-comparable '_ = secret == secret'
refused private-field '_ = reveal secret.bytes'
refused private-field 'Secret { bytes } = secret'
refused private-field '_ = sampler.secret'
refused not-public '_ = secret.opened()'
refused not-public '_ = secret.hash([])'

# A debug print compiles, but leaves the bytes out.
prints 'secret = Secret { .. }' 'trace(secret)'
prints 'sampler = Sampler { rate: 10000, .. }' 'trace(sampler)'
