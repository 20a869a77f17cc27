#!/bin/sh
# Adds the package to a new project, as a user would, and tries to get at a secret from there.
. "$(dirname "$0")/common.sh"

enter_user_project

# Writes a program that has a secret, a sampler and a draw, and then runs the given line.
write_program() {
  cat >src/main.stet <<END
import cores
import json
import parallel
import queue
import tasks
import team/audit_sampling { Draw, Sampler, Secret }

data Config { name: Text, secret: Secret }

port Journal { note(config: Config); keep(draw: Draw<Int>) }

fn main() {
  secret = Secret.from_hex("000102030405060708090a0b0c0d0e0f")
  sampler = Sampler.new(secret, 10_000)
  var draw = Draw<Int>.new(secret, 2, 0)
  draw.feed([1, 2, 3], number => [:int(number)])
  $1  // The line under test.
}
END
}

# The line has to run, and print exactly this to standard output and standard error.
prints() {
  write_program "$2"
  run_program "$2"
  printed "$1" "$2"
}

# The line has to be refused with this error code, so that a typo here can't pass for a refusal.
refused() {
  write_program "$2"
  if capture stet check; then fail "wasn't refused: $2"; fi
  line=$(grep -n 'The line under test' src/main.stet | cut -d: -f1)
  grep -q "^src/main.stet:$line:[0-9]*: error: $1:" "$work/output" ||
    fail "wasn't refused as $1: $2"
}

# What isn't secret can be used in the same ways.
prints '10000' 'Console.print("{sampler.rate}")'
prints '10000' 'Console.print(json.encode(sampler.rate))'
prints '[2, 3] of 3' 'Console.print("{draw.picked().rows} of {draw.seen}")'
prints "draws with different secrets can't be joined" \
  'draw.join(Draw.new(Secret.from_bytes("any other secret"), 2, 0)) catch e { Console.print("{e}") }'

refused not-printable 'Console.print("{secret}")'
refused not-printable 'Console.print("{sampler}")'
refused not-printable 'Console.print("{Config { name: "audit", secret }}")'
refused interpolation-type 'Log.line("{secret}")'
refused interpolation-type 'Log.line("{sampler}")'
refused unmet-trait 'Console.print(json.encode(secret))'
refused unmet-trait 'Console.print(json.encode(sampler))'
refused unmet-trait 'fail Config { name: "audit", secret }'
refused not-yours 'Journal.note(Config { name: "audit", secret })'
refused not-comparable '_ = secret == secret'
refused private-field '_ = reveal secret.bytes'
refused private-field 'Secret { bytes } = secret'
refused private-field '_ = sampler.secret'
refused not-public '_ = secret.opened()'
refused not-public '_ = secret.hash([])'
refused not-public '_ = secret.rank([])'
refused not-public '_ = secret.is_same_as(secret)'

# A draw holds a secret, and its keys' hashes too.
refused not-printable 'Console.print("{draw}")'
refused interpolation-type 'Log.line("{draw}")'
refused unmet-trait 'Console.print(json.encode(draw))'
refused not-comparable '_ = draw == draw'
refused private-field '_ = draw.secret'
refused private-field '_ = draw.picks'

# Only the workers that README.md names can return one.
prints '3' 'Console.print("{parallel.map([1], _ => copy draw)[0].seen}")'
prints '3' 'Console.print("{parallel.fold(1, 1, draw, (_, _) => {}, (_, _) => {}).seen}")'
prints '3' 'Console.print("{tasks.map([1], _ => copy draw)[0].seen}")'
prints '3' 'Console.print("{cores.compute(() => copy draw)?.seen else 0}")'
prints '3' 'Console.print("{cores.without_blocking(() => copy draw).seen}")'
refused shared-by-tasks '_ = cores.map([1], _ => copy draw)'
refused shared-by-tasks '_ = cores.fold([1], :in_order, 0, _ => copy draw, (_, _) => {})'
refused not-yours 'Journal.keep(draw)'
refused shared-by-tasks \
  '_ = queue.Queue<Draw<Int>>.new(1).with_handle(draws => queue.put(draws, copy draw))'

# A refusal holds nothing of the input, even in a debug print.
prints "e = a sampling secret has to be random, so its bytes can't all be the same" \
  '_ = Secret.from_bytes([0xab; 16]) catch e { trace(e); secret }'

# A debug print compiles, but leaves the bytes out.
prints 'secret = Secret { .. }' 'trace(secret)'
prints 'sampler = Sampler { rate: 10000, .. }' 'trace(sampler)'
prints 'draw = Draw { seen: 3, .. }' 'trace(draw)'
prints 'draw.picked() = Picked { rows: [2, 3], seen: 3, chosen: 2, keys: 2 }' 'trace(draw.picked())'
