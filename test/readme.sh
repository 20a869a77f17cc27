#!/bin/sh
# Adds the package to a new project, as a user would, and runs README.md's examples there as shown.
. "$(dirname "$0")/common.sh"

enter_user_project

# Each example goes in a file that's named for the heading above it.
mkdir "$work/examples"
awk -v folder="$work/examples" '
  /^```/ { is_example = ($0 == "```stet"); next }
  is_example { print >(folder "/" heading); next }
  /^#+ / { heading = $0; sub(/^#+ /, "", heading) }
' "$package/README.md"

# The example under this heading has to build and run. It becomes the project's program.
runs() {
  heading=$1
  capture mv "$work/examples/$heading" src/main.stet || fail "README.md has no example: $heading"
  run_program "$heading"
}

# The tests on standard input have to pass. They can call the last example's functions.
passes() {
  cat >src/main.tests
  capture stet test src/main.tests || fail "failed its tests: $heading"
  rm src/main.tests
}

runs 'Checking that keys are unique'
printed 'eu 2 is repeated' "$heading"
passes <<'END'
import team/audit_sampling { Draw, Secret }

fn repeats(batches: [List<List<Field>>]) -> List<List<Field>> {
  var seen_keys = Set<List<u8>>(), found = List<List<Field>>()
  for batch in batches {
    for key in batch { if is_repeat(edit seen_keys, key) { found.push(key) } }
  }

  found
}

test "it finds the key that 6,000 rows hide under" {
  honest: List<List<Field>> = List.filled_by(6000, number => [:int(number)])
  hidden: List<List<Field>> = List.filled(6000, [:int(7000)])
  expect repeats([honest, hidden]) == hidden[1..]
}

expect repeats([[[:int(7)]], [[:uint(7)]]]) == [[:uint(7)]]
expect repeats([[[:int(1)], [:text("1")]], [[:int(-1)], [:uint(u64.max_value())]]]) == []

// Few fields, and ones that look alike, so that keys often repeat or nearly do.
table Lookalike | field: Field {
  signed        | :int(1)
  unsigned      | :uint(1)
  text          | :text("1")
  bytes         | :bytes("1")
  empty         | :text("")
  negative      | :int(-1)
  largest       | :uint(u64.max_value())
}

type ShortKey = List<Lookalike> where it.size <= 2

test "it reports each row that gets no chance of its own in a draw" (drawn: List<List<ShortKey>>) {
  batches = drawn.map(batch => batch.map(key => key.map(lookalike => lookalike.field)))
  var draw = Draw<List<Field>>.new(Secret.from_hex("000102030405060708090a0b0c0d0e0f"), 0, 1_000_000)
  for batch in batches { draw.feed(batch, key => key) }
  expect repeats(batches).size == draw.seen - draw.picked().keys
}
END

runs 'Drawing with several workers'
printed 'chose 60 of 6000' "$heading"
passes <<'END'
fn sample_secret() -> Secret { Secret.from_hex("000102030405060708090a0b0c0d0e0f") }

test "two workers' reports give the whole draw, with true counts" {
  orders = List.filled_by(6000, number => Order { region: "eu", number })
  picked = draw_on_cores(sample_secret(), 60, 0, [copy orders[..3000], copy orders[3000..]])
  numbers = picked.rows.map(order => order.number)
  expect numbers.size == 60 and numbers[..3] == [5010, 1106, 4900] and numbers.last() == 5628
  expect picked.seen == 6000 and picked.chosen == 60 and picked.keys == 60
}

// Few numbers, so that workers often share a key.
type Small = Int where 0 <= it < 12

test "any workers' reports give just what joining their draws does" (
  size: Small,
  any_rate: Rate?,
  numbers: List<List<Small>>,
) {
  rate = any_rate else 0
  shares = numbers.map(share => share.map(number => Order { region: "eu", number }))
  var joined = Draw<Order>.new(sample_secret(), size, rate)
  for orders in shares {
    var draw = Draw<Order>.new(sample_secret(), size, rate)
    draw.feed(orders, order_key)
    joined.join(draw)
  }

  expect draw_on_cores(sample_secret(), size, rate, shares) == joined.picked()
}
END

# Every other example has to run too, including any that's added later.
for example in "$work/examples"/*; do runs "${example##*/}"; done
