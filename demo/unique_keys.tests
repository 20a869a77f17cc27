// unique_keys.stet is README.md's example "Checking that keys are unique", and test/readme.sh keeps
// the two the same.
import audit_sampling { Draw }
import /test/helpers { sample_secret }

fn repeats(batches: [List<List<Field>>]) -> List<List<Field>> {
  var seen_keys = Set<List<u8>>(), found = List<List<Field>>()
  for batch in batches {
    for key in batch {
      if is_repeat(edit seen_keys, key) { found.push(key) }
    }
  }

  found
}

test "it finds the key that 6,000 rows hide under" {
  honest: List<List<Field>> = List.filled_by(6000, number => [:int(number)])
  hidden: List<List<Field>> = List.filled(6000, [:int(7000)])
  expect repeats([honest, hidden]) == hidden[1..]
}

expect repeats([[[:int(7)]], [[:uint(7)]]]) == [[:uint(7)]]
expect repeats([[[:int(1)], [:text("1")]], [[:int(-1)], [:uint(u64.max_value())]]]) == []

// Few fields, and ones that look alike, so that keys often repeat or nearly do.
table Lookalike | field: Field {
  signed        | :int(1)
  unsigned      | :uint(1)
  text          | :text("1")
  bytes         | :bytes("1")
  empty         | :text("")
  negative      | :int(-1)
  largest       | :uint(u64.max_value())
}

type ShortKey = List<Lookalike> where it.size <= 2

test "it reports each row that gets no chance of its own in a draw" (drawn: List<List<ShortKey>>) {
  batches = drawn.map(batch => batch.map(key => key.map(lookalike => lookalike.field)))
  var draw = Draw<List<Field>>.new(sample_secret(), 0, 1_000_000)
  for batch in batches { draw.feed(batch, key => key) }
  expect repeats(batches).size == draw.seen - draw.picked().keys
}
