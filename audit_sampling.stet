// Picks the rows to audit, so that everyone who holds the secret picks the same ones and nobody
// else can predict them.

pub module

must be proved
must not panic

import ./src/keys

// One part of a row's composite key: `:int(n)`, `:text(s)` or `:bytes(b)`.
pub type Field = keys.Field

// Returns the bytes that are hashed for a key. README.md gives the format.
pub fn encode(key: [Field]) -> List<u8> {
  claim result == keys.encoding(key)

  var bytes = List<u8>()
  keys.write(edit bytes, key)
  bytes
}
