// Picks the rows to audit, so that everyone who holds the secret picks the same ones and nobody
// else can predict them.

pub module

must be proved
must not panic
must terminate

import codec
import siphash
import ./src/draw_rules { Fed, picked_ranks, picked_rows, ranks_of }
import ./src/keys
import ./src/picks { Picks }
import ./src/ranks { Rank }
import ./src/rates { is_below_threshold }

// A secret is opened only to hash with it, or to see that two draws which are joined share it. A
// hash is only used to select or rank a row.
claim never uses Secret.opened except [Secret.hash, Secret.is_same_as]
claim never uses Secret.is_same_as except [Draw.join]
claim never uses Secret.hash except [Sampler.selects, Sampler.sample, Draw.feed]

// One part of a row's composite key: `:int(n)`, `:uint(n)`, `:text(s)` or `:bytes(b)`. Only an
// integer's number counts, so `:int(7)` and `:uint(7)` make the same key, though they aren't `==`.
pub type Field = keys.Field

// Returns the bytes that are hashed for a key. README.md gives the format.
pub fn encode(key: [Field]) -> List<u8> {
  claim result == keys.encoding(key)

  var bytes = List<u8>()
  keys.write(edit bytes, key)
  bytes
}

sealed Hidden

// What decides the sample. It can't be printed, logged, compared or read back. Keep it from the
// producer, and use a new one for each audit.
pub type Secret { bytes: Hidden<[u8; 16]> }
  // However it was made, it isn't blank, as a buffer that was never filled would be.
  claim has_different_bytes(@opened()[..])

spec fn has_different_bytes(bytes: [u8]) -> Bool {
  any one in bytes {
    any other in bytes { one != other }
  }
}

// This is the only place that opens a secret. Claims call it to say what one holds.
fn Secret.opened(self) -> [u8; 16] { reveal @bytes }

// These hold nothing of the input, since a mistyped secret is most of the real one.
pub type InvalidSecret = wrong_size | not_hex | all_bytes_same

InvalidSecret is Shown {
  fn text(self) -> LogLine {
    match self {
      :wrong_size => "a sampling secret has to be 16 bytes, which is 32 hex digits"
      :not_hex => "a sampling secret has to be written as pairs of hex digits"
      :all_bytes_same => "a sampling secret has to be random, so its bytes can't all be the same"
    }
  }
}

// Makes a secret from 16 bytes, which have to be random, as those of `Random.bytes(16)` are. It
// can't check that, and only refuses bytes that are all the same.
pub fn Secret.from_bytes(bytes: [u8]) -> Secret fails InvalidSecret {
  claim succeeds == (bytes.size == 16 and has_different_bytes(bytes))
  claim if succeeds { result.opened()[..] == bytes }
  claim if fails {
    if bytes.size != 16 { fails :wrong_size } else { fails :all_bytes_same }
  }

  if bytes.size != 16 { fail :wrong_size }
  if bytes.all(byte => byte == bytes[0]) { fail :all_bytes_same }
  var array = [u8(0); 16]
  array.copy_from(bytes)
  Secret { bytes: Hidden(array) }
}

// Reads a secret from 32 hex digits in either case, and ignores ASCII whitespace around them. It
// refuses text that isn't pairs of hex digits, then any other number of digits, and then digits
// whose 16 bytes are all the same.
pub fn Secret.from_hex(text: Str) -> Secret fails InvalidSecret {
  spec digits = text.trim().bytes

  claim if not codec.is_hex(digits) {
    fails :not_hex
  } else if digits.size != 32 {
    fails :wrong_size
  } else if codec.hex_decoded(digits) is some(bytes) and has_different_bytes(bytes) {
    succeeds and result.opened()[..] == bytes
  } else {
    fails :all_bytes_same
  }

  Secret.from_bytes(codec.from_hex(text.trim()) else fail :not_hex)
}

fn Secret.hash(self, encoded: [u8]) -> u64 {
  claim result == siphash.siphash_spec(@opened()[..], encoded, 2, 4)

  siphash.siphash(@opened(), encoded)
}

// Returns a key's place in the draw order under this secret.
fn Secret.rank(self, key: [Field]) -> Rank {
  claim result.encoded == keys.encoding(key)
  claim result.hash == siphash.siphash_spec(@opened()[..], keys.encoding(key), 2, 4)

  encoded = encode(key)
  Rank { hash: @hash(encoded), encoded }
}

fn Secret.is_same_as(self, other: Secret) -> Bool { @opened() == other.opened() }

// The share of rows to select, from 0 to 1,000,000 parts per million. Check a number from outside
// with `Rate.of`.
pub type Rate = rates.Rate

// Picks rows by their keys. It remembers nothing of the rows that it has seen.
pub type Sampler { secret: Secret, pub readonly rate: Rate }

pub fn Sampler.new(take secret: Secret, rate: Rate) -> Sampler {
  claim result.rate == rate and identical(result.secret, old secret)

  Sampler { secret, rate }
}

// Room for most keys, so that their buffer needn't grow. It isn't a limit.
const typical_key_size = 128

// Whether the row with this key is in the sample.
pub fn Sampler.selects(self, key: [Field]) -> Bool {
  claim result == is_below_threshold(@secret.hash(encode(key)), @rate)

  var scratch = List<u8>()
  scratch.reserve(typical_key_size)
  @selects_using(edit scratch, key)
}

// The rows that were selected from a batch, in the batch's order.
pub data Sample<Row> { rows: List<Row>, seen: Size, chosen: Size }

// Returns copies of the rows that `selects` would pick. If `key_of` fails, so does the whole batch,
// since a row that was skipped would escape the audit.
pub fn Sampler.sample<Row: Copy, E>(
  self,
  rows: [Row],
  key_of: pure fn(Row) -> List<Field> fails E,
) -> Sample<Row> fails E {
  from rows

  claim succeeds == every row in rows { key_of(row) succeeds }

  // The error is the first bad row's, so it can't tell the producer which rows were selected.
  claim every at in 0..rows.size {
    if key_of(rows[at]) fails error and every row in rows[..at] { key_of(row) succeeds } {
      fails error
    }
  }

  claim if succeeds {
    identical(result.rows, rows.filter(row => @selects(key_of(row))))
  }

  claim if succeeds {
    result.seen == rows.size and result.chosen == result.rows.size
  }

  // A caller can't prove this from the general claim. That one's filter calls `selects`, which
  // could run out of memory, so a proof can't suppose that it returns true for every row.
  claim if succeeds and @rate == 1_000_000 { identical(result.rows, rows) }

  var scratch = List<u8>(), selected = List<Row>()
  for row in rows {
    if @selects_using(edit scratch, key_of(row)) { selected.push(row) }
  }

  Sample { seen: rows.size, chosen: selected.size, rows: selected }
}

// Encodes the key in the caller's buffer, so that a batch needs only one.
inline fn Sampler.selects_using(self, edit scratch: List<u8>, key: [Field]) -> Bool {
  scratch.clear()
  keys.write(edit scratch, key)
  is_below_threshold(@secret.hash(scratch), @rate)
}

// A number of rows or keys, which is zero or more. Check a number from outside with `Count.of`.
pub type Count = picks.Count

// Picks a set number of keys from any number of batches, and keeps every row that has one of them.
// A later batch can push a key out, so its picks are final only after the last.
pub type Draw<Row: Copy> { secret: Secret, picks: Picks<Row>, pub readonly seen: Count }
  claim @seen == @picks.fed.size

// Every row that the draw was fed or took in, in order. It's only for proofs, and isn't stored.
internal spec fn Draw.fed(self) -> [Fed<Row>] { @picks.fed }

internal spec fn Draw.started_with(self, secret: Secret, size: Int, rate: Int) -> Bool {
  identical(@secret, secret) and @picks.size == size and @picks.rate == rate
}

spec fn Draw.started_like(self, other: Draw<Row>) -> Bool {
  @started_with(other.secret, other.picks.size, other.picks.rate)
}

// Starts a draw of the first `size` keys in the draw order, and every key that `rate` selects.
pub fn Draw.new(take secret: Secret, size: Count, rate: Rate) -> Draw<Row> {
  claim result.started_with(old secret, size, rate) and result.fed().size == 0

  Draw { secret, picks: Picks.new(size, rate), seen: 0 }
}

// Takes in a batch, and keeps copies of the rows that it picks. If `key_of` fails, so does the
// whole batch, and the draw stays as it was.
pub fn Draw.feed<Row: Copy, E>(edit self, rows: [Row], key_of: pure fn(Row) -> List<Field> fails E)
    fails E {
  from rows
  require @seen <= Int.max_value() - rows.size

  claim succeeds == every row in rows { key_of(row) succeeds }
  claim every at in 0..rows.size {
    if key_of(rows[at]) fails error and every row in rows[..at] { key_of(row) succeeds } {
      fails error
    }
  }

  claim if fails { identical(self, old self) } else { @started_like(old self) }
  claim if succeeds {
    identical(
      @fed(),
      (old self).fed() + rows.map(row => Fed { rank: @secret.rank(key_of(row)), row }),
    )
  }

  // A failure doesn't undo an edit, so every key is worked out before the first one.
  ranks = rows.map(row => @secret.rank(key_of(row)))
  for at, rank in ranks {
    invariant @picks.size == old @picks.size and @picks.rate == old @picks.rate
    invariant identical(
      @picks.fed,
      old @picks.fed + range_list(0, at).map(i => Fed { rank: ranks[i], row: rows[i] }),
    )

    @picks.add(rank, rows[at..at + 1])
  }

  @seen += rows.size
}

// Why two draws can't be joined. These hold nothing of either secret.
pub type Mismatch = different_secret | different_size | different_rate

Mismatch is Shown {
  fn text(self) -> LogLine {
    match self {
      :different_secret => "draws with different secrets can't be joined"
      :different_size => "draws with different sizes can't be joined"
      :different_rate => "draws with different rates can't be joined"
    }
  }
}

// Takes in another draw, as if this one had next been fed the other's batches. If they weren't
// started alike, it fails with the first thing that differs, and this draw stays as it was.
pub fn Draw.join(edit self, other: Draw<Row>) fails Mismatch {
  from other
  require @seen <= Int.max_value() - other.seen

  claim if @secret.opened() != other.secret.opened() {
    fails :different_secret
  } else if @picks.size != other.picks.size {
    fails :different_size
  } else if @picks.rate != other.picks.rate {
    fails :different_rate
  } else {
    succeeds and identical(@fed(), (old self).fed() + other.fed())
  }

  claim if fails { identical(self, old self) } else { @started_like(old self) }

  if not @secret.is_same_as(other.secret) { fail :different_secret }
  if @picks.size != other.picks.size { fail :different_size }
  if @picks.rate != other.picks.rate { fail :different_rate }
  @picks.join(other.picks)
  @seen += other.seen
}

// A draw's picked rows in the draw order, with those that share a key in the order fed. `seen` and
// `chosen` count rows, and `keys` counts the different keys that were chosen.
pub data Picked<Row> { rows: List<Row>, seen: Count, chosen: Count, keys: Count }

// Returns copies of the rows that are picked so far, and the counts.
pub fn Draw.picked(self) -> Picked<Row> {
  claim identical(result.rows, picked_rows(@fed(), @picks.size, @picks.rate))
  claim result.seen == @fed().size and result.chosen == result.rows.size
  claim result.keys == picked_ranks(ranks_of(@fed()), @picks.size, @picks.rate).size

  rows = @picks.rows()
  Picked { seen: @seen, chosen: rows.size, keys: @picks.key_count(), rows }
}
