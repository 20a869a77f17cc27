// Laws about several calls of the package, in the order of README.md's "What's proved". Its users
// can't import this file.

must be proved

import siphash
import ./audit_sampling {
  Count, Draw, Field, InvalidSecret, Mismatch, Picked, Rate, Sample, Sampler, Secret, encode,
}
import ./src/draw_laws
import ./src/draw_rules
import ./src/keys { is_same_key }
import ./src/stand_ins { stands_in }

// Keys.

pub proof fn different_keys_get_different_bytes(a: [Field], b: [Field]) {
  claim if not is_same_key(a, b) { encode(a) != encode(b) }

  keys.encoding_is_injective(a, b)
}

// Signed and unsigned numbers.

// This doesn't rest on `is_same_key`, so a slip there can't let an ID borrow another's fate.
pub proof fn only_the_number_counts(signed: Int, unsigned: u64, other: u64) {
  claim (encode([:int(signed)]) == encode([:uint(unsigned)])) == (signed == Int(unsigned))
  claim (encode([:uint(other)]) == encode([:uint(unsigned)])) == (other == unsigned)
}

pub proof fn the_same_key_gets_the_same_bytes_and_fate(sampler: Sampler, a: [Field], b: [Field]) {
  require is_same_key(a, b)

  claim encode(a) == encode(b) and sampler.selects(a) == sampler.selects(b)

  keys.same_keys_encode_alike(a, b)
}

pub proof fn a_batch_picks_the_same_rows_signed_or_unsigned(sampler: Sampler, rows: [Row]) {
  // A check always returns, unless memory runs out.
  require every row in rows { sampler.selects(row.key) returns _ }
  require every row in rows { sampler.selects(as_signed(row.key)) returns _ }

  claim identical(
    signed_sample_of(sampler, rows).rows,
    rows.filter(row => sampler.selects(row.key)),
  )
}

pub proof fn a_draw_picks_the_same_rows_signed_or_unsigned(
  secret: SecretBytes,
  size: Count,
  rate: Rate,
  rows: [Row],
) {
  spec signed = signed_draw_of(secret, size, rate, rows)
  spec as_given = draw_of(secret, size, rate, rows)

  claim identical(signed.picked(), as_given.picked())

  prove identical(signed.fed(), as_given.fed())
}

// Rows count as one key just when their keys are the same, even if other keys have the same hash.
pub proof fn only_equal_keys_share_a_rank(
  secret: SecretBytes,
  size: Count,
  rate: Rate,
  a: Row,
  b: Row,
) {
  spec fed = draw_of(secret, size, rate, [a, b]).fed()

  claim (fed[0].rank == fed[1].rank) == is_same_key(a.key, b.key)

  keys.encoding_is_injective(a.key, b.key)
  keys.same_keys_encode_alike(a.key, b.key)
}

// Secrets. Which ones are accepted is claimed on `Secret.from_bytes` and `Secret.from_hex`.

// So a law about all SecretBytes leaves out no secret.
pub proof fn only_secret_bytes_make_a_secret(bytes: [u8; 16]) {
  claim (Secret.from_bytes(bytes) succeeds) == (SecretBytes.of(bytes) is not none)
}

// Selection and rates.

// README.md's rule, from the caller's own bytes to the answer. The right side runs none of the
// package's code, so no slip there can change both sides.
pub proof fn selection_follows_the_format(secret_bytes: SecretBytes, key: [Field], rate: Rate) {
  spec hash = siphash.siphash_spec(secret_bytes[..], keys.encoding(key), 2, 4)

  claim Sampler.new(Secret.from_bytes(secret_bytes), rate).selects(key)
    == (Int(hash) * 1_000_000 < rate * (1 << 64))
}

pub proof fn zero_selects_nothing(secret: Secret, key: [Field]) {
  claim not Sampler.new(secret, 0).selects(key)
}

pub proof fn zero_gives_an_empty_sample(secret: Secret, rows: [Row]) {
  claim sample_at(secret, 0, rows).chosen == 0
}

pub proof fn a_million_selects_everything(secret: Secret, key: [Field]) {
  claim Sampler.new(secret, 1_000_000).selects(key)
}

pub proof fn a_million_gives_the_whole_batch(secret: Secret, rows: [Row]) {
  claim identical(sample_at(secret, 1_000_000, rows).rows, rows)
}

pub proof fn raising_the_rate_unselects_nothing(
  secret: Secret,
  key: [Field],
  low: Rate,
  high: Rate,
) {
  require low <= high

  claim if Sampler.new(secret, low).selects(key) { Sampler.new(secret, high).selects(key) }
}

// A higher rate only adds rows: the smaller sample can be picked again out of the larger one.
pub proof fn raising_the_rate_only_adds_to_a_batch(
  secret: Secret,
  rows: [Row],
  low: Rate,
  high: Rate,
) {
  require low <= high

  spec smaller = sample_at(secret, low, rows)
  spec larger = sample_at(secret, high, rows)

  claim every row in smaller.rows { larger.rows.has(row) }
  claim smaller.chosen <= larger.chosen
  claim identical(sample_at(secret, low, larger.rows).rows, smaller.rows)

  // Each sample is a filter of its batch, and the low rate's filter is the stricter one.
  strict = Sampler.new(secret, low)
  loose = Sampler.new(secret, high)
  stricter_filter_wins(rows, row => loose.selects(row.key), row => strict.selects(row.key))
}

// Batches. Their counts are claimed on `Sampler.sample`.

// No selected row escapes the audit, and no other row gets into it.
pub proof fn a_batch_agrees_with_single_checks(secret: Secret, rate: Rate, rows: [Row], row: Row) {
  claim sample_at(secret, rate, rows).rows.has(row)
    == (rows.has(row) and Sampler.new(secret, rate).selects(row.key))
}

// A producer can't hide a row from the audit by spoiling its key. Whatever the secret and the rate,
// the batch fails with the first such row's error, and a batch with no such row succeeds.
//
// This law is an ordinary function because only a call from code gets `sample`'s own claims proved
// for a `key_of` that can fail. A call in a claim doesn't.
pub fn the_first_bad_row_fails_a_batch(sampler: Sampler, rows: [RawRow]) -> Sample<RawRow>
    fails Unreadable {
  from rows
  claim if rows.find_where(row => row.key is none) is some(at) {
    fails Unreadable(error) and error.payload == rows[at].payload
  } else {
    succeeds
      and identical(result.rows, rows.filter(row => row.key is some(key) and sampler.selects(key)))
  }

  sampler.sample(rows, raw_key)
}

// Draws. Exactly what one picks is claimed on `Draw.feed`, `Draw.join` and `Draw.picked`, and how
// it ranks each row on `draw_by`.

// A draw invents no row, loses none that a sampler would select, and never parts two rows that
// share a key.
pub proof fn no_row_escapes_a_draw(
  secret: SecretBytes,
  size: Count,
  rate: Rate,
  rows: [Row],
  row: Row,
  twin: Row,
) {
  spec draw = draw_of(secret, size, rate, rows)
  spec picked = draw.picked().rows
  spec is_selected = Sampler.new(Secret.from_bytes(secret), rate).selects(row.key)

  claim not picked.has(row) or rows.has(row)
  claim picked.has(row) or not (rows.has(row) and is_selected)
  claim picked.has(twin)
    or not (picked.has(row) and rows.has(twin) and is_same_key(twin.key, row.key))

  keys.same_keys_encode_alike(twin.key, row.key)
  draw_laws.picked_rows_are_fed_rows(draw.fed(), size, rate, row)
  draw_laws.picked_rows_are_fed_rows(draw.fed(), size, rate, twin)
  draw_laws.picks_are_the_lowest(draw_rules.ranks_of(draw.fed()), size, rate)
  if rows.find(row) is some(at) {
    prove draw_rules.is_selected(draw.fed()[at].rank, rate) == is_selected
    prove draw_rules.ranks_of(draw.fed()).has(draw.fed()[at].rank)
  }
}

pub proof fn a_draw_picks_exactly_its_size(
  secret: SecretBytes,
  size: Count,
  rate: Rate,
  rows: [Row],
) {
  spec draw = draw_of(secret, size, rate, rows)
  spec order = draw_rules.draw_order(draw_rules.ranks_of(draw.fed()))
  spec selected = order.count(rank => draw_rules.is_selected(rank, rate))

  claim draw.picked().keys == max(min(size, order.size), selected)

  draw_laws.picks_start_the_draw_order(draw_rules.ranks_of(draw.fed()), size, rate)
}

pub proof fn raising_the_size_or_the_rate_only_adds_at_the_end(
  secret: SecretBytes,
  rows: [Row],
  small: Count,
  large: Count,
  low: Rate,
  high: Rate,
) {
  require small <= large, low <= high

  spec shorter = draw_of(secret, small, low, rows)
  spec longer = draw_of(secret, large, high, rows)

  claim shorter.picked().rows.is_prefix_of(longer.picked().rows)

  draw_laws.more_only_adds_rows_at_the_end(shorter.fed(), small, large, low, high)
}

pub proof fn the_order_of_the_rows_changes_no_key_and_no_count(
  secret: SecretBytes,
  size: Count,
  rate: Rate,
  a: [Row],
  b: [Row],
) {
  require is_permutation(a, b)

  spec one = draw_of(secret, size, rate, a)
  spec other = draw_of(secret, size, rate, b)

  claim one.picked().rows.map(row => keys.encoding(row.key))
    == other.picked().rows.map(row => keys.encoding(row.key))
  claim one.picked().seen == other.picked().seen
    and one.picked().chosen == other.picked().chosen
    and one.picked().keys == other.picked().keys

  draw_laws.order_changes_no_label(
    one.fed(),
    other.fed(),
    size,
    rate,
    row => keys.encoding(row.key),
  )
}

pub proof fn batching_and_joining_change_nothing(
  secret: SecretBytes,
  size: Count,
  rate: Rate,
  rows: [Row],
  cut: Size,
) {
  require cut <= rows.size

  spec whole = draw_of(secret, size, rate, rows)
  spec batched = fed_in_two(secret, size, rate, rows[..cut], rows[cut..])
  spec shared_out = joined(secret, size, rate, rows[..cut], rows[cut..])

  claim identical(batched.picked(), whole.picked())
  claim identical(shared_out.picked(), whole.picked())

  prove identical(batched.fed(), whole.fed())
  prove identical(shared_out.fed(), whole.fed())
}

// Puts any number of workers' shares together in both of README.md's ways: by joining their draws,
// and by feeding their picked rows to a new draw and adding up the rows that they saw.
//
// This law is an ordinary function because it edits draws in a loop, which a claim can't do.
pub fn feeding_the_picked_rows_is_like_joining(
  secret: SecretBytes,
  size: Count,
  rate: Rate,
  shares: [List<Row>],
) -> (Picked<Row>, Picked<Row>) fails InvalidSecret | Mismatch {
  from shares, secret
  require shares.sum(rows => rows.size) <= Int.max_value()
  claim succeeds and identical(result.0, result.1)

  shared_secret = Secret.from_bytes(secret)
  var by_joins = Draw<Row>.new(shared_secret, size, rate)
  var by_rows = Draw<Row>.new(shared_secret, size, rate), seen = 0
  for rows in shares {
    invariant by_joins.started_with(shared_secret, size, rate)
    invariant by_rows.started_with(shared_secret, size, rate)
    invariant seen == by_joins.seen and stands_in(by_rows.fed(), by_joins.fed(), size, rate)

    worker = draw_of(secret, size, rate, rows)
    spec few = by_rows.fed()
    spec all = by_joins.fed()

    by_joins.join(worker)
    by_rows.feed(worker.picked().rows, row => row.key)
    seen += worker.seen

    spec fed_again = by_rows.fed()[few.size..]
    proof stand_ins.picked_rows_stand_in(fed_again, worker.fed(), size, rate)
    proof stand_ins.stand_ins_add_up(few, all, fed_again, worker.fed(), size, rate)
    prove identical(by_rows.fed(), few + fed_again)
  }

  proof stand_ins.a_stand_in_has_the_same_picks(by_rows.fed(), by_joins.fed(), size, rate)
  (by_joins.picked(), Picked { ..by_rows.picked(), seen })
}

// This law is an ordinary function because `feed` edits the draw, which a claim's calls can't do.
pub fn a_bad_row_fails_a_feed_and_changes_nothing(edit draw: Draw<RawRow>, rows: [RawRow])
    fails Unreadable {
  from rows
  require draw.seen <= Int.max_value() - rows.size
  claim if rows.find_where(row => row.key is none) is some(at) {
    fails Unreadable(error) and error.payload == rows[at].payload and identical(draw, old draw)
  } else {
    succeeds and draw.seen == old draw.seen + rows.size
  }

  draw.feed(rows, raw_key)
}

// The rest of this file has the types and helpers that the laws are written with.

// The bytes of any secret that's accepted.
pub type SecretBytes = [u8; 16] where it.any(byte => byte != it[0])

// `sample` and draws are generic, so they're proved for the rows that they're given here. This row
// can have any key.
pub data Row { key: List<Field>, payload: Int }

// This row can have any key, or none that can be read.
pub data RawRow { key: List<Field>?, payload: Int }
pub data Unreadable { payload: Int }

fn raw_key(row: RawRow) -> List<Field> { row.key else fail Unreadable { payload: row.payload } }

// The key as it's written by someone who reads each ID as signed, wherever an Int holds it.
fn as_signed(key: [Field]) -> List<Field> {
  claim keys.encoding(result) == keys.encoding(key)

  signed =
    key.map(field => if field is :uint(id) and Int.of(id) is some(n) { :int(n) } else { field })
  proof keys.same_keys_encode_alike(signed, key)
  signed
}

fn sample_at(take secret: Secret, rate: Rate, rows: [Row]) -> Sample<Row> {
  Sampler.new(secret, rate).sample(rows, row => row.key)
}

fn signed_sample_of(sampler: Sampler, rows: [Row]) -> Sample<Row> {
  sampler.sample(rows, row => as_signed(row.key))
}

// The claim is proved for each `key_of` below, since each writes a key that encodes as `row.key`.
fn draw_by(
  secret: SecretBytes,
  size: Count,
  rate: Rate,
  rows: [Row],
  key_of: pure fn(Row) -> List<Field>,
) -> Draw<Row> {
  // Each row is ranked as README.md says, from the caller's own bytes.
  claim succeeds and result.fed().size == rows.size and every at, fed in result.fed() {
    identical(fed.row, rows[at])
      and fed.rank.encoded == keys.encoding(rows[at].key)
      and fed.rank.hash == siphash.siphash_spec(secret[..], keys.encoding(rows[at].key), 2, 4)
  }

  var draw = Draw<Row>.new(Secret.from_bytes(secret), size, rate)
  draw.feed(rows, key_of)
  draw
}

fn draw_of(secret: SecretBytes, size: Count, rate: Rate, rows: [Row]) -> Draw<Row> {
  draw_by(secret, size, rate, rows, row => row.key)
}

fn signed_draw_of(secret: SecretBytes, size: Count, rate: Rate, rows: [Row]) -> Draw<Row> {
  draw_by(secret, size, rate, rows, row => as_signed(row.key))
}

fn fed_in_two(secret: SecretBytes, size: Count, rate: Rate, a: [Row], b: [Row]) -> Draw<Row> {
  var draw = draw_of(secret, size, rate, a)
  draw.feed(b, row => row.key)
  draw
}

fn joined(secret: SecretBytes, size: Count, rate: Rate, a: [Row], b: [Row]) -> Draw<Row> {
  var draw = draw_of(secret, size, rate, a)
  draw.join(draw_of(secret, size, rate, b))
  draw
}

proof fn stricter_filter_wins<T: Exact>(items: [T], loose: fn(T) -> Bool, strict: fn(T) -> Bool) {
  require every item in items { loose(item) or not strict(item) }

  claim identical(items.filter(loose).filter(strict), items.filter(strict))
}
