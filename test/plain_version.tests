// A plain version of the package, and the tests that compare the two. It's written from README.md's
// format and calls nothing of the package's, so that one slip can't change both.
import audit_sampling { Draw, Field, Picked, Rate, Sampler, Secret, encode }
import siphash
import ./helpers {
  BadLine, SecretBytes, negative_twin, order_line_key, positive_twin, sample_bytes,
}

fn plain_sized(contents: [u8]) -> List<u8> {
  var bytes = List<u8>(), size = contents.size
  while size >= 128 {
    bytes.push(u8(128 + size % 128))
    size /= 128
  }

  concat([bytes, [u8(size)], contents])
}

fn plain_integer(n: i128) -> List<u8> {
  tag: u8 = if n > Int.max_value() { 4 } else { 1 }
  concat([[tag], List.filled_by(8, i => u8.wrap(n >> (56 - 8 * i)))])
}

fn plain_encoding(key: [Field]) -> List<u8> {
  key.flat_map(field => match field {
    :int(n) => plain_integer(n)
    :uint(n) => plain_integer(n)
    :text(text) => concat([[2], plain_sized(text)])
    :bytes(bytes) => concat([[3], plain_sized(bytes)])
  })
}

fn plain_selects(secret: [u8; 16], key: [Field], rate: Int) -> Bool {
  i128(siphash.siphash(secret, plain_encoding(key))) * 1_000_000 < i128(rate) * (i128(1) << 64)
}

test "the package agrees with a plain version" (
  secret: SecretBytes,
  keys: List<List<Field>>,
  rate: Rate,
) {
  sampler = Sampler.new(Secret.from_bytes(secret), rate)
  for key in keys {
    expect encode(key) == plain_encoding(key)
    expect sampler.selects(key) == plain_selects(secret, key, rate)
  }

  expect sampler.sample(keys, key => key).rows
    == keys.filter(key => plain_selects(secret, key, rate))
}

test "a key with a huge field, or very many fields, agrees with the plain version too" {
  huge = List.filled_by(1 << 21, i => u8.wrap(i))
  keys: List<List<Field>> = [[:bytes(huge), :int(1)], List.filled_by(10_000, i => Field.int(i)), []]
  for key in keys { expect encode(key) == plain_encoding(key) }

  secret = sample_bytes
  sample = Sampler.new(Secret.from_bytes(secret), 500_000).sample(keys, key => key)
  expect sample.rows == keys.filter(key => plain_selects(secret, key, 500_000))
}

test "a batch whose keys may be unreadable agrees with the plain version" (
  secret: SecretBytes,
  ids: List<Int?>,
  rate: Rate,
) {
  lines = ids.map(id => if id is some(n) { "{n},eu" } else { "?,eu" })
  sampler = Sampler.new(Secret.from_bytes(secret), rate)
  if ids.has(none) {
    expect sampler.sample(lines, line => order_line_key(line)) fails BadLine { line: "?,eu" }
  }

  readable = lines.filter(line => line != "?,eu")
  sample = sampler.sample(readable, line => order_line_key(line))
  expect sample.rows == readable.filter(line => plain_selects(secret, order_line_key(line), rate))
  expect sample.seen == readable.size and sample.chosen == sample.rows.size
}

type SmallNumber = Int where 3 <= it <= 11

// Fifteen different keys, which are few enough that they often repeat.
type KeyName =
  | no_fields
  | empty_text
  | two_fields
  | small_number(SmallNumber)
  | positive_twin
  | negative_twin
  | bits_of_negative_twin

// An item whose key has no name can't be read.
data Item { key_name: KeyName?, serial: Int }

fn item_key(item: Item) -> List<Field> {
  key_name = item.key_name else fail BadLine { line: "{item.serial}" }
  match key_name {
    :no_fields => []
    :empty_text => [:text("")]
    :two_fields => [:int(3), :bytes([0])]
    :small_number(n) => if item.serial % 2 == 1 { [:uint(u64(n))] } else { [:int(n)] }
    :positive_twin => [:int(positive_twin)]
    :negative_twin => [:int(negative_twin)]
    :bits_of_negative_twin => [:uint(u64.wrap(negative_twin))]
  }
}

// A plain draw keeps every row, and sorts them when it's read.
fn plain_draw(secret: [u8; 16], size: Int, rate: Int, fed: [Item]) -> Picked<Item> {
  var key_names = List<KeyName?>()
  for item in fed { _ = key_names.push_unique(item.key_name) }
  key_names.sort_by(key_name => {
    encoded = plain_encoding(item_key(Item { key_name, serial: 0 }))
    (siphash.siphash(secret, encoded), encoded)
  })

  var rows = List<Item>(), picked = 0
  for at, key_name in key_names {
    if at < size or plain_selects(secret, item_key(Item { key_name, serial: 0 }), rate) {
      rows += fed.filter(item => item.key_name == key_name)
      picked += 1
    }
  }

  Picked { seen: fed.size, chosen: rows.size, keys: picked, rows }
}

// A worker's batches go to a second draw, which the first takes in at `join`.
type Step = feed(List<KeyName>) | feed_worker(List<KeyName>) | feed_spoiled(List<KeyName>) | join

fn items_of(key_names: [KeyName], step_number: Int) -> List<Item> {
  List.filled_by(key_names.size, at => Item {
    key_name: key_names[at],
    serial: 1000 * step_number + at,
  })
}

type SmallSize = Int where 0 <= it < 15

test "a draw agrees with the plain version after every step" (
  any_secret: SecretBytes?,
  size: SmallSize,
  any_rate: Rate?,
  steps: List<Step>,
) {
  bytes = any_secret else sample_bytes
  rate = any_rate else 0
  secret = Secret.from_bytes(bytes)
  var draw = Draw<Item>.new(secret, size, rate), fed = List<Item>()
  var worker = Draw<Item>.new(secret, size, rate), worker_fed = List<Item>()

  for number, step in steps {
    match step {
      :feed(key_names) => {
        draw.feed(items_of(key_names, number), item_key)
        fed += items_of(key_names, number)
      }
      :feed_worker(key_names) => {
        worker.feed(items_of(key_names, number), item_key)
        worker_fed += items_of(key_names, number)
      }
      :feed_spoiled(key_names) => {
        unreadable = [1, 2].map(serial => Item { key_name: none, serial })
        batch = items_of(key_names, number) + unreadable
        expect draw.feed(batch, item_key) fails BadLine { line: "1" }
      }
      :join => {
        draw.join(worker)
        fed += replace(edit worker_fed, [])
        worker = Draw.new(secret, size, rate)
      }
    }

    expect draw.picked() == plain_draw(bytes, size, rate, fed)
  }
}

test "a draw of thousands of keys, in four parts, agrees with the plain order" {
  (size, rate) = each((1, 0), (700, 0), (700, 300_000), (700, 400_000), (5000, 0))
  secret = sample_bytes
  ids = List.filled_by(6000, i => i * 7 % 2000)

  var draw = Draw<Int>.new(Secret.from_bytes(secret), size, rate)
  for batch in ids.chunks(1500) {
    var part = Draw<Int>.new(Secret.from_bytes(secret), size, rate)
    part.feed(batch, id => [:int(id)])
    draw.join(part)
  }

  // Each of the 2,000 keys has three rows.
  in_order = ids.sorted_by(id => siphash.siphash(secret, plain_encoding([:int(id)])))
  selected = ids.count(id => plain_selects(secret, [:int(id)], rate))
  chosen = max(3 * min(size, 2000), selected)
  expect draw.picked() == Picked { rows: in_order[..chosen], seen: 6000, chosen, keys: chosen / 3 }
}
