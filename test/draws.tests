// Which rows a draw picks, as it's fed and joined.
import audit_sampling { Count, Draw, Field, Mismatch, Picked, Rate, Sampler, Secret }
import parallel
import sim
import tasks
import ./helpers {
  BadLine, Order, eu_orders, negative_twin, number_key, number_line_key, one_to_ten, order_key,
  positive_twin, sample_bytes, sample_hex, sample_secret,
}

fn new_draw<Row: Copy>(size: Count, rate: Rate = 0) -> Draw<Row> {
  Draw.new(sample_secret(), size, rate)
}

fn draw_of(numbers: [Int], size: Count, rate: Rate = 0) -> Draw<Int> {
  var draw = new_draw<Int>(size, rate)
  draw.feed(numbers, number_key)
  draw
}

data Counts { seen: Int, chosen: Int, keys: Int }

fn counts<Row: Copy>(draw: Draw<Row>) -> Counts {
  Picked { seen, chosen, keys, .. } = draw.picked()
  Counts { seen, chosen, keys }
}

const draw_order: List<Int> = [10, 2, 7, 3, 4, 8, 6, 1, 5, 9]

test "a draw picks the first keys in the draw order, or all if there are fewer" {
  (size, picked) = each((0, 0), (3, 3), (5, 5), (1_000_000_000_000, 10), (Int.max_value(), 10))
  draw = draw_of(one_to_ten, size)
  expect draw.picked().rows == draw_order[..picked]
  expect counts(draw) == Counts { seen: 10, chosen: picked, keys: picked }
}

test "a draw that was fed nothing gives no rows and three zeros" {
  draw = new_draw<Int>(3)
  expect draw.picked().rows == []
  expect counts(draw) == Counts { seen: 0, chosen: 0, keys: 0 }
}

expect Count.of(-1) is none and Count.of(0) == 0

test "a draw that's started with a size or a rate out of range panics" {
  (size, rate) = each((3, -1), (3, 1_000_001), (-1, 0))
  sim.allow_panics(1)
  expect tasks.isolated(() => {
    _ = Draw<Int>.new(sample_secret(), size, rate)
  }) fails tasks.StopReport { reason: :panic, .. }
}

test "feeding goes on after a read, and can push out what was picked" {
  var draw = draw_of([1, 2, 3, 4, 5], 3)
  expect draw.picked().rows == [2, 3, 4] and draw.picked().seen == 5

  draw.feed([], number_key)
  draw.feed([10, 9, 8, 7, 6], number_key)
  expect draw.picked().rows == [10, 2, 7] and draw.picked().seen == 10
}

test "a key that was pushed out stays out when it comes again" {
  var draw = draw_of([7], 1)
  expect draw.picked().rows == [7]

  for number in [2, 7] {
    draw.feed([number], number_key)
    expect draw.picked().rows == [2]
  }

  expect counts(draw) == Counts { seen: 3, chosen: 1, keys: 1 }
}

test "a draw also picks every key that its rate selects" {
  expect draw_of(one_to_ten, 2, 411_517).picked().rows == [10, 2, 7, 3]
  expect draw_of(one_to_ten, 2, 411_516).picked().rows == [10, 2, 7]
  expect draw_of(one_to_ten, 5, 411_517).picked().rows == [10, 2, 7, 3, 4]
  expect draw_of(one_to_ten, 0, 1_000_000).picked().rows == draw_order
}

test "a draw of size zero gives a batch's sample, but in the draw order" {
  expect Sampler.new(sample_secret(), 411_517).sample(one_to_ten, number_key).rows == [2, 3, 7, 10]
  expect draw_of(one_to_ten, 0, 411_517).picked().rows == [10, 2, 7, 3]
}

// A key, and a label that tells the row from others with that key.
type Labeled = (List<Field>, Str)

fn labeled_key(row: Labeled) -> List<Field> { row.0 }
fn labels(draw: Draw<Labeled>) -> Text { draw.picked().rows.map(row => row.1).join(" ") }

test "size counts different keys, and every row with a picked key is picked" {
  var draw = new_draw<Labeled>(2)
  draw.feed([([:int(2)], "a"), ([:int(7)], "b"), ([:int(2)], "c"), ([:int(3)], "d")], labeled_key)
  expect labels(draw) == "a c b"
  expect counts(draw) == Counts { seen: 4, chosen: 3, keys: 2 }

  draw.feed([([:int(7)], "e"), ([:int(10)], "f"), ([:int(2)], "g")], labeled_key)
  expect labels(draw) == "f a c g"
  expect counts(draw) == Counts { seen: 7, chosen: 4, keys: 2 }
}

test "texts that differ only in case, spacing or Unicode form are different keys" {
  var draw = new_draw<Str>(5)
  draw.feed(["eu", "eu ", "EU", "\u{e9}", "e\u{301}"], text => [:text(text)])
  expect draw.picked().rows == ["eu", "eu ", "\u{e9}", "EU", "e\u{301}"]
  expect counts(draw) == Counts { seen: 5, chosen: 5, keys: 5 }
}

test "a key with no fields, and each kind of empty one, is a key of its own" {
  rows: List<Labeled> = [
    ([], "a"),
    ([:text("")], "b"),
    ([:bytes([])], "c"),
    ([:text(""), :text("")], "d"),
    ([], "e"),
  ]

  var draw = new_draw<Labeled>(10)
  draw.feed(rows, labeled_key)
  expect labels(draw) == "b d a e c"
  expect counts(draw) == Counts { seen: 5, chosen: 5, keys: 4 }
}

// That's why README.md has the consumer check that keys are unique.
test "half of the rows can escape a draw under one key, and its counts don't show it" {
  draw = draw_of(List.filled_by(6000, number => number) + List.filled(6000, 7000), 60, 10_000)
  expect not draw.picked().rows.has(7000)
  expect counts(draw) == Counts { seen: 12_000, chosen: 60, keys: 60 }
}

test "a batch fails with its first bad row's error, and leaves the draw as it was" {
  var draw = new_draw<Str>(3)
  draw.feed(["1", "2", "3", "4", "5"], number_line_key)
  expect draw.feed(["10", "x", "7", "y"], number_line_key) fails BadLine { line: "x" }
  expect draw.picked().rows == ["2", "3", "4"]
  expect counts(draw) == Counts { seen: 5, chosen: 3, keys: 3 }

  draw.feed(["10", "7"], number_line_key)
  expect draw.picked().rows == ["10", "2", "7"] and draw.picked().seen == 7
}

test "a bad row fails its batch even if the draw picks nothing" {
  var draw = new_draw<Str>(0)
  expect draw.feed(["1", "x"], number_line_key) fails BadLine { line: "x" }
  expect draw.picked().seen == 0
}

test "different keys with equal hashes go by their encoded bytes" {
  twins = each([positive_twin, negative_twin], [negative_twin, positive_twin])
  expect draw_of(twins, 1).picked().rows == [positive_twin]
  expect draw_of(twins, 2).picked().rows == [positive_twin, negative_twin]
  expect draw_of(twins, 2).picked().keys == 2
}

// Each batch is dropped before the next is made.
fn drawn_from_6000(size: Count, rate: Rate) -> List<Int> {
  var draw = new_draw<Order>(size, rate)
  for start in 0..6000 by 500 { draw.feed(eu_orders(start, 500), order_key) }
  draw.picked().rows.map(order => order.number)
}

test "60 items, or 1% but never fewer than 60, of 6,000 rows" {
  sixty = drawn_from_6000(60, 0)
  expect sixty.size == 60 and sixty[..3] == [5010, 1106, 4900] and sixty.last() == 5628

  one_percent = drawn_from_6000(60, 10_000)
  selected = Sampler.new(sample_secret(), 10_000).sample(eu_orders(0, 6000), order_key)
  expect one_percent.size == 66 and one_percent.last() == 3092
  expect one_percent.sorted() == selected.rows.map(order => order.number)

  hundred = drawn_from_6000(100, 10_000)
  expect hundred.size == 100 and hundred.last() == 1992
}

fn labeled_draw(secret: Secret, size: Count, rate: Rate, rows: [Labeled]) -> Draw<Labeled> {
  from rows

  var draw = Draw<Labeled>.new(secret, size, rate)
  draw.feed(rows, labeled_key)
  draw
}

fn joined_draw() -> Draw<Labeled> {
  from_hex = Secret.from_hex(sample_hex)
  from_bytes = Secret.from_bytes(sample_bytes)
  var first = labeled_draw(from_hex, 3, 0, [([:int(2)], "a"), ([:int(3)], "b"), ([:int(4)], "c")])
  first.join(labeled_draw(from_bytes, 3, 0, [
    ([:int(7)], "d"),
    ([:int(2)], "e"),
    ([:int(10)], "f"),
    ([:int(8)], "g"),
  ]))
  first
}

test "a draw takes in another whose secret was made separately" {
  expect labels(joined_draw()) == "f a e d"
  expect counts(joined_draw()) == Counts { seen: 7, chosen: 4, keys: 3 }
}

test "either side of a join may be empty, and the part goes on apart from the total" {
  var part = draw_of([1, 2, 3, 4, 5], 3), total = new_draw<Int>(3)
  total.join(part)
  expect total.picked().rows == [2, 3, 4] and total.picked().seen == 5

  total.join(new_draw<Int>(3))
  expect total.picked().rows == [2, 3, 4] and total.picked().seen == 5

  part.feed([10], number_key)
  expect part.picked().rows == [10, 2, 3] and part.picked().seen == 6
  expect total.picked().rows == [2, 3, 4] and total.picked().seen == 5
}

test "a join is refused for the first thing that differs, and changes nothing" {
  (hex, size, rate, mismatch) = each(
    (sample_hex, 4, 0, Mismatch.different_size),
    (sample_hex, 3, 1, Mismatch.different_rate),
    (sample_hex, 2, 1, Mismatch.different_size),
    ("000102030405060708090a0b0c0d0e0e", 4, 0, Mismatch.different_secret),
    ("100102030405060708090a0b0c0d0e0f", 3, 1, Mismatch.different_secret),
  )

  var draw = joined_draw()
  other = labeled_draw(Secret.from_hex(hex), size, rate, [([:int(10)], "h")])
  expect draw.join(other) fails error and error == mismatch
  expect labels(draw) == "f a e d"
  expect counts(draw) == Counts { seen: 7, chosen: 4, keys: 3 }
}

expect "{Mismatch.different_secret}" == "draws with different secrets can't be joined"
expect "{Mismatch.different_size}" == "draws with different sizes can't be joined"
expect "{Mismatch.different_rate}" == "draws with different rates can't be joined"

test "a draw puts a number in the same place, signed or unsigned" {
  var draw = new_draw<Int>(10)
  draw.feed(one_to_ten, n => [if n % 2 == 1 { :int(n) } else { :uint(u64(n)) }])
  expect draw.picked().rows == draw_order
  expect counts(draw) == Counts { seen: 10, chosen: 10, keys: 10 }
}

test "a number that comes signed and unsigned is one key, in a batch, a later one or a join" {
  var draw = new_draw<Labeled>(2)
  draw.feed([([:int(2)], "a"), ([:uint(7)], "b"), ([:uint(2)], "c"), ([:int(3)], "d")], labeled_key)
  expect labels(draw) == "a c b"
  expect counts(draw) == Counts { seen: 4, chosen: 3, keys: 2 }

  more: List<Labeled> = [([:int(7)], "e"), ([:uint(10)], "f"), ([:int(2)], "g")]
  var second = new_draw<Labeled>(2)
  second.feed(more, labeled_key)

  by_join = each(true, false)
  if by_join { draw.join(second) } else { draw.feed(more, labeled_key) }
  expect labels(draw) == "f a c g"
  expect counts(draw) == Counts { seen: 7, chosen: 4, keys: 2 }
}

// This order came from a separate implementation, in Python.
test "a large unsigned ID isn't the negative number with the same bits" {
  rows: List<Labeled> = [
    ([:int(Int.min_value())], "-2^63"),
    ([:int(-1)], "-1"),
    ([:int(Int.max_value())], "2^63-1"),
    ([:uint(0x7fff_ffff_ffff_ffff)], "2^63-1"),
    ([:uint(0x8000_0000_0000_0000)], "2^63"),
    ([:uint(u64.max_value())], "2^64-1"),
  ]

  var draw = new_draw<Labeled>(6)
  draw.feed(rows, labeled_key)
  expect labels(draw) == "2^63-1 2^63-1 2^63 2^64-1 -1 -2^63"
  expect counts(draw) == Counts { seen: 6, chosen: 6, keys: 5 }
}

test "a draw that takes in its own copy has each row twice" {
  var draw = draw_of(one_to_ten, 2)
  draw.join(copy draw)
  expect draw.picked().rows == [10, 10, 2, 2]
  expect counts(draw) == Counts { seen: 20, chosen: 4, keys: 2 }
}

test "one total takes in 20,000 parts" {
  var total = new_draw<Int>(1_000_000)
  for number in 0..20_000 { total.join(draw_of([number], 1_000_000)) }
  rows = total.picked().rows
  expect rows.size == 20_000 and rows[..3] == [12_647, 13_255, 10_553] and rows.last() == 13_586
}

test "workers that each feed a draw of their own pick what one draw would" {
  starts = List.filled_by(12, i => 500 * i)
  parts = parallel.map(starts, start => {
    var part = new_draw<Order>(60, 10_000)
    part.feed(eu_orders(start, 500), order_key)
    part
  })

  var draw = new_draw<Order>(60, 10_000)
  for part in parts { draw.join(part) }
  expect draw.picked().rows.map(order => order.number) == drawn_from_6000(60, 10_000)
  expect counts(draw) == Counts { seen: 6000, chosen: 66, keys: 66 }
}

test "raising the size or the rate only adds rows at the end" (
  numbers: List<u8>,
  sizes: (u8, u8),
  rates: (Rate, Rate),
) {
  rows = numbers.map(number => Int(number % 32))
  (a, b) = (sizes.0 % 16, sizes.1 % 16)
  shorter = draw_of(rows, min(a, b), min(rates.0, rates.1)).picked().rows
  longer = draw_of(rows, max(a, b), max(rates.0, rates.1)).picked().rows
  expect longer.first_items(shorter.size) == shorter
}

// Feeding could never get this far, but each join with its own copy doubles a draw's count.
test "a draw counts up to the largest Int, and panics rather than miscount" {
  var draw = draw_of([1], 0)
  for _ in 0..62 {
    draw.join(copy draw)
    draw.feed([1], number_key)
  }

  expect draw.picked().seen == Int.max_value()

  sim.allow_panics(1)
  by_join = each(true, false)
  expect tasks.isolated(() => {
    var full = copy draw
    if by_join { full.join(draw_of([1], 0)) } else { full.feed([1], number_key) }
  }) fails tasks.StopReport { .. }
}
