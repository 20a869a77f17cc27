// Which rows a sampler selects, singly and in batches.
import audit_sampling { Field, Rate, Sample, Sampler, Secret }
import sim
import tasks
import /src/rates { is_below_threshold }
import ./helpers {
  BadLine, Order, eu_orders, order_key, order_line_key, sample_bytes, sample_secret, two_to_the_63,
}

fn sampler_at(rate: Rate) -> Sampler { Sampler.new(sample_secret(), rate) }

fn is_first_selected_at(key: [Field], rate: Rate) -> Bool {
  sampler_at(rate).selects(key) and not sampler_at(rate - 1).selects(key)
}

// These rates came from a separate implementation, in Python. If this fails, two parties with
// different versions of the package would pick different rows.
test "each key enters the sample at its known rate" {
  expect is_first_selected_at([], 447_020)
  expect is_first_selected_at([:int(0)], 758_607)
  expect is_first_selected_at([:int(-1)], 427_293)
  expect is_first_selected_at([:text("é")], 802_744)
  expect is_first_selected_at([:bytes([0, 255])], 814_904)
  expect is_first_selected_at([:int(7), :text("eu"), :bytes([9])], 768_379)
  expect is_first_selected_at([:text("x".repeat(300)), :int(1)], 350_174)
  expect is_first_selected_at([:uint(7), :text("eu"), :bytes([9])], 768_379)
  expect is_first_selected_at([:uint(two_to_the_63)], 142_656)
  expect is_first_selected_at([:uint(u64.max_value())], 243_347)
  expect is_first_selected_at([:text("eu"), :uint(u64.max_value()), :int(-1)], 932_949)
}

test "text is compared byte for byte, so each spelling enters at its own rate" {
  expect is_first_selected_at([:text("eu")], 779_637)
  expect is_first_selected_at([:text("eu ")], 790_338)
  expect is_first_selected_at([:text("EU")], 917_634)
  expect is_first_selected_at([:text("\u{e9}")], 802_744)
  expect is_first_selected_at([:text("e\u{301}")], 950_093)
}

test "the threshold is exact" {
  (rate, first_left_out) = each(
    (1, u64(0x10c6_f7a0_b5ee)),
    (500_000, u64(0x8000_0000_0000_0000)),
    (999_999, u64(0xffff_ef39_085f_4a13)),
  )

  expect is_below_threshold(first_left_out - 1, rate)
  expect not is_below_threshold(first_left_out, rate)
}

expect not is_below_threshold(0, 0)
expect is_below_threshold(u64.max_value(), 1_000_000)
expect Rate.of(-1) is none and Rate.of(1_000_001) is none

test "a sampler that's started with a rate out of range panics" {
  rate: Int = each(-1, 1_000_001)
  sim.allow_panics(1)
  expect tasks.isolated(() => { _ = Sampler.new(sample_secret(), rate) }) fails tasks.StopReport {
    reason: :panic,
    ..,
  }
}

// Whether a count is within four standard deviations of what chance would give.
fn is_plausible(count: Int, trials: Int, chance: F64) -> Bool {
  mean = F64(trials) * chance
  (F64(count) - mean).abs() <= 4.0 * (mean * (1.0 - chance)).sqrt()
}

test "the share of consecutive ids that's selected is about the rate" {
  rate = each(1000, 100_000, 500_000, 990_000)
  sampler = sampler_at(rate)
  var chosen = 0
  for id in 0..50_000 { chosen += Int(sampler.selects([:int(id)])) }
  expect is_plausible(chosen, 50_000, F64(rate) / 1e6)
}

test "a guess that's wrong in one byte of the secret predicts no better than chance" {
  var guess = sample_bytes
  guess[each(0..16)] ^= 1
  real = sampler_at(500_000)
  guessed = Sampler.new(Secret.from_bytes(guess), 500_000)

  var agreed = 0
  for id in 0..2000 {
    agreed += Int(real.selects([:int(id)]) == guessed.selects([:int(id)]))
  }

  expect is_plausible(agreed, 2000, 0.5)
}

test "keys that differ only after a long shared start don't share a fate" {
  start = List.filled(each(8, 128, 5000), u8(0xaa))
  sampler = sampler_at(500_000)
  var chosen = 0
  for last in 0..256 { chosen += Int(sampler.selects([:bytes(start), :int(last)])) }
  expect is_plausible(chosen, 256, 0.5)
}

fn number_first_key(order: Order) -> List<Field> { [:int(order.number), :text(order.region)] }

// These numbers came from the Python implementation too.
test "a batch gives its selected rows and both counts" {
  sample = sampler_at(100_000).sample(eu_orders(0, 100), number_first_key)
  expect sample.rows == [1, 2, 15, 77, 85].map(number => Order { region: "eu", number })
  expect sample.seen == 100 and sample.chosen == 5
}

test "an empty batch gives an empty sample" {
  expect sampler_at(1_000_000).sample(List<Order>(), order_key)
    == Sample { rows: [], seen: 0, chosen: 0 }
}

test "rows that share a key share its fate, and each is counted" {
  orders = [1, 3, 1, 3].map(number => Order { region: "eu", number })
  sample = sampler_at(100_000).sample(orders, number_first_key)
  expect sample.rows.map(order => order.number) == [1, 1]
  expect sample.seen == 4 and sample.chosen == 2
}

test "a batch's order and where it's cut make no difference" (orders: List<Order>, cut: u8) {
  sampler = sampler_at(500_000)
  whole = sampler.sample(orders, order_key).rows
  at = cut % (orders.size + 1)
  expect sampler.sample(orders[..at], order_key).rows + sampler.sample(orders[at..], order_key).rows
    == whole
  expect sampler.sample(orders.reversed(), order_key).rows == whole.reversed()
}

test "raising the rate keeps every row of a batch's sample" (
  orders: List<Order>,
  a: Rate,
  b: Rate,
) {
  low = sampler_at(min(a, b))
  larger = sampler_at(max(a, b)).sample(orders, order_key).rows
  expect low.sample(orders, order_key).rows == larger.filter(order => low.selects(order_key(order)))
}

test "a batch picks the same rows by unsigned IDs as by signed ones" {
  sampler = sampler_at(10_000)
  ids = List.filled_by(6000, id => u64(id))
  sample = sampler.sample(ids, id => [:text("eu"), :uint(id)])
  expect sample.chosen == 66 and sample.seen == 6000
  expect sample.rows[..3] == [102, 196, 241] and sample.rows.last() == 5862
  expect sample == sampler.sample(ids, id => [:text("eu"), :int(Int(id))])
}

// These came from the Python implementation too.
test "a batch of the largest unsigned IDs picks its known rows" {
  ids = List.filled_by(100, i => u64.max_value() - u64(i))
  sample = sampler_at(100_000).sample(ids, id => [:uint(id)])
  expect sample.rows.map(id => u64.max_value() - id) == [4, 10, 14, 22, 24, 33, 59, 67, 77, 83, 86]
}

test "IDs that are passed as bytes keep their own sample" {
  sampler = sampler_at(10_000)
  rows = List.filled_by(100_000, id => (u64(id), u64(id).be_bytes()))
  as_bytes = sampler.sample(rows, row => [:bytes(row.1)])
  as_numbers = sampler.sample(rows, row => [:uint(row.0)])
  expect as_bytes.chosen == 1002 and as_numbers.chosen == 946
  expect as_bytes.rows.count(row => as_numbers.rows.has(row)) == 9
}

// README.md's way to sample a batch by a field that has to be worked out.
test "a batch of names in lower case picks the rows that single checks do" {
  sampler = sampler_at(500_000)
  names = List.filled_by(100, i => "Name {i}")
  rows = names.map(name => (name, name.lower_ascii()))

  sample = sampler.sample(rows, row => [:text(row.1)])
  expect sample.rows.map(row => row.0)
    == names.filter(name => sampler.selects([:text(name.lower_ascii())]))
  expect is_plausible(sample.chosen, 100, 0.5)
}

test "a batch of IDs that are passed as bytes picks the rows that single checks do" {
  sampler = sampler_at(500_000)
  ids = List.filled_by(100, i => u64.max_value() - u64(i))
  rows = ids.map(id => (id, id.be_bytes()))

  sample = sampler.sample(rows, row => [:bytes(row.1)])
  expect sample.rows.map(row => row.0) == ids.filter(id => sampler.selects([:bytes(id.be_bytes())]))
  expect is_plausible(sample.chosen, 100, 0.5)
}

test "a row whose key can't be read fails the batch" {
  sampler = sampler_at(100_000)
  expect sampler.sample("1,eu\n3,eu".lines(), order_line_key).rows == ["1,eu"]
  expect sampler.sample("1,eu\nthree,eu".lines(), order_line_key) fails BadLine { line: "three,eu" }
}

test "the first bad row fails the batch, wherever it is and whatever the rate" {
  sampler = sampler_at(each(0, 100_000, 1_000_000))
  var lines = List.filled_by(5, id => "{id},eu")
  at = each(0..5)
  lines[at] = "{at}"
  expect sampler.sample(lines, line => order_line_key(line)) fails BadLine { line: "{at}" }

  lines.push("five,eu")
  expect sampler.sample(lines, line => order_line_key(line)) fails BadLine { line: "{at}" }
}
