// workers.stet is README.md's example "Drawing with several workers", and test/readme.sh keeps the
// two the same.
import /test/helpers { sample_secret }

test "two workers' reports give the whole draw, with true counts" {
  orders = List.filled_by(6000, number => Order { region: "eu", number })
  picked = draw_on_cores(sample_secret(), 60, 0, [copy orders[..3000], copy orders[3000..]])
  numbers = picked.rows.map(order => order.number)
  expect numbers.size == 60 and numbers[..3] == [5010, 1106, 4900] and numbers.last() == 5628
  expect picked.seen == 6000 and picked.chosen == 60 and picked.keys == 60
}

// Few numbers, so that workers often share a key.
type Small = Int where 0 <= it < 12

test "any workers' reports give just what joining their draws does" (
  size: Small,
  any_rate: Rate?,
  numbers: List<List<Small>>,
) {
  rate = any_rate else 0
  shares = numbers.map(share => share.map(number => Order { region: "eu", number }))
  var joined = Draw<Order>.new(sample_secret(), size, rate)
  for orders in shares {
    var draw = Draw<Order>.new(sample_secret(), size, rate)
    draw.feed(orders, order_key)
    joined.join(draw)
  }

  expect draw_on_cores(sample_secret(), size, rate, shares) == joined.picked()
}
