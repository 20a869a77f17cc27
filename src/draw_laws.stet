// What follows from the rules of a draw. proved.stet applies these to the package's own calls.

import ./draw_rules {
  Fed, draw_order, is_ascending, is_selected, picked_keys, picked_rows, ranks_of, rows_with,
}
import ./ranks { Rank }

// Exactly `size` keys, unless fewer were fed or the rate selects more.
pub spec fn picked_count(ranks: [Rank], size: Int, rate: Int) -> Int {
  order = draw_order(ranks)
  max(min(size, order.size), order.count(rank => is_selected(rank, rate)))
}

pub proof fn picks_start_the_draw_order(ranks: [Rank], size: Int, rate: Int) {
  require size >= 0

  claim picked_keys(ranks, size, rate) == draw_order(ranks)[..picked_count(ranks, size, rate)]

  order = draw_order(ranks)
  first = min(size, order.size)
  count = picked_count(ranks, size, rate)
  selected_keys_come_first(order, rate)
  prove order[first..count].filter(rank => is_selected(rank, rate)) == order[first..count]
  prove order[count..].filter(rank => is_selected(rank, rate)) == []
  prove order[first..] == order[first..count] + order[count..]
  unfold picked_keys(ranks, size, rate)
}

proof fn selected_keys_come_first(order: [Rank], rate: Int) {
  require is_ascending(order)
  decreases order.size

  claim every at, rank in order {
    is_selected(rank, rate) == (at < order.count(each => is_selected(each, rate)))
  }

  if order.size > 0 { selected_keys_come_first(order[..order.size - 1], rate) }
}

pub proof fn more_only_adds_rows_at_the_end<Row: Copy>(
  fed: [Fed<Row>],
  small: Int,
  large: Int,
  low: Int,
  high: Int,
) {
  require 0 <= small <= large, low <= high

  claim picked_rows(fed, small, low).is_prefix_of(picked_rows(fed, large, high))

  ranks = ranks_of(fed)
  picks_start_the_draw_order(ranks, small, low)
  picks_start_the_draw_order(ranks, large, high)
  fewer = picked_keys(ranks, small, low)
  more = picked_keys(ranks, large, high)
  prove fewer.size <= more.size
  prove more == fewer + more[fewer.size..]
}
