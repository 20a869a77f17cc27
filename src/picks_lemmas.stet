// `Picks` forgets the ranks that it doesn't pick, so it can't follow the definition in
// draw_rules.stet. This says what it can keep true, and proves that it comes to the same.

import ./draw_rules { draw_order, is_ascending, is_selected, picked_ranks }
import ./ranks { Rank }

// Whether there's no room for this rank beside the ones that are kept.
pub spec fn misses<V>(rank: Rank, kept: Map<Rank, V>, size: Int, rate: Int) -> Bool {
  not is_selected(rank, rate)
    and kept.size >= size
    and every other: Rank { not kept.has(other) or other < rank }
}

pub spec fn has_no_excess<V>(kept: Map<Rank, V>, size: Int, rate: Int) -> Bool {
  kept.size <= size or every rank: Rank { not kept.has(rank) or is_selected(rank, rate) }
}

pub proof fn kept_ranks_are_the_picks<V: Copy>(
  kept: Map<Rank, V>,
  in_order: [Rank],
  ranks: [Rank],
  size: Int,
  rate: Int,
) {
  require size >= 0, has_no_excess(kept, size, rate)
  require is_ascending(in_order),
    in_order.size == kept.size,
    every rank: Rank { in_order.has(rank) == kept.has(rank) }
  require every rank in in_order { ranks.has(rank) }
  require every rank in ranks { kept.has(rank) or misses(rank, kept, size, rate) }

  claim in_order == picked_ranks(ranks, size, rate)

  order = draw_order(ranks)
  lowest_ranks_come_first(in_order, order)
  first = min(size, order.size)
  prove every at in in_order.size..order.size { misses(order[at], kept, size, rate) }

  prove order[in_order.size..].filter(rank => is_selected(rank, rate)) == []
  prove order[first..in_order.size].filter(rank => is_selected(rank, rate))
    == order[first..in_order.size]
}

proof fn lowest_ranks_come_first(kept: [Rank], order: [Rank]) {
  require is_ascending(kept), is_ascending(order), every rank in kept { order.has(rank) }
  require every rank in order {
    kept.has(rank) or every other in kept { other < rank }
  }

  decreases kept.size

  claim kept.is_prefix_of(order)

  if kept.size > 0 { lowest_ranks_come_first(kept[1..], order[1..]) }
}

// A rank that missed another draw's picks misses ours too, once we've been offered all of those.
pub proof fn a_miss_carries_over<V: Copy>(
  rank: Rank,
  theirs: Map<Rank, V>,
  ours: Map<Rank, V>,
  size: Int,
  rate: Int,
) {
  require misses(rank, theirs, size, rate), has_no_excess(ours, size, rate)
  require every other: Rank {
    not theirs.has(other) or ours.has(other) or misses(other, ours, size, rate)
  }

  claim misses(rank, ours, size, rate)

  if every other in theirs.keys() { ours.has(other) } {
    pigeonhole(theirs.keys(), each => each, ours.keys())
  }
}
