// What a draw picks, worked out from all the rows that it was ever fed. Only proofs use this.

import ./ranks { Rank }

// A row that was fed, with its key's rank.
pub spec data Fed<Row> { rank: Rank, row: Row }

pub spec fn is_ascending(ranks: [Rank]) -> Bool { ranks.strictly_sorted((a, b) => a < b) }

// The different keys, lowest first.
pub spec fn draw_order(ranks: [Rank]) -> [Rank] {
  opaque

  claim is_ascending(result)
  claim every rank: Rank { result.has(rank) == ranks.has(rank) }

  last = ranks.last() else return []
  others = draw_order(ranks[..ranks.size - 1])
  others.filter(rank => rank < last) + [last] + others.filter(rank => last < rank)
}

pub spec fn is_selected(rank: Rank, rate: Int) -> Bool {
  Int(rank.hash) * 1_000_000 < rate * (1 << 64)
}

// The first `size` keys in the draw order, and every other that the rate selects.
pub spec fn picked_keys(ranks: [Rank], size: Int, rate: Int) -> [Rank] {
  opaque

  require size >= 0

  order = draw_order(ranks)
  first = min(size, order.size)
  order[..first] + order[first..].filter(rank => is_selected(rank, rate))
}

pub spec fn ranks_of<Row: Copy>(fed: [Fed<Row>]) -> [Rank] { fed.map(each => each.rank) }

// The rows that have this key, in the order fed.
pub spec fn rows_with<Row: Copy>(fed: [Fed<Row>], rank: Rank) -> [Row] {
  opaque
  fed.filter(each => each.rank == rank).map(each => each.row)
}

pub spec fn picked_rows<Row: Copy>(fed: [Fed<Row>], size: Int, rate: Int) -> [Row] {
  require size >= 0

  picked_keys(ranks_of(fed), size, rate).flat_map(rank => rows_with(fed, rank))
}

// A draw forgets the keys that it doesn't pick, so it can't follow those definitions. The rest of
// this file proves that what it can keep true comes to the same.

// Whether there's no room for this key beside the ones that are kept.
pub spec fn misses<V>(rank: Rank, kept: Map<Rank, V>, size: Int, rate: Int) -> Bool {
  not is_selected(rank, rate)
    and kept.size >= size
    and every other: Rank { not kept.has(other) or other < rank }
}

pub spec fn has_no_excess<V>(kept: Map<Rank, V>, size: Int, rate: Int) -> Bool {
  kept.size <= size or every rank: Rank { not kept.has(rank) or is_selected(rank, rate) }
}

pub proof fn kept_keys_are_the_picks<V: Copy>(
  kept: Map<Rank, V>,
  keys: [Rank],
  ranks: [Rank],
  size: Int,
  rate: Int,
) {
  require size >= 0, has_no_excess(kept, size, rate)
  require is_ascending(keys),
    keys.size == kept.size,
    every rank: Rank { keys.has(rank) == kept.has(rank) }
  require every rank in keys { ranks.has(rank) }
  require every rank in ranks { kept.has(rank) or misses(rank, kept, size, rate) }

  claim keys == picked_keys(ranks, size, rate)

  order = draw_order(ranks)
  lowest_keys_come_first(keys, order)
  first = min(size, order.size)
  prove every at in keys.size..order.size { misses(order[at], kept, size, rate) }

  prove order[keys.size..].filter(rank => is_selected(rank, rate)) == []
  prove order[first..keys.size].filter(rank => is_selected(rank, rate)) == order[first..keys.size]
}

proof fn lowest_keys_come_first(kept: [Rank], order: [Rank]) {
  require is_ascending(kept), is_ascending(order), every rank in kept { order.has(rank) }
  require every rank in order {
    kept.has(rank) or every other in kept { other < rank }
  }

  decreases kept.size

  claim kept.is_prefix_of(order)

  if kept.size > 0 { lowest_keys_come_first(kept[1..], order[1..]) }
}

// A key that missed another draw's picks misses ours too, once we've been offered all of those.
pub proof fn a_miss_carries_over<V: Copy>(
  rank: Rank,
  theirs: Map<Rank, V>,
  ours: Map<Rank, V>,
  size: Int,
  rate: Int,
) {
  require misses(rank, theirs, size, rate), has_no_excess(ours, size, rate)
  require every key: Rank {
    not theirs.has(key) or ours.has(key) or misses(key, ours, size, rate)
  }

  claim misses(rank, ours, size, rate)

  if every key in theirs.keys() { ours.has(key) } {
    pigeonhole(theirs.keys(), key => key, ours.keys())
  }
}

pub proof fn rows_with_both<Row: Copy>(first: [Fed<Row>], second: [Fed<Row>]) {
  claim every rank: Rank {
    identical(rows_with(first + second, rank), rows_with(first, rank) + rows_with(second, rank))
  }
}

pub proof fn rows_with_more<Row: Copy>(fed: [Fed<Row>], rank: Rank, rows: [Row]) {
  spec more = rows.map(row => Fed { rank, row })

  claim identical(rows_with(fed + more, rank), rows_with(fed, rank) + rows)
  claim every other: Rank {
    other == rank or identical(rows_with(fed + more, other), rows_with(fed, other))
  }

  rows_with_both(fed, more)
}

pub proof fn fed_keys_have_rows<Row: Copy>(fed: [Fed<Row>]) {
  claim every rank: Rank { ranks_of(fed).has(rank) == (rows_with(fed, rank).size > 0) }
}
