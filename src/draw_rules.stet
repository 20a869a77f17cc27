// The definition of a draw: what it picks, worked out from all the rows that it was ever fed. The
// code is proved to agree with this, and never runs it.
//
// Each different key has its own `Rank`, so README.md's rules about keys are about ranks here.
// Ranks are ordered by their keys' hashes, and then by their encoded bytes.

import ./ranks { Rank }

// A row that was fed, with its key's rank.
pub spec data Fed<Row> { rank: Rank, row: Row }

pub spec fn is_ascending(ranks: [Rank]) -> Bool { ranks.strictly_sorted((a, b) => a < b) }

// The different ranks, lowest first.
pub spec fn draw_order(ranks: [Rank]) -> [Rank] {
  opaque

  claim is_ascending(result)
  claim every rank: Rank { result.has(rank) == ranks.has(rank) }

  last = ranks.last() else return []
  others = draw_order(ranks[..ranks.size - 1])
  others.filter(rank => rank < last) + [last] + others.filter(rank => last < rank)
}

pub spec fn is_selected(rank: Rank, rate: Int) -> Bool {
  Int(rank.hash) * 1_000_000 < rate * (1 << 64)
}

// The first `size` ranks in the draw order, and every other that the rate selects.
pub spec fn picked_ranks(ranks: [Rank], size: Int, rate: Int) -> [Rank] {
  opaque

  require size >= 0

  order = draw_order(ranks)
  first = min(size, order.size)
  order[..first] + order[first..].filter(rank => is_selected(rank, rate))
}

pub spec fn ranks_of<Row: Copy>(fed: [Fed<Row>]) -> [Rank] { fed.map(each => each.rank) }

// The rows that have this rank, in the order fed.
pub spec fn rows_with<Row: Copy>(fed: [Fed<Row>], rank: Rank) -> [Row] {
  opaque
  fed.filter(each => each.rank == rank).map(each => each.row)
}

pub spec fn picked_rows<Row: Copy>(fed: [Fed<Row>], size: Int, rate: Int) -> [Row] {
  require size >= 0

  picked_ranks(ranks_of(fed), size, rate).flat_map(rank => rows_with(fed, rank))
}
