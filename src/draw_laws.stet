// General facts that follow from the definition of a draw in draw_rules.stet. Only proofs use this.

import ./draw_rules {
  Fed, draw_order, is_ascending, is_selected, picked_ranks, picked_rows, ranks_of, rows_with,
}
import ./ranks { Rank }

// Exactly `size` ranks, unless fewer were fed or the rate selects more.
pub spec fn picked_count(ranks: [Rank], size: Int, rate: Int) -> Int {
  order = draw_order(ranks)
  max(min(size, order.size), order.count(rank => is_selected(rank, rate)))
}

pub proof fn picks_start_the_draw_order(ranks: [Rank], size: Int, rate: Int) {
  require size >= 0

  claim picked_ranks(ranks, size, rate) == draw_order(ranks)[..picked_count(ranks, size, rate)]

  order = draw_order(ranks)
  first = min(size, order.size)
  count = picked_count(ranks, size, rate)
  selected_ranks_come_first(order, rate)
  prove order[first..count].filter(rank => is_selected(rank, rate)) == order[first..count]
  prove order[count..].filter(rank => is_selected(rank, rate)) == []
}

proof fn selected_ranks_come_first(order: [Rank], rate: Int) {
  require is_ascending(order)
  decreases order.size

  claim every at, rank in order {
    is_selected(rank, rate) == (at < order.count(each => is_selected(each, rate)))
  }

  if order.size > 0 { selected_ranks_come_first(order[..order.size - 1], rate) }
}

// A rank is left out only if the rate doesn't select it, and a full draw of lower ranks is picked.
pub proof fn picks_are_the_lowest(ranks: [Rank], size: Int, rate: Int) {
  require size >= 0

  spec picks = picked_ranks(ranks, size, rate)

  claim is_ascending(picks) and every rank in picks { ranks.has(rank) }
  claim picks.size <= size or every rank in picks { is_selected(rank, rate) }
  claim every rank in ranks {
    picks.has(rank)
      or (not is_selected(rank, rate)
        and picks.size >= size
        and every pick in picks { pick < rank })
  }

  picks_start_the_draw_order(ranks, size, rate)
  selected_ranks_come_first(draw_order(ranks), rate)
}

// Leaving other ranks out can only move a rank up the draw order.
pub proof fn a_pick_is_picked_from_fewer(
  rank: Rank,
  few: [Rank],
  all: [Rank],
  size: Int,
  rate: Int,
) {
  require size >= 0, every each in few { all.has(each) }
  require few.has(rank), picked_ranks(all, size, rate).has(rank)

  claim picked_ranks(few, size, rate).has(rank)

  picks_are_the_lowest(few, size, rate)
  picks_are_the_lowest(all, size, rate)

  // Otherwise `all` would pick this rank and a full draw of lower ones, which is too many.
  if not picked_ranks(few, size, rate).has(rank) {
    pigeonhole(picked_ranks(few, size, rate) + [rank], each => each, picked_ranks(all, size, rate))
  }
}

// Only which ranks were fed matters, and not their order or those that weren't picked.
pub proof fn ranks_that_miss_change_nothing(few: [Rank], all: [Rank], size: Int, rate: Int) {
  require size >= 0, every rank in few { all.has(rank) }
  require every rank in picked_ranks(all, size, rate) { few.has(rank) }

  claim picked_ranks(few, size, rate) == picked_ranks(all, size, rate)

  ours = picked_ranks(few, size, rate)
  theirs = picked_ranks(all, size, rate)
  picks_are_the_lowest(few, size, rate)
  picks_are_the_lowest(all, size, rate)
  prove every rank in theirs { ours.has(rank) } by {
    a_pick_is_picked_from_fewer(rank, few, all, size, rate)
  }

  prove every rank in ours { theirs.has(rank) } by {
    if not theirs.has(rank) { pigeonhole(theirs + [rank], each => each, ours) }
  }

  same_members_sorted(ours, theirs, (a, b) => a < b)
}

// The rest of this file is about the rows that go with the picks.

pub proof fn rows_with_both<Row: Copy>(first: [Fed<Row>], second: [Fed<Row>]) {
  claim every rank: Rank {
    identical(rows_with(first + second, rank), rows_with(first, rank) + rows_with(second, rank))
  }
}

pub proof fn rows_with_more<Row: Copy>(fed: [Fed<Row>], rank: Rank, rows: [Row]) {
  spec more = rows.map(row => Fed { rank, row })

  claim identical(rows_with(fed + more, rank), rows_with(fed, rank) + rows)
  claim every other: Rank {
    other == rank or identical(rows_with(fed + more, other), rows_with(fed, other))
  }

  rows_with_both(fed, more)
}

pub proof fn fed_ranks_have_rows<Row: Copy>(fed: [Fed<Row>]) {
  claim every rank: Rank { ranks_of(fed).has(rank) == (rows_with(fed, rank).size > 0) }
}

pub proof fn more_only_adds_rows_at_the_end<Row: Copy>(
  fed: [Fed<Row>],
  small: Int,
  large: Int,
  low: Int,
  high: Int,
) {
  require 0 <= small <= large, low <= high

  claim picked_rows(fed, small, low).is_prefix_of(picked_rows(fed, large, high))

  ranks = ranks_of(fed)
  picks_start_the_draw_order(ranks, small, low)
  picks_start_the_draw_order(ranks, large, high)
  fewer = picked_ranks(ranks, small, low)
  more = picked_ranks(ranks, large, high)
  prove more == fewer + more[fewer.size..]
}

// Only rows that share a rank can trade places, and `label` can't tell those apart.
pub proof fn order_changes_no_label<Row: Copy>(
  a: [Fed<Row>],
  b: [Fed<Row>],
  size: Int,
  rate: Int,
  label: fn(Row) -> [u8],
) {
  require size >= 0, is_permutation(a, b)
  require every each in a { label(each.row) == each.rank.encoded }

  claim picked_ranks(ranks_of(a), size, rate) == picked_ranks(ranks_of(b), size, rate)
  claim picked_rows(a, size, rate).map(label) == picked_rows(b, size, rate).map(label)

  prove every rank: Rank { rows_with(a, rank).size == rows_with(b, rank).size } by {
    unfold rows_with(a, rank)
    unfold rows_with(b, rank)
    permutation_filter(a, b, each => each.rank == rank)
    permutation_size(a.filter(each => each.rank == rank), b.filter(each => each.rank == rank))
  }

  fed_ranks_have_rows(a)
  fed_ranks_have_rows(b)
  picks_are_the_lowest(ranks_of(b), size, rate)
  ranks_that_miss_change_nothing(ranks_of(a), ranks_of(b), size, rate)

  prove every each in b { label(each.row) == each.rank.encoded }
  prove every rank: Rank {
    rows_with(a, rank).map(label) == rows_with(b, rank).map(label)
  } by {
    labels_follow_the_rank(a, rank, label)
    labels_follow_the_rank(b, rank, label)
  }

  labels_agree(a, b, picked_ranks(ranks_of(a), size, rate), label)
}

proof fn labels_follow_the_rank<Row: Copy>(fed: [Fed<Row>], rank: Rank, label: fn(Row) -> [u8]) {
  require every each in fed { label(each.row) == each.rank.encoded }

  claim every row in rows_with(fed, rank) { label(row) == rank.encoded }
}

proof fn labels_agree<Row: Copy>(
  a: [Fed<Row>],
  b: [Fed<Row>],
  ranks: [Rank],
  label: fn(Row) -> [u8],
) {
  require every rank: Rank {
    rows_with(a, rank).map(label) == rows_with(b, rank).map(label)
  }

  claim ranks.flat_map(rank => rows_with(a, rank)).map(label)
    == ranks.flat_map(rank => rows_with(b, rank)).map(label)
}

// A row is picked just when it was fed with a picked rank.
pub proof fn picked_rows_are_fed_rows<Row: Copy + Equal>(
  fed: [Fed<Row>],
  size: Int,
  rate: Int,
  row: Row,
) {
  require size >= 0

  claim picked_rows(fed, size, rate).has(row) == any each in fed {
    each.row == row and picked_ranks(ranks_of(fed), size, rate).has(each.rank)
  }

  rows_of_ranks(fed, picked_ranks(ranks_of(fed), size, rate), row)
}

proof fn rows_of_ranks<Row: Copy + Equal>(fed: [Fed<Row>], ranks: [Rank], row: Row) {
  decreases ranks.size

  claim ranks.flat_map(rank => rows_with(fed, rank)).has(row)
    == any each in fed { each.row == row and ranks.has(each.rank) }

  if ranks.last() is some(last) {
    rows_of_ranks(fed, ranks[..ranks.size - 1], row)
    prove rows_with(fed, last).has(row) == any each in fed { each.row == row and each.rank == last }
  }
}
