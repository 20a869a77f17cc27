// Why a worker's picked rows can stand in for all that it was fed. Only proofs use this.

import ./draw_laws
import ./draw_rules { Fed, is_ascending, picked_ranks, picked_rows, ranks_of, rows_with }
import ./ranks { Rank }

// Whether `few` has no rank that `all` lacks, and has every row of the ranks that `all` picks.
pub spec fn stands_in<Row: Copy>(few: [Fed<Row>], all: [Fed<Row>], size: Int, rate: Int) -> Bool {
  require size >= 0

  (every rank in ranks_of(few) { ranks_of(all).has(rank) })
    and every rank in picked_ranks(ranks_of(all), size, rate) {
      identical(rows_with(few, rank), rows_with(all, rank))
    }
}

pub proof fn a_stand_in_has_the_same_picks<Row: Copy>(
  few: [Fed<Row>],
  all: [Fed<Row>],
  size: Int,
  rate: Int,
) {
  require size >= 0, stands_in(few, all, size, rate)

  claim picked_ranks(ranks_of(few), size, rate) == picked_ranks(ranks_of(all), size, rate)
  claim identical(picked_rows(few, size, rate), picked_rows(all, size, rate))

  draw_laws.ranks_that_miss_change_nothing(ranks_of(few), ranks_of(all), size, rate)
}

pub proof fn stand_ins_add_up<Row: Copy>(
  few: [Fed<Row>],
  all: [Fed<Row>],
  next_few: [Fed<Row>],
  next_all: [Fed<Row>],
  size: Int,
  rate: Int,
) {
  require size >= 0, stands_in(few, all, size, rate), stands_in(next_few, next_all, size, rate)

  claim stands_in(few + next_few, all + next_all, size, rate)

  draw_laws.rows_with_both(few, next_few)
  draw_laws.rows_with_both(all, next_all)
  no_picked_row_is_lost(few, all, ranks_of(all + next_all), size, rate)
  no_picked_row_is_lost(next_few, next_all, ranks_of(all + next_all), size, rate)
}

// Every rank that the whole picks has all of one part's rows in that part's stand-in.
proof fn no_picked_row_is_lost<Row: Copy>(
  few: [Fed<Row>],
  part: [Fed<Row>],
  whole: [Rank],
  size: Int,
  rate: Int,
) {
  require size >= 0, stands_in(few, part, size, rate)
  require every rank in ranks_of(part) { whole.has(rank) }

  claim every rank in picked_ranks(whole, size, rate) {
    identical(rows_with(few, rank), rows_with(part, rank))
  } by {
    draw_laws.fed_ranks_have_rows(few)
    draw_laws.fed_ranks_have_rows(part)
    if ranks_of(part).has(rank) {
      draw_laws.a_pick_is_picked_from_fewer(rank, ranks_of(part), whole, size, rate)
    }
  }
}

// What was fed of these ranks, rank by rank.
spec fn fed_with<Row: Copy>(fed: [Fed<Row>], ranks: [Rank]) -> [Fed<Row>] {
  ranks.flat_map(rank => fed.filter(each => each.rank == rank))
}

proof fn fed_with_keeps_rows<Row: Copy>(fed: [Fed<Row>], ranks: [Rank]) {
  require is_ascending(ranks)
  decreases ranks.size

  claim every each in fed_with(fed, ranks) {
    any other in fed { identical(each, other) }
  }

  claim identical(
    fed_with(fed, ranks).map(each => each.row),
    ranks.flat_map(rank => rows_with(fed, rank)),
  )
  claim every rank: Rank {
    identical(
      rows_with(fed_with(fed, ranks), rank),
      if ranks.has(rank) { rows_with(fed, rank) } else { [] },
    )
  }

  // The last rank adds its own rows, and none to any other rank.
  if ranks.last() is some(last) {
    others = ranks[..ranks.size - 1]
    group = fed.filter(each => each.rank == last)
    fed_with_keeps_rows(fed, others)
    prove identical(group, rows_with(fed, last).map(row => Fed { rank: last, row }))
    draw_laws.rows_with_more(fed_with(fed, others), last, rows_with(fed, last))
  }
}

// `few` is a draw's picked rows, fed again with the ranks that they had.
pub proof fn picked_rows_stand_in<Row: Copy>(
  few: [Fed<Row>],
  all: [Fed<Row>],
  size: Int,
  rate: Int,
) {
  require size >= 0, identical(few.map(each => each.row), picked_rows(all, size, rate))
  require every again in few {
    every each in all {
      again.rank == each.rank or not identical(again.row, each.row)
    }
  }

  claim stands_in(few, all, size, rate)

  picks = picked_ranks(ranks_of(all), size, rate)
  draw_laws.picks_are_the_lowest(ranks_of(all), size, rate)
  fed_with_keeps_rows(all, picks)
  prove identical(few, fed_with(all, picks))
}
