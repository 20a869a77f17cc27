// Keeps the rows that a draw has picked so far. It's given each key's rank, and never the secret.
//
// A rank that misses the picks, or is pushed out of them, can't come back, since later ranks only
// move it further down the order. So nothing has to be remembered about it.

import ./draw_laws
import ./draw_rules { Fed, picked_ranks, picked_rows, ranks_of, rows_with }
import ./picks_lemmas { has_no_excess, misses }
import ./ranks { Rank, RankQueue }
import ./rates { Rate, is_below_threshold }

pub type Count = Int where it >= 0

// A SortedMap would be simpler than a Map and a queue, but `must not panic` refuses its `put`.
//
// No guard here relies on a claim, as a running count of the rows would. If one did, each user's
// build would have to prove all of this type's claims again for its own rows.
pub type Picks<Row: Copy> {
  pub readonly size: Count,
  pub readonly rate: Rate,
  // Each picked rank's rows, in the order fed.
  groups: Map<Rank, List<Row>> = Map(),
  // The picked ranks that the rate doesn't select.
  replaceable: RankQueue = RankQueue.new(),
  // Every row so far. Only proofs can read it, so it takes no memory.
  pub readonly fed: ProofOnly<List<Fed<Row>>> = proof_only([]),
}
  // A kept rank has all of its rows, and every other rank that was fed has missed.
  claim every rank, rows in @groups { rows.size > 0 and identical(rows, rows_with(@fed, rank)) }
  claim every rank: Rank {
    @groups.has(rank) or rows_with(@fed, rank).size == 0 or misses(rank, @groups, @size, @rate)
  }
  claim has_no_excess(@groups, @size, @rate)
  claim every rank: Rank {
    @replaceable.has(rank) == (@groups.has(rank) and not is_below_threshold(rank.hash, @rate))
  }

pub fn Picks.new(size: Count, rate: Rate) -> Picks<Row> {
  claim result.size == size and result.rate == rate and result.fed.size == 0

  Picks { size, rate }
}

// Takes in some rows that share a rank.
pub fn Picks.add(edit self, rank: Rank, rows: [Row]) {
  from rows
  proved require rows.size > 0
  claim @size == old @size and @rate == old @rate
  claim identical(@fed, old @fed + rows.map(row => Fed { rank, row }))

  has_missed = @misses(rank)
  proof draw_laws.rows_with_more(@fed, rank, rows)
  @fed = proof_only(@fed + rows.map(row => Fed { rank, row }))
  if has_missed { return }

  if not @groups.has(rank) and not is_below_threshold(rank.hash, @rate) { @replaceable.push(rank) }
  @groups.get_or_insert(rank, []).extend(rows)
  if @groups.size > @size and @replaceable.pop_last() is some(last) {
    @groups.swap_remove(last)
    prove misses(last, @groups, @size, @rate)
  }

  // A rank that missed before still does.
  prove every other: Rank {
    if misses(other, old @groups, @size, @rate) { misses(other, @groups, @size, @rate) }
  }
}

// Whether this rank misses the picks, as they are now. Its rows then needn't be copied.
fn Picks.misses(self, rank: Rank) -> Bool {
  claim result == misses(rank, @groups, @size, @rate)

  @groups.size >= @size
    and not is_below_threshold(rank.hash, @rate)
    and @replaceable.is_all_before(rank)
}

// Takes in the other's picks. A rank that missed those would have missed these too.
pub fn Picks.join(edit self, other: Picks<Row>) {
  from other
  proved require @size == other.size, @rate == other.rate
  claim @size == old @size and @rate == old @rate and identical(@fed, old @fed + other.fed)

  for rank, rows in other.groups {
    invariant @size == other.size and @rate == other.rate
    invariant every each: Rank {
      identical(
        rows_with(@fed, each),
        rows_with(old @fed, each)
          + (if other.groups.has(each) and not _rest.has(each) {
            rows_with(other.fed, each)
          } else {
            []
          }),
      )
    }

    proof draw_laws.rows_with_more(@fed, rank, rows)
    @add(rank, rows)
  }

  // The rows that the other had dropped change nothing here, so they can count as fed too.
  prove every rank: Rank { not other.groups.has(rank) or rows_with(@fed, rank).size > 0 }
  prove every rank: Rank {
    if misses(rank, other.groups, @size, @rate) { misses(rank, @groups, @size, @rate) }
  } by {
    picks_lemmas.a_miss_carries_over(rank, other.groups, @groups, @size, @rate)
  }

  proof draw_laws.rows_with_both(old @fed, other.fed)
  @fed = proof_only(old @fed + other.fed)
}

pub fn Picks.rows(self) -> List<Row> {
  claim identical(result, picked_rows(@fed, @size, @rate))

  var groups = @groups.entry_list(), rows = List<Row>()
  groups.sort_with((a, b) => a.key < b.key)

  spec in_order = groups.map(group => group.key)
  proof @keeps_the_picked_ranks(in_order)

  for at, group in take groups {
    invariant identical(rows, in_order[..at].flat_map(rank => rows_with(@fed, rank)))

    rows.append(group.value)
  }

  rows
}

// There's one rank for each different key.
pub fn Picks.key_count(self) -> Count {
  claim result == picked_ranks(ranks_of(@fed), @size, @rate).size

  proof @keeps_the_picked_ranks(@groups.keys().sorted())
  @groups.size
}

proof fn Picks.keeps_the_picked_ranks(self, in_order: [Rank]) {
  require draw_rules.is_ascending(in_order), in_order.size == @groups.size
  require every rank: Rank { in_order.has(rank) == @groups.has(rank) }

  claim in_order == picked_ranks(ranks_of(@fed), @size, @rate)

  picks_lemmas.kept_ranks_are_the_picks(@groups, in_order, ranks_of(@fed), @size, @rate)
}
