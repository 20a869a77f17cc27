// Keeps the rows that a draw has picked so far. It's given each key's hash, and never the secret.
//
// A key that misses the picks, or is pushed out of them, can't come back, since later keys only
// move it further down the order. So nothing has to be remembered about it.

import ./ranks { Rank, RankQueue }
import ./rates { Rate, is_below_threshold }

pub type Count = Int where it >= 0

// The rows that a draw was fed, the rows that it picks, and the different keys among those.
pub data Counts { seen: Count, chosen: Count, keys: Count }

// A SortedMap would be simpler than a Map and a queue, but `must not panic` refuses its `put`.
pub type Picks<Row: Copy> {
  pub readonly size: Count,
  pub readonly rate: Rate,
  seen: Count = 0,
  chosen: Count = 0,
  // Each picked key's rows, in the order fed.
  groups: Map<Rank, List<Row>> = Map(),
  // The picked keys that the rate doesn't select.
  replaceable: RankQueue = RankQueue.new(),
}
  claim @chosen == @groups.values().sum(rows => rows.size) and @chosen <= @seen
  claim every _, rows in @groups { rows.size > 0 }
  claim every rank: Rank {
    @replaceable.has(rank) == (@groups.has(rank) and not is_below_threshold(rank.hash, @rate))
  }

pub fn Picks.new(size: Count, rate: Rate) -> Picks<Row> { Picks { size, rate } }

// Takes in some rows that share a key.
pub fn Picks.add(edit self, rank: Rank, rows: [Row]) {
  from rows
  require rows.size > 0, @seen <= Int.max_value() - rows.size
  claim @seen == old @seen + rows.size

  @seen += rows.size
  if @is_too_late(rank) { return }

  if not @groups.has(rank) and not is_below_threshold(rank.hash, @rate) { @replaceable.push(rank) }

  @groups.get_or_insert(rank, []).extend(rows)
  @chosen += rows.size

  if @groups.size > @size and @replaceable.pop_last() is some(last) {
    @chosen -= @groups[last].size
    @groups.swap_remove(last)
  }
}

// Whether this key would be the one to be pushed out. Its rows then needn't be copied.
fn Picks.is_too_late(self, rank: Rank) -> Bool {
  @groups.size >= @size
    and not is_below_threshold(rank.hash, @rate)
    and @replaceable.is_all_before(rank)
}

// Takes in the other's picks. A key that missed those would have missed these too, so its rows only
// have to be counted.
pub fn Picks.join(edit self, other: Picks<Row>) {
  from other
  require @size == other.size, @rate == other.rate, @seen <= Int.max_value() - other.seen

  for at in 0..other.groups.size {
    invariant @seen == old @seen + other.groups.values()[..at].sum(rows => rows.size)

    @add(other.groups.key_at(at), other.groups.value_at(at))
  }

  @seen += other.seen - other.chosen
}

pub fn Picks.rows(self) -> List<Row> { @groups.keys().sorted().flat_map(rank => @groups[rank]) }

pub fn Picks.counts(self) -> Counts { Counts { seen: @seen, chosen: @chosen, keys: @groups.size } }
