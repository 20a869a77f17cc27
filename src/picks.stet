// Keeps the rows that a draw has picked so far. It's given each key's hash, and never the secret.
//
// A key that misses the picks, or is pushed out of them, can't come back, since later keys only
// move it further down the order. So nothing has to be remembered about it.

import ./ranks { Rank, RankQueue }
import ./rates { Rate, is_below_threshold }

pub type Count = Int where it >= 0

// A SortedMap would be simpler than a Map and a queue, but `must not panic` refuses its `put`.
//
// No guard here relies on a claim, as a running count of the rows would. If one did, each user's
// build would have to prove all of this type's claims again for its own rows.
pub type Picks<Row: Copy> {
  pub readonly size: Count,
  pub readonly rate: Rate,
  // Each picked key's rows, in the order fed.
  groups: Map<Rank, List<Row>> = Map(),
  // The picked keys that the rate doesn't select.
  replaceable: RankQueue = RankQueue.new(),
}
  claim every _, rows in @groups { rows.size > 0 }
  claim every rank: Rank {
    @replaceable.has(rank) == (@groups.has(rank) and not is_below_threshold(rank.hash, @rate))
  }

pub fn Picks.new(size: Count, rate: Rate) -> Picks<Row> { Picks { size, rate } }

// Takes in some rows that share a key.
pub fn Picks.add(edit self, rank: Rank, rows: [Row]) {
  from rows
  proved require rows.size > 0

  if @is_too_late(rank) { return }

  if not @groups.has(rank) and not is_below_threshold(rank.hash, @rate) { @replaceable.push(rank) }
  @groups.get_or_insert(rank, []).extend(rows)
  if @groups.size > @size and @replaceable.pop_last() is some(last) { @groups.swap_remove(last) }
}

// Whether this key would be the one to be pushed out. Its rows then needn't be copied.
fn Picks.is_too_late(self, rank: Rank) -> Bool {
  @groups.size >= @size
    and not is_below_threshold(rank.hash, @rate)
    and @replaceable.is_all_before(rank)
}

// Takes in the other's picks. A key that missed those would have missed these too.
pub fn Picks.join(edit self, other: Picks<Row>) {
  from other
  proved require @size == other.size, @rate == other.rate

  for rank, rows in other.groups { @add(rank, rows) }
}

pub fn Picks.rows(self) -> List<Row> {
  var groups = @groups.entry_list(), rows = List<Row>()
  groups.sort_with((a, b) => a.key < b.key)
  for group in take groups { rows.append(group.value) }
  rows
}

pub fn Picks.key_count(self) -> Count { @groups.size }
