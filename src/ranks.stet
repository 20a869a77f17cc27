// The draw order, and a queue that finds the last of some ranks in it.

// A key's place in the draw order, which is by `hash` and then by `encoded`. Each different key has
// a rank of its own, even if its hash is another's.
pub data Rank { hash: u64, encoded: List<u8> }

Rank is Ordered

// The draw order in README.md's words, so that swapping Rank's fields would be caught.
pub proof fn ranks_go_by_hash_and_then_by_bytes(a: Rank, b: Rank) {
  claim (a < b) == (a.hash < b.hash or (a.hash == b.hash and a.encoded < b.encoded))
}

fn is_later(a: Rank, b: Rank) -> Bool { b < a }

pub type RankQueue { heap: Heap<Rank> }
  claim is_heap(@heap.items(), is_later)
  claim every rank: Rank { @heap.items().count_of(rank) <= 1 }

pub spec fn RankQueue.has(self, rank: Rank) -> Bool {
  opaque
  @heap.items().has(rank)
}

// Whether this is the queue's last rank, or is none and the queue is empty.
pub spec fn RankQueue.ends_with(self, last: Rank?) -> Bool {
  if last is some(rank) {
    @has(rank) and every other: Rank { not (@has(other) and rank < other) }
  } else {
    every other: Rank { not @has(other) }
  }
}

pub fn RankQueue.new() -> RankQueue {
  claim result.ends_with(none)

  RankQueue { heap: Heap() }
}

pub fn RankQueue.push(edit self, rank: Rank) {
  proved require not @has(rank)
  claim every other: Rank { @has(other) == (other == rank or (old self).has(other)) }

  @heap.push(rank, is_later)
}

pub fn RankQueue.pop_last(edit self) -> Rank? {
  claim (old self).ends_with(result)
  claim every other: Rank { @has(other) == (result != other and (old self).has(other)) }

  @heap.pop(is_later)
}

// Whether every rank in the queue comes before this one.
pub fn RankQueue.is_all_before(self, rank: Rank) -> Bool {
  claim result == every other: Rank { not @has(other) or other < rank }

  last = @heap.peek() else return true
  last < rank
}
