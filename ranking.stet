// The order of lists of records, in terms of their ranks. Only claims and proofs use this.
//
// The sort's own claims hold for every Order that the comparison agrees with. So their lemmas are
// about numbers, and aren't proved again for each comparison.

part proofs/ranking

// A table of records, in which those that tie have the same rank.
pub spec data Order { records: [[u8]], ranks: [Int] }

// Every rank is below this.
pub spec fn Order.limit(self) -> Int { @records.size }

// A record's rank, or -1 if it has none.
pub spec fn Order.rank(self, record: [u8]) -> Int {
  opaque

  claim -1 <= result < @limit()

  at = @records.find(record) else return -1
  rank = @ranks.get(at) else return -1
  if 0 <= rank < @limit() { rank } else { -1 }
}

// Whether this may be the answer to "does a go before b?".
pub spec fn Order.allows(self, a: [u8], b: [u8], answer: Bool) -> Bool {
  @rank(a) < 0 or @rank(b) < 0 or answer == (@rank(a) < @rank(b))
}

pub spec fn Order.lowest(self, list: [[u8]]) -> Int {
  opaque

  decreases list.size
  claim -1 <= result <= @limit(), list.size > 0 or result == @limit()

  if list.size == 0 { @limit() } else { min(@rank(list[0]), @lowest(list[1..])) }
}

pub spec fn Order.highest(self, list: [[u8]]) -> Int {
  opaque

  decreases list.size
  claim -1 <= result < @limit(), list.size > 0 or result == -1

  if list.size == 0 { -1 } else { max(@rank(list[0]), @highest(list[1..])) }
}

// Whether every record has a rank, and none is lower than one before it.
pub spec fn Order.is_sorted(self, list: [[u8]]) -> Bool {
  opaque

  decreases list.size
  claim if result { @lowest(list) >= 0 } else { list.size > 0 }

  list.size == 0 or (0 <= @rank(list[0]) <= @lowest(list[1..]) and @is_sorted(list[1..]))
}

pub spec fn Order.with_rank(self, list: [[u8]], rank: Int) -> [[u8]] {
  opaque

  list.filter(record => @rank(record) == rank)
}

// Whether both lists have the same records of each rank, in the same order.
pub spec fn Order.keeps_ties(self, now: [[u8]], was: [[u8]]) -> Bool {
  opaque

  claim if result {
    @lowest(now) == @lowest(was) and @highest(now) == @highest(was)
  }

  @lowest(now) == @lowest(was)
    and @highest(now) == @highest(was)
    and every rank in 0..@limit() { @with_rank(now, rank) == @with_rank(was, rank) }
}

pub spec fn Order.is_sort_of(self, now: [[u8]], was: [[u8]]) -> Bool {
  @is_sorted(now) and @keeps_ties(now, was)
}

// Whether two lists are sorted, and their stable merge begins with left[..i] and right[..j].
pub spec fn Order.is_split(self, left: [[u8]], right: [[u8]], i: Int, j: Int) -> Bool {
  0 <= i <= left.size
    and 0 <= j <= right.size
    and @is_sorted(left)
    and @is_sorted(right)
    and (i == 0 or j == right.size or @rank(left[i - 1]) <= @rank(right[j]))
    and (j == 0 or i == left.size or @rank(right[j - 1]) < @rank(left[i]))
}
