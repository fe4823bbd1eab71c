// Counts how often each value has been seen, so its memory grows with the number of distinct
// values.
pub type Tally {
  times_seen: Map<u64, Int> = Map(),
  greatest: u64 = 0,
  pub readonly values: ProofOnly<List<u64>> = proof_only([]),
}
  claim every value in @values { value <= @greatest }
  claim every limit: u64 {
    total_up_to(@times_seen.entry_list(), limit) == up_to(@values, limit)
  }

pub spec fn up_to(values: [u64], limit: Int) -> Int { values.count(value => value <= limit) }

spec fn total_up_to(entries: [MapEntry<u64, Int>], limit: u64) -> Int {
  entries.sum(entry => if entry.key <= limit { entry.value } else { 0 })
}

pub fn Tally.new() -> Tally {
  claim result.values.size == 0

  Tally {}
}

pub fn Tally.add(edit self, value: u64) {
  claim @values == old @values + [value]

  @times_seen.get_or_insert(value, 0) += 1
  @greatest = max(@greatest, value)
  @values = proof_only(@values + [value])
}

// Counts the values that are no more than the limit.
pub fn Tally.count_up_to(self, limit: u64) -> Int {
  claim result == up_to(@values, limit)

  var count = 0
  for value, times in @times_seen {
    count += if value <= limit { times } else { 0 }
  }

  prove count == total_up_to(@times_seen.entry_list(), limit)
  count
}

// Returns the smallest limit that at least `needed` of the values are within. Searching here, in at
// most 64 passes, saves `add` from keeping the values in order.
pub fn Tally.smallest_limit(self, needed: Int) -> u64 {
  require needed <= @count_up_to(@greatest)
  claim up_to(@values, result) >= needed
  claim result == 0 or up_to(@values, result - 1) < needed

  var low: u64 = 0, high = @greatest
  while low < high {
    // `high` is always enough.
    invariant low <= high and up_to(@values, high) >= needed

    // Nothing below `low` is.
    invariant low == 0 or up_to(@values, low - 1) < needed

    middle = low + (high - low) / 2
    if @count_up_to(middle) >= needed { high = middle } else { low = middle + 1 }
  }

  low
}

test "the smallest limit for n values is the nth in order" (values: List<u64>) {
  var tally = Tally.new()
  for value in values { tally.add(value) }

  expect tally.smallest_limit(0) == 0
  for at, value in values.sorted() { expect tally.smallest_limit(at + 1) == value }
}
