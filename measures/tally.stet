// Counts how often each value has been seen, so its memory grows with the number of distinct
// values.
pub type Tally { times_seen: Map<u64, Int> = Map(), pub readonly greatest: u64 = 0 }

pub fn Tally.new() -> Tally { Tally {} }

pub fn Tally.add(edit self, value: u64) {
  @times_seen.increment(value)
  @greatest = max(@greatest, value)
}

// Counts the values that are no more than the limit.
pub fn Tally.count_up_to(self, limit: u64) -> Int {
  var count = 0
  for value, times in @times_seen {
    count += if value <= limit { times } else { 0 }
  }

  count
}

// Returns the smallest limit that at least `needed` of the values are within. There have to be that
// many. Searching here, in at most 64 passes, saves `add` from keeping the values in order.
pub fn Tally.smallest_limit(self, needed: Int) -> u64 {
  var low: u64 = 0, high = @greatest
  while low < high {
    middle = low + (high - low) / 2
    if @count_up_to(middle) >= needed { high = middle } else { low = middle + 1 }
  }

  low
}

test "the smallest limit for n values is the nth in order" (values: List<u64>) {
  var tally = Tally.new()
  for value in values { tally.add(value) }

  expect tally.smallest_limit(0) == 0
  for at, value in values.sorted() { expect tally.smallest_limit(at + 1) == value }
}
