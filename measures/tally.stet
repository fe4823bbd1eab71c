// Counts how often each value has been seen, so its memory grows with the number of distinct
// values.
import ./excerpt { Excerpt, total_up_to }

pub type Tally {
  // Most items are in order, so this saves most lookups.
  zeros: Int = 0,
  times_seen: Map<u64, Int> = Map(),
  size: Int = 0,
  pub readonly values: ProofOnly<List<u64>> = proof_only([]),
}
  claim @size == @values.size and @zeros == up_to(@values, 0)
  claim every limit: u64 {
    @zeros + total_up_to(@times_seen.entry_list(), limit) == up_to(@values, limit)
  }

pub spec fn up_to(values: [u64], limit: Int) -> Int { values.count(value => value <= limit) }

pub fn Tally.new() -> Tally {
  claim result.values.size == 0

  Tally {}
}

pub fn Tally.add(edit self, value: u64) {
  claim @values == old @values + [value]

  if value == 0 { @zeros += 1 } else { @times_seen.get_or_insert(value, 0) += 1 }
  @size += 1
  @values = proof_only(@values + [value])
}

// Counts the values that are no more than the limit.
pub fn Tally.count_up_to(self, limit: u64) -> Int {
  claim result == up_to(@values, limit)

  @zeros + @whole().count_up_to(limit)
}

// Returns the smallest limit that at least `needed` of the values are within.
pub fn Tally.smallest_limit(self, needed: Int) -> u64 {
  require needed <= @size
  claim up_to(@values, result) >= needed
  claim result == 0 or up_to(@values, result - 1) < needed

  if needed <= @zeros { return 0 }
  @whole().smallest_limit(needed - @zeros)
}

fn Tally.whole(self) -> Excerpt { Excerpt { below: 0, entries: @times_seen.entry_list() } }

test "the smallest limit for n values is the nth in order" (values: List<u64>) {
  var tally = Tally.new()
  for value in values { tally.add(value) }

  expect tally.smallest_limit(0) == 0
  for at, value in values.sorted() { expect tally.smallest_limit(at + 1) == value }
}
