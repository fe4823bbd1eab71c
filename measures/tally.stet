// Counts how often each value has been seen, so its memory grows with the number of distinct
// values.
import ./bands { BandLimit, Bands }
import ./counts { Counts, Frequency, total_up_to }
import ./excerpt { Excerpt }

pub type Tally {
  // Most items are in order, so this saves most lookups.
  zeros: Int = 0,
  times_seen: Counts = Counts.new(),
  size: Int = 0,

  // There's none until the values would fill a band, since a meter can have a great many small
  // tallies.
  index: Bands? = none,
  band_limit: BandLimit,
  pub readonly values: ProofOnly<List<u64>> = proof_only([]),
}
  claim @size == @values.size and @zeros == up_to(@values, 0)
  claim if @index is some(bands) { bands.is_index_of(@times_seen.frequencies()) }
  claim every limit: u64 {
    @zeros + held_up_to(@times_seen.frequencies(), @index, limit) == up_to(@values, limit)
  }

pub spec fn up_to(values: [u64], limit: Int) -> Int { values.count(value => value <= limit) }

spec fn held_up_to(frequencies: [Frequency], index: Bands?, limit: Int) -> Int {
  if index is some(bands) {
    bands.up_to(frequencies, limit)
  } else {
    total_up_to(frequencies, limit)
  }
}

pub fn Tally.new(band_limit: BandLimit = 512) -> Tally {
  claim result.values.size == 0

  Tally { band_limit }
}

pub fn Tally.add(edit self, value: u64) {
  claim @values == old @values + [value]

  if value == 0 {
    @zeros += 1
  } else if edit @index is some(bands) {
    bands.add(edit @times_seen, value, @band_limit)
  } else {
    @times_seen.add(value)
    if @times_seen.distinct_values() >= @band_limit { @index = Bands.of(@times_seen) }
  }

  @size += 1
  @values = proof_only(@values + [value])
}

// Counts the values that are no more than the limit.
pub fn Tally.count_up_to(self, limit: u64) -> Int {
  claim result == up_to(@values, limit)

  near = if @index is some(bands) { bands.around_limit(@times_seen, limit) } else { @whole() }
  @zeros + near.count_up_to(limit)
}

// Returns the smallest limit that at least `needed` of the values are within.
pub fn Tally.smallest_limit(self, needed: Int) -> u64 {
  require needed <= @size
  claim up_to(@values, result) >= needed
  claim result == 0 or up_to(@values, result - 1) < needed

  if needed <= @zeros { return 0 }

  rest = needed - @zeros
  near = if @index is some(bands) { bands.around_count(@times_seen, rest) } else { @whole() }
  near.smallest_limit(rest)
}

fn Tally.whole(self) -> Excerpt { Excerpt { below: 0, frequencies: @times_seen.frequencies() } }
