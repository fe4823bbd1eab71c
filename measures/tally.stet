// Counts how often each value has been seen, so its memory grows with the number of distinct
// values.
import ./bands { BandLimit, Bands, default_band_limit }
import ./counts { Counts, total_up_to, up_to }
import ./excerpt { Excerpt }

pub type Tally {
  // Most items are in order, so counting zeros apart saves most lookups.
  zeros: Int = 0,
  others: Store = :plain(Counts.new()),
  size: Int = 0,
  band_limit: BandLimit,
  pub readonly values: ProofOnly<List<u64>> = proof_only([]),
}
  claim @size == @values.size and @zeros == up_to(@values, 0)
  claim every limit: u64 { @zeros + @others.up_to(limit) == up_to(@values, limit) }

// The counts aren't put in bands until they'd fill one, since a meter can have a great many small
// tallies.
type Store = plain(Counts) | banded(Bands)

// Tests pass a small limit, so that a few values are enough to fill many bands.
pub fn Tally.new(band_limit: BandLimit = default_band_limit) -> Tally {
  claim result.values.size == 0

  Tally { band_limit }
}

pub fn Tally.add(edit self, value: u64) {
  claim @values == old @values + [value]

  if value == 0 { @zeros += 1 } else { @others.add(value, @band_limit) }
  @size += 1
  @values = proof_only(@values + [value])
}

// Counts the values that are no more than the limit.
pub fn Tally.count_up_to(self, limit: u64) -> Int {
  claim result == up_to(@values, limit)

  @zeros + @others.excerpt(bands => bands.around_limit(limit)).count_up_to(limit)
}

// Returns the smallest limit that at least `needed` of the values are within.
pub fn Tally.smallest_limit(self, needed: Int) -> u64 {
  require needed <= @size
  claim up_to(@values, result) >= needed
  claim result == 0 or up_to(@values, result - 1) < needed

  if needed <= @zeros { return 0 }

  rest = needed - @zeros
  @others.excerpt(bands => bands.around_count(rest)).smallest_limit(rest)
}

fn Store.add(edit self, value: u64, band_limit: BandLimit) {
  claim every limit: u64 {
    @up_to(limit) == (old self).up_to(limit) + Int(value <= limit)
  }

  match edit self {
    :plain(counts) => {
      counts.add(value)
      if counts.distinct_values() >= band_limit {
        self = :banded(Bands.of(replace(edit counts, Counts.new())))
      }
    }
    :banded(bands) => bands.add(value, band_limit)
  }
}

// Plain counts are few enough for a question to read them all.
fn Store.excerpt(self, choose_band: fn(Bands) -> Excerpt) -> Excerpt {
  match self {
    :plain(counts) => Excerpt { below: 0, frequencies: counts.frequencies() }
    :banded(bands) => choose_band(bands)
  }
}

spec fn Store.up_to(self, limit: Int) -> Int {
  match self {
    :plain(counts) => total_up_to(counts.frequencies(), limit)
    :banded(bands) => bands.up_to(limit)
  }
}
