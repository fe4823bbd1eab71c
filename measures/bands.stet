// Holds a large tally's counts, with an index. That divides the u64s into ranges, called bands, and
// keeps a total for each. So a question only has to read the totals, and the counts of one band.
//
// A band's values aren't kept in order, since adding them would be two or three times as slow.

part bands_proofs

import ./counts { Counts, Frequency, total_up_to, values_of }
import ./excerpt { Excerpt, extent }
import ./tally { up_to }

// No band is split until it has at least this many distinct values.
pub type BandLimit = Size where it >= 2

// Nor is one split until it has this many for each band that there is. So both the bands' number
// and their size grow as the square root of the values. A greater ratio favors adding over asking.
const size_ratio = 8

const largest_batch = 128

// Each value that has been added is either in `counts` or in `waiting`.
pub type Bands {
  counts: Counts,
  in_order: List<Band>,

  // Counting a batch at a time lets the processor overlap its waits for memory, which pays for most
  // of the index.
  waiting: List<u64> = [],
}
  claim cover_all(@in_order)
  claim every band in @in_order { is_band(band, @counts.frequencies()) }

// The positions are those of the band's values in the counts. Copies of the values and their counts
// would take four times the memory.
type Band { least: u64, greatest: u64, total: Int, positions: List<u32> }

// The number of values that are no more than the limit, whether they're counted or waiting.
pub spec fn Bands.up_to(self, limit: Int) -> Int {
  total_up_to(@counts.frequencies(), limit) + up_to(@waiting, limit)
}

pub fn Bands.of(take counts: Counts) -> Bands {
  claim every limit: u64 {
    result.up_to(limit) == total_up_to((old counts).frequencies(), limit)
  }

  positions = List.filled_by(counts.distinct_values(), at => u32(at))
  proof widest_has_all(counts.frequencies())
  widest = Band { least: 0, greatest: u64.max_value(), total: counts.total(), positions }
  Bands { counts, in_order: [widest] }
}

pub fn Bands.add(edit self, value: u64, band_limit: BandLimit) {
  claim every limit: u64 {
    @up_to(limit) == (old self).up_to(limit) + Int(value <= limit)
  }

  @waiting.push(value)
  if @waiting.size >= min(band_limit, largest_batch) { @count_batch(band_limit) }
}

fn Bands.count_batch(edit self, band_limit: BandLimit) {
  claim every limit: u64 { @up_to(limit) == (old self).up_to(limit) }

  spec before = @counts.frequencies()

  // A value's home is the place of its band in the list.
  homes = @waiting.map(value => @find(value))
  new_homes = count_all(edit @counts, @waiting).map(at => homes[at])
  prove values_of(@counts.frequencies())[..before.size] == values_of(before)
  add_to_totals(edit @in_order, homes, proof_only(@waiting))
  fullest = add_positions(edit @in_order, @counts, new_homes)
  @waiting.clear()

  // A batch is small beside a band, so one split for each keeps up.
  is_full = @in_order[fullest].positions.size >= max(band_limit, size_ratio * @in_order.size)
  if is_full { @split(fullest) }
}

// Returns the places in the batch of the values that were new.
fn count_all(edit counts: Counts, batch: [u64]) -> List<Int> {
  spec before = (old counts).frequencies()

  claim has_gained(counts.frequencies(), before, batch, result)
  claim every limit: i128 {
    total_up_to(counts.frequencies(), limit) == total_up_to(before, limit) + up_to(batch, limit)
  }

  var places = List<Int>()
  places.reserve(batch.size)
  for at, value in batch {
    invariant has_gained(counts.frequencies(), before, batch, places)
    invariant every limit: i128 {
      total_up_to(counts.frequencies(), limit)
        == total_up_to(before, limit) + up_to(batch[..at], limit)
    }

    known = counts.distinct_values()
    counts.add(value)
    if counts.distinct_values() > known { places.push(at) }
  }

  places
}

fn add_to_totals(edit bands: List<Band>, homes: [Int], batch: ProofOnly<List<u64>>) {
  spec is_valid = cover_all(old bands)
    and homes.size == batch.size
    and every at, home in homes { is_home(old bands, home, batch[at]) }

  claim if is_valid { have_totals_for(bands, old bands, batch) }

  for home in homes { bands[home].total += 1 }
}

// Puts the last frequencies of the counts in their homes, and returns the fullest of those or
// band 0.
fn add_positions(edit bands: List<Band>, counts: Counts, homes: [Int]) -> Int {
  spec values = values_of(counts.frequencies())
  spec is_valid = cover_all(old bands)
    and homes.size <= counts.distinct_values()
    and have_positions_for(old bands, old bands, values[..counts.distinct_values() - homes.size])
    and every at, home in homes {
      is_home(old bands, home, values[counts.distinct_values() - homes.size + at])
    }

  claim if is_valid { have_positions_for(bands, old bands, values) }

  first = counts.distinct_values() - homes.size
  var fullest = 0
  for at, home in homes {
    invariant if is_valid { have_positions_for(bands, old bands, values[..first + at]) }

    bands[home].positions.push(u32(first + at))
    if bands[home].positions.size > bands[fullest].positions.size { fullest = home }
  }

  fullest
}

fn Bands.find(self, value: u64) -> Int {
  claim is_home(@in_order, result, value)

  @in_order.partition_point(band => band.greatest < value)
}

fn Bands.split(edit self, at: Int) {
  claim identical(@counts, old @counts) and @waiting == old @waiting

  band = @in_order[at]
  own = Excerpt { below: 0, frequencies: band.frequencies(@counts) }
  (low, high) = extent(own.frequencies)
  middle = low + (high - low) / 2
  lower = band.part(@counts, band.least, middle, own.count_up_to(middle))
  upper = band.part(@counts, middle + 1, band.greatest, band.total - lower.total)
  @in_order[at] = lower
  @in_order.insert(at + 1, upper)
}

fn Band.part(self, counts: Counts, least: u64, greatest: u64, total: Int) -> Band {
  spec is_valid = is_band(self, counts.frequencies())

  require @least <= least <= greatest <= @greatest
  claim if is_valid {
    result.positions == positions_in(values_of(counts.frequencies()), least, greatest)
  }

  claim result.least == least and result.greatest == greatest and result.total == total

  positions = @positions.filter(at => least <= counts.at(at).value <= greatest)
  proof if is_valid {
    narrowing(values_of(counts.frequencies()), @positions, @least, @greatest, least, greatest)
  }

  Band { least, greatest, total, positions }
}

fn Band.frequencies(self, counts: Counts) -> List<Frequency> {
  spec all = counts.frequencies()
  spec is_valid =
    @positions == positions_in(values_of(all), @least, @greatest) and @least <= @greatest

  claim if is_valid {
    every limit: i128 {
      total_up_to(result, limit) == total_between(all, @least, min(limit, @greatest))
    }
  }

  frequencies = @positions.map(at => counts.at(at))
  prove every limit: i128 {
    if is_valid {
      total_up_to(frequencies, limit) == total_between(all, @least, min(limit, @greatest))
    }
  } by {
    gathering(all, frequencies, @least, @greatest, limit)
  }

  frequencies
}

// Returns an excerpt that rightly counts the values up to this limit.
pub fn Bands.around_limit(self, limit: u64) -> Excerpt {
  claim result.up_to(limit) == @up_to(limit)

  at = @find(limit)
  proof totals_add_up(self, at)
  @excerpt(at, counted: @in_order[..at].sum(band => band.total))
}

// Returns an excerpt whose count reaches `needed` at the same limit as the true one.
pub fn Bands.around_count(self, needed: Int) -> Excerpt {
  // Make this a claim's condition, and not a `proved require`. Even one of those, here or in
  // Excerpt, has each user's program prove much of the package again.
  spec reaches = 0 < needed <= @up_to(u64.max_value())

  claim if reaches { result.below < needed <= result.up_to(u64.max_value()) }
  claim if reaches {
    every limit: u64 {
      if result.reaches_at(needed, limit) { @up_to(limit - 1) < needed <= @up_to(limit) }
    }
  }

  var at = 0, counted = 0
  while @falls_short(counted + @in_order[at].total, @in_order[at].greatest, needed) {
    invariant if reaches {
      0 <= at < @in_order.size and @up_to(@in_order[at].least - 1) < needed
    }

    invariant if reaches {
      counted == total_up_to(@counts.frequencies(), @in_order[at].least - 1)
    }

    counted += @in_order[at].total
    at += 1
  }

  @excerpt(at, counted)
}

// The first test spares most bands a look at the waiting values.
fn Bands.falls_short(self, counted: Int, limit: u64, needed: Int) -> Bool {
  claim result == (counted + up_to(@waiting, limit) < needed)

  counted + @waiting.size < needed or counted + @waiting.count(value => value <= limit) < needed
}

// Returns one band's values, with those that are waiting for it. `counted` is the total of the
// earlier bands.
fn Bands.excerpt(self, at: Int, counted: Int) -> Excerpt {
  spec all = @counts.frequencies()
  spec is_valid = 0 <= at < @in_order.size and counted == total_up_to(all, @in_order[at].least - 1)

  claim if is_valid { result.below == @up_to(@in_order[at].least - 1) }
  claim if is_valid {
    every limit: i128 {
      result.up_to(limit)
        == @up_to(max(@in_order[at].least - 1, min(limit, @in_order[at].greatest)))
    }
  }

  band = @in_order[at]
  var below = counted, frequencies = band.frequencies(@counts)
  for done, value in @waiting {
    invariant if is_valid {
      every limit: i128 {
        within = max(band.least - 1, min(limit, band.greatest))
        below + total_up_to(frequencies, limit)
          == total_up_to(all, within) + up_to(@waiting[..done], within)
      }
    }

    below += Int(value < band.least)
    if band.least <= value <= band.greatest { frequencies.push(Frequency { value, count: 1 }) }
  }

  Excerpt { below, frequencies }
}
