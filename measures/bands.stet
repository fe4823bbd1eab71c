// Holds a large tally's counts, with an index. That divides the u64s into ranges, called bands, and
// keeps a total for each. So a question only has to read the totals, and the counts of one band.
//
// A band's values aren't kept in order, since adding them would be two or three times as slow.

part bands_proofs

import ./counts { Counts, Frequency, total_up_to, up_to, values_of }
import ./excerpt { Excerpt, extent }

// No band is split until it has at least this many distinct values.
pub type BandLimit = Size where it >= 2

// A question reads a whole band several times, so with 4,096, asking after every item took four
// times as long. Going lower gained next to nothing, and gives more small tallies an index to keep.
pub const default_band_limit = 512

// Nor is a band split until it has this many values for each band that there is. So both the bands'
// number and their size grow as the square root of the values. A greater ratio favors adding over
// asking.
const size_ratio = 8

// Without batches, adding took up to twice as long. But each question reads all the values that are
// waiting, so a batch should stay well short of a band.
const largest_batch = 128

// Each value that has been added is either in `counts` or in `waiting`.
pub type Bands {
  counts: Counts,
  in_order: List<Band>,

  // Counting a batch at a time lets the processor overlap its waits for memory, which pays for most
  // of the index.
  waiting: List<u64> = [],
}
  claim cover_all(@in_order)
  claim every band in @in_order { is_band(band, @counts.frequencies()) }

// The positions are those of the band's values in the counts. Copies of the values and their counts
// would take four times the memory.
type Band { least: u64, greatest: u64, total: Int, positions: List<u32> }

// The number of values that are no more than the limit, whether they're counted or waiting.
pub spec fn Bands.up_to(self, limit: Int) -> Int {
  total_up_to(@counts.frequencies(), limit) + up_to(@waiting, limit)
}

pub fn Bands.of(take counts: Counts) -> Bands {
  claim every limit: u64 {
    result.up_to(limit) == total_up_to((old counts).frequencies(), limit)
  }

  positions = List.filled_by(counts.distinct_values(), at => u32(at))
  proof widest_has_all(counts.frequencies())
  widest = Band { least: 0, greatest: u64.max_value(), total: counts.total(), positions }
  Bands { counts, in_order: [widest] }
}

pub fn Bands.add(edit self, value: u64, band_limit: BandLimit) {
  claim every limit: u64 {
    @up_to(limit) == (old self).up_to(limit) + Int(value <= limit)
  }

  @waiting.push(value)
  if @waiting.size < min(band_limit, largest_batch) { return }

  // A batch is small beside a band, so one split for each keeps up.
  fullest = @count_waiting()
  if @is_full(fullest, band_limit) { @split(fullest) }
}

// Moves the waiting values to the counts and the bands. Returns the fullest band that gained a new
// value, or band 0.
fn Bands.count_waiting(edit self) -> Int {
  claim every limit: u64 { @up_to(limit) == (old self).up_to(limit) }

  first_new = @counts.distinct_values()
  repeats = @counts.add_all(@waiting)
  index_repeats(edit @in_order, repeats)
  @waiting.clear()
  index_new_values(edit @in_order, @counts, first_new)
}

// A value that has been seen before only adds to its band's total.
fn index_repeats(edit bands: List<Band>, repeats: [u64]) {
  claim if cover_all(old bands) { have_repeats(bands, old bands, repeats) }

  for done, value in repeats {
    invariant if cover_all(old bands) { have_repeats(bands, old bands, repeats[..done]) }

    bands[find_band(bands, value)].total += 1
  }
}

// A new value also gives the band its position in the counts, where the new ones are last.
fn index_new_values(edit bands: List<Band>, counts: Counts, first_new: Size) -> Int {
  spec values = values_of(counts.frequencies())

  require first_new <= counts.distinct_values()
  claim if cover_all(old bands) { have_new_values(bands, old bands, values, first_new) }

  // Finding all the bands first lets the pushes' waits for memory overlap.
  found = List.filled_by(
    counts.distinct_values() - first_new,
    nth => find_band(bands, counts.at(first_new + nth).value),
  )

  var fullest = 0
  for nth, at in found {
    invariant if cover_all(old bands) {
      have_new_values(bands, old bands, values[..first_new + nth], first_new)
    }

    bands[at].total += 1
    bands[at].positions.push(u32(first_new + nth))
    if bands[at].positions.size > bands[fullest].positions.size { fullest = at }
  }

  fullest
}

fn find_band(bands: [Band], value: u64) -> Int {
  claim if cover_all(bands) {
    0 <= result < bands.size and bands[result].least <= value <= bands[result].greatest
  }

  bands.partition_point(band => band.greatest < value)
}

fn Bands.is_full(self, at: Int, band_limit: BandLimit) -> Bool {
  @in_order[at].positions.size >= max(band_limit, size_ratio * @in_order.size)
}

// Cuts a band in two, halfway between the least and the greatest of its values.
fn Bands.split(edit self, at: Int) {
  claim identical(@counts, old @counts) and @waiting == old @waiting

  band = @in_order[at]
  own = Excerpt { below: 0, frequencies: band.frequencies(@counts) }
  (low, high) = extent(own.frequencies)
  middle = low + (high - low) / 2
  lower = band.part(@counts, band.least, middle, own.count_up_to(middle))
  upper = band.part(@counts, middle + 1, band.greatest, band.total - lower.total)
  @in_order[at] = lower
  @in_order.insert(at + 1, upper)
}

fn Band.part(self, counts: Counts, least: u64, greatest: u64, total: Int) -> Band {
  spec is_valid = is_band(self, counts.frequencies())

  require @least <= least <= greatest <= @greatest
  claim if is_valid {
    result.positions == positions_in(values_of(counts.frequencies()), least, greatest)
  }

  claim result.least == least and result.greatest == greatest and result.total == total

  positions = @positions.filter(at => least <= counts.at(at).value <= greatest)
  proof if is_valid {
    narrowing(values_of(counts.frequencies()), @positions, @least, @greatest, least, greatest)
  }

  Band { least, greatest, total, positions }
}

fn Band.frequencies(self, counts: Counts) -> List<Frequency> {
  spec all = counts.frequencies()
  spec is_valid =
    @positions == positions_in(values_of(all), @least, @greatest) and @least <= @greatest

  claim if is_valid {
    every limit: i128 {
      total_up_to(result, limit) == total_between(all, @least, min(limit, @greatest))
    }
  }

  frequencies = @positions.map(at => counts.at(at))
  prove every limit: i128 {
    if is_valid {
      total_up_to(frequencies, limit) == total_between(all, @least, min(limit, @greatest))
    }
  } by {
    gathering(all, frequencies, @least, @greatest, limit)
  }

  frequencies
}

// Returns an excerpt that rightly counts the values up to this limit.
pub fn Bands.around_limit(self, limit: u64) -> Excerpt {
  claim result.up_to(limit) == @up_to(limit)

  at = find_band(@in_order, limit)
  proof totals_add_up(self, at)
  @excerpt(at, counted: @in_order[..at].sum(band => band.total))
}

// Returns an excerpt whose count reaches `needed` at the same limit as the true one.
pub fn Bands.around_count(self, needed: Int) -> Excerpt {
  // Make this a claim's condition, and not a `proved require`. Even one of those, here or in
  // Excerpt, has each user's program prove much of the package again.
  spec reaches = 0 < needed <= @up_to(u64.max_value())

  claim if reaches { result.below < needed <= result.up_to(u64.max_value()) }
  claim if reaches {
    every limit: u64 {
      if result.reaches_at(needed, limit) { @up_to(limit - 1) < needed <= @up_to(limit) }
    }
  }

  var at = 0, counted = 0
  while @falls_short(counted + @in_order[at].total, @in_order[at].greatest, needed) {
    invariant if reaches {
      0 <= at < @in_order.size and @up_to(@in_order[at].least - 1) < needed
    }

    invariant if reaches {
      counted == total_up_to(@counts.frequencies(), @in_order[at].least - 1)
    }

    counted += @in_order[at].total
    at += 1
  }

  @excerpt(at, counted)
}

// The first test spares most bands a look at the waiting values.
fn Bands.falls_short(self, counted: Int, limit: u64, needed: Int) -> Bool {
  claim result == (counted + up_to(@waiting, limit) < needed)

  counted + @waiting.size < needed or counted + @waiting.count(value => value <= limit) < needed
}

// Returns one band's values, with those that are waiting for it. `counted` is the total of the
// earlier bands.
fn Bands.excerpt(self, at: Int, counted: Int) -> Excerpt {
  spec all = @counts.frequencies()
  spec is_valid = 0 <= at < @in_order.size and counted == total_up_to(all, @in_order[at].least - 1)

  claim if is_valid { result.below == @up_to(@in_order[at].least - 1) }
  claim if is_valid {
    every limit: i128 {
      result.up_to(limit)
        == @up_to(max(@in_order[at].least - 1, min(limit, @in_order[at].greatest)))
    }
  }

  band = @in_order[at]
  var below = counted, frequencies = band.frequencies(@counts)
  for done, value in @waiting {
    invariant if is_valid {
      every limit: i128 {
        within = max(band.least - 1, min(limit, band.greatest))
        below + total_up_to(frequencies, limit)
          == total_up_to(all, within) + up_to(@waiting[..done], within)
      }
    }

    below += Int(value < band.least)
    if band.least <= value <= band.greatest { frequencies.push(Frequency { value, count: 1 }) }
  }

  Excerpt { below, frequencies }
}
