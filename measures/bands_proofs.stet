// The terms and lemmas that only the proofs about bands need.

part of bands

// Each u64 is in just one band, and the bands are in order.
spec fn cover_all(bands: [Band]) -> Bool {
  bands.size > 0
    and bands[0].least == 0
    and bands[bands.size - 1].greatest == u64.max_value()
    and (every band in bands { band.least <= band.greatest })
    and (every at in 1..bands.size { bands[at].least == bands[at - 1].greatest + 1 })
    and every later in 0..bands.size {
      every earlier in 0..later { bands[earlier].greatest < bands[later].least }
    }
}

spec fn is_band(band: Band, frequencies: [Frequency]) -> Bool {
  has_positions(band, values_of(frequencies))
    and band.total == total_between(frequencies, band.least, band.greatest)
}

// These two say how the bands have changed, and that their ranges haven't.
spec fn have_repeats(bands: [Band], before: [Band], repeats: [u64]) -> Bool {
  bands.size == before.size and every at, band in bands {
    has_gained(band, before[at], repeats) and band.positions == before[at].positions
  }
}

spec fn have_new_values(bands: [Band], before: [Band], values: [u64], first_new: Int) -> Bool {
  0 <= first_new <= values.size and bands.size == before.size and every at, band in bands {
    has_gained(band, before[at], values[first_new..])
      and if has_positions(before[at], values[..first_new]) { has_positions(band, values) }
  }
}

spec fn has_gained(band: Band, before: Band, added: [u64]) -> Bool {
  band.least == before.least
    and band.greatest == before.greatest
    and band.total == before.total + up_to(added, band.greatest) - up_to(added, band.least - 1)
}

spec fn has_positions(band: Band, values: [u64]) -> Bool {
  band.positions == positions_in(values, band.least, band.greatest)
}

spec fn total_between(frequencies: [Frequency], least: Int, greatest: Int) -> Int {
  if greatest < least {
    0
  } else {
    total_up_to(frequencies, greatest) - total_up_to(frequencies, least - 1)
  }
}

spec fn positions_in(values: [u64], least: Int, greatest: Int) -> [Int] {
  claim every at in result { 0 <= at < values.size }

  value = values.last() else return []
  before = positions_in(values[..values.size - 1], least, greatest)
  if least <= value <= greatest { before + [values.size - 1] } else { before }
}

spec fn is_between(values: [u64], at: Int, least: Int, greatest: Int) -> Bool {
  values.get(at) is some(value) and least <= value <= greatest
}

proof fn widest_has_all(frequencies: [Frequency]) {
  claim positions_in(values_of(frequencies), 0, u64.max_value()) == range_list(0, frequencies.size)

  if frequencies.size > 0 { widest_has_all(frequencies[..frequencies.size - 1]) }
}

proof fn narrowing(values: [u64], wide: [u32], from: Int, to: Int, least: Int, greatest: Int) {
  require wide == positions_in(values, from, to) and from <= least and greatest <= to
  claim wide.filter(at => is_between(values, at, least, greatest))
    == positions_in(values, least, greatest)

  if values.last() is some(value) {
    rest = if from <= value <= to { wide[..wide.size - 1] } else { wide }
    narrowing(values[..values.size - 1], rest, from, to, least, greatest)
    prove rest.filter(at => is_between(values, at, least, greatest))
        == rest.filter(at => is_between(values[..values.size - 1], at, least, greatest)) by {
      filter_same(
        rest,
        at => is_between(values, at, least, greatest),
        at => is_between(values[..values.size - 1], at, least, greatest),
      )
    }
  }
}

proof fn gathering(all: [Frequency], gathered: [Frequency], least: Int, greatest: Int, limit: Int) {
  spec positions = positions_in(values_of(all), least, greatest)

  require gathered.size == positions.size
    and every at, seen in gathered { seen == all[positions[at]] }

  claim total_up_to(gathered, limit) == total_between(all, least, min(limit, greatest))

  if all.last() is some(seen) {
    rest = if least <= seen.value <= greatest { gathered[..gathered.size - 1] } else { gathered }
    gathering(all[..all.size - 1], rest, least, greatest, limit)
  }
}

proof fn totals_add_up(bands: Bands, at: Int) {
  require 0 <= at < bands.in_order.size
  claim bands.in_order[..at].sum(band => band.total)
    == total_up_to(bands.counts.frequencies(), bands.in_order[at].least - 1)

  if at > 0 { totals_add_up(bands, at - 1) }
}
