// The part of a tally's counts that it takes to answer one question.
import ./counts { Frequency, total_up_to }

// The frequencies for some range of values, in any order, and the total of the counts below that
// range.
pub data Excerpt { below: Int, frequencies: List<Frequency> }

pub spec fn Excerpt.up_to(self, limit: Int) -> Int { @below + total_up_to(@frequencies, limit) }

pub fn Excerpt.count_up_to(self, limit: u64) -> Int {
  claim result == @up_to(limit)

  @below + @frequencies.sum(seen => if seen.value <= limit { seen.count } else { 0 })
}

pub spec fn Excerpt.reaches_at(self, needed: Int, limit: Int) -> Bool {
  @up_to(limit - 1) < needed <= @up_to(limit)
}

// Returns the limit at which the count reaches `needed`. Each pass drops the frequencies that it
// rules out, so the passes get shorter.
pub fn Excerpt.smallest_limit(self, needed: Int) -> u64 {
  spec reaches = @below < needed <= @up_to(u64.max_value())

  claim if reaches { @reaches_at(needed, result) }

  var rest = copy self
  var (low, high) = extent(@frequencies)
  while low < high {
    // `high` is always enough, and nothing below `low` is.
    invariant if reaches { low <= high and @up_to(low - 1) < needed <= @up_to(high) }
    invariant if reaches {
      every limit in low..=high { rest.up_to(limit) == @up_to(limit) }
    }

    middle = low + (high - low) / 2
    count = rest.count_up_to(middle)
    if count >= needed {
      high = middle
      rest.frequencies.retain(seen => seen.value <= middle)
    } else {
      low = middle + 1
      rest.frequencies.retain(seen => seen.value > middle)
      rest.below = count
    }
  }

  low
}

// Returns the least and the greatest of the values.
pub fn extent(frequencies: [Frequency]) -> (u64, u64) {
  require frequencies.size > 0
  claim every seen in frequencies { result.0 <= seen.value <= result.1 }
  claim frequencies.any(seen => seen.value == result.0)
    and frequencies.any(seen => seen.value == result.1)

  var least = frequencies[0].value, greatest = least
  for seen in frequencies {
    least = min(least, seen.value)
    greatest = max(greatest, seen.value)
  }

  (least, greatest)
}
