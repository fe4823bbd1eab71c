// The part of a tally's counts that it takes to answer one question.
import ./counts { Frequency, total_up_to }

// The frequencies for some range of values, in any order, and the total of the counts below that
// range.
pub data Excerpt { below: Int, frequencies: List<Frequency> }

pub spec fn Excerpt.up_to(self, limit: Int) -> Int { @below + total_up_to(@frequencies, limit) }

pub fn Excerpt.count_up_to(self, limit: u64) -> Int {
  claim result == @up_to(limit)

  @below + @frequencies.sum(seen => if seen.value <= limit { seen.count } else { 0 })
}

pub spec fn Excerpt.reaches_at(self, needed: Int, limit: Int) -> Bool {
  @up_to(limit - 1) < needed <= @up_to(limit)
}

// Returns the limit at which the count reaches `needed`. Each pass drops the frequencies that it
// rules out, so the passes get shorter.
pub fn Excerpt.smallest_limit(take self, needed: Int) -> u64 {
  spec whole = old self
  spec reaches = whole.below < needed <= whole.up_to(u64.max_value())

  claim if reaches { whole.reaches_at(needed, result) }

  var (low, high) = extent(@frequencies)
  while low < high {
    // `high` is always enough, and nothing below `low` is.
    invariant if reaches {
      low <= high and whole.up_to(low - 1) < needed <= whole.up_to(high)
    }

    invariant if reaches {
      every limit in low..=high { @up_to(limit) == whole.up_to(limit) }
    }

    middle = low + (high - low) / 2
    count = @count_up_to(middle)
    if count >= needed {
      high = middle
      @frequencies.retain(seen => seen.value <= middle)
    } else {
      low = middle + 1
      @frequencies.retain(seen => seen.value > middle)
      @below = count
    }
  }

  low
}

// Returns the least and the greatest of the values.
pub fn extent(frequencies: [Frequency]) -> (u64, u64) {
  require frequencies.size > 0
  claim every seen in frequencies { result.0 <= seen.value <= result.1 }
  claim frequencies.any(seen => seen.value == result.0)
    and frequencies.any(seen => seen.value == result.1)

  var least = frequencies[0].value, greatest = least
  for seen in frequencies {
    least = min(least, seen.value)
    greatest = max(greatest, seen.value)
  }

  (least, greatest)
}
