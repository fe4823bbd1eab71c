// The part of a tally's counts that it takes to answer one question.

// A value, and how often it has been seen.
pub type Entry = MapEntry<u64, Int>

// The entries for some range of values, in any order, and the total of the counts below that range.
pub data Excerpt { below: Int, entries: List<Entry> }

pub spec fn total_up_to(entries: [Entry], limit: Int) -> Int {
  entries.sum(entry => if entry.key <= limit { entry.value } else { 0 })
}

pub spec fn Excerpt.up_to(self, limit: Int) -> Int { @below + total_up_to(@entries, limit) }

pub fn Excerpt.count_up_to(self, limit: u64) -> Int {
  claim result == @up_to(limit)

  @below + @entries.sum(entry => if entry.key <= limit { entry.value } else { 0 })
}

pub spec fn Excerpt.reaches_at(self, needed: Int, limit: Int) -> Bool {
  @up_to(limit - 1) < needed <= @up_to(limit)
}

// Returns the limit at which the count reaches `needed`. Each pass drops the entries that it rules
// out, so the passes get shorter.
pub fn Excerpt.smallest_limit(self, needed: Int) -> u64 {
  spec reaches = @below < needed <= @up_to(u64.max_value())

  claim if reaches { @reaches_at(needed, result) }

  var rest = copy self
  var (low, high) = extent(@entries)
  while low < high {
    // `high` is always enough, and nothing below `low` is.
    invariant if reaches { low <= high and @up_to(low - 1) < needed <= @up_to(high) }
    invariant if reaches {
      every limit in low..=high { rest.up_to(limit) == @up_to(limit) }
    }

    middle = low + (high - low) / 2
    count = rest.count_up_to(middle)
    if count >= needed {
      high = middle
      rest.entries.retain(entry => entry.key <= middle)
    } else {
      low = middle + 1
      rest.entries.retain(entry => entry.key > middle)
      rest.below = count
    }
  }

  low
}

// Returns the least and the greatest of the values.
pub fn extent(entries: [Entry]) -> (u64, u64) {
  require entries.size > 0
  claim every entry in entries { result.0 <= entry.key <= result.1 }
  claim entries.any(entry => entry.key == result.0) and entries.any(entry => entry.key == result.1)

  var least = entries[0].key, greatest = least
  for entry in entries {
    least = min(least, entry.key)
    greatest = max(greatest, entry.key)
  }

  (least, greatest)
}
