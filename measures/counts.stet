// Counts values, in a form that's quick to add to. A question has to read all of it.

// A value, and how often it has been counted.
pub data Frequency { value: u64, count: Int }

// Nothing is removed, so each value keeps the position that it got when it was first counted.
pub type Counts { by_value: Map<u64, Int> }

pub fn Counts.new() -> Counts {
  claim result.frequencies().size == 0

  Counts { by_value: Map() }
}

// A call for each value would leave the processor fewer of a batch's lookups to overlap.
pub inline fn Counts.add(edit self, value: u64) {
  spec before = (old self).frequencies()

  claim values_of(@frequencies()) == values_of(before)
    or values_of(@frequencies()) == values_of(before) + [value]
  claim every limit: i128 {
    total_up_to(@frequencies(), limit) == total_up_to(before, limit) + Int(value <= limit)
  }

  @by_value.get_or_insert(value, 0) += 1
}

// Returns the values that had been counted before, even if that was earlier in the batch. Each of
// the others has taken the next position.
pub fn Counts.add_all(edit self, batch: [u64]) -> List<u64> {
  spec before = (old self).frequencies()

  claim have_counted(@frequencies(), before, batch, result)

  var repeats = List<u64>()
  repeats.reserve(batch.size)
  for done, value in batch {
    invariant have_counted(@frequencies(), before, batch[..done], repeats)

    spec new_values = values_of(@frequencies())[before.size..]
    known = @distinct_values()
    @add(value)
    if @distinct_values() == known { repeats.push(value) }
    prove values_of(@frequencies())[before.size..]
      == if @distinct_values() == known { new_values } else { new_values + [value] }
  }

  repeats
}

pub fn Counts.distinct_values(self) -> Size { @by_value.size }

pub fn Counts.total(self) -> Int {
  claim result == total_up_to(@frequencies(), u64.max_value())

  @by_value.values().sum()
}

pub fn Counts.at(self, position: Int) -> Frequency {
  Frequency { value: @by_value.key_at(position), count: @by_value.value_at(position) }
}

// Returns them in order of position.
pub fn Counts.frequencies(self) -> List<Frequency> {
  @by_value.map((value, count) => Frequency { value, count })
}

pub spec fn values_of(frequencies: [Frequency]) -> [u64] { frequencies.map(seen => seen.value) }

pub spec fn total_up_to(frequencies: [Frequency], limit: Int) -> Int {
  frequencies.sum(seen => if seen.value <= limit { seen.count } else { 0 })
}

pub spec fn up_to(values: [u64], limit: Int) -> Int { values.count(value => value <= limit) }

// The batch is in the totals, and each of its values is either a repeat or at a new position.
pub spec fn have_counted(
  now: [Frequency],
  before: [Frequency],
  batch: [u64],
  repeats: [u64],
) -> Bool {
  now.size >= before.size
    and values_of(now)[..before.size] == values_of(before)
    and (every limit: i128 {
      total_up_to(now, limit) == total_up_to(before, limit) + up_to(batch, limit)
    })
    and every limit: i128 {
      up_to(batch, limit) == up_to(repeats, limit) + up_to(values_of(now)[before.size..], limit)
    }
}
