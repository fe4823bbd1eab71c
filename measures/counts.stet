// Counts values, in a form that's quick to add to. A question has to read all of it.

// A value, and how often it has been counted.
pub data Frequency { value: u64, count: Int }

// Nothing is removed, so each value keeps the position that it got when it was first counted.
pub type Counts { by_value: Map<u64, Int> }

pub fn Counts.new() -> Counts {
  claim result.frequencies().size == 0

  Counts { by_value: Map() }
}

pub fn Counts.add(edit self, value: u64) {
  spec before = (old self).frequencies()

  claim values_of(@frequencies()) == values_of(before)
    or values_of(@frequencies()) == values_of(before) + [value]
  claim every limit: i128 {
    total_up_to(@frequencies(), limit) == total_up_to(before, limit) + Int(value <= limit)
  }

  @by_value.get_or_insert(value, 0) += 1
}

pub fn Counts.distinct_values(self) -> Size { @by_value.size }

pub fn Counts.total(self) -> Int {
  claim result == total_up_to(@frequencies(), u64.max_value())

  @by_value.values().sum()
}

pub fn Counts.at(self, position: Int) -> Frequency {
  Frequency { value: @by_value.key_at(position), count: @by_value.value_at(position) }
}

// Returns them in order of position.
pub fn Counts.frequencies(self) -> List<Frequency> {
  @by_value.map((value, count) => Frequency { value, count })
}

pub spec fn values_of(frequencies: [Frequency]) -> [u64] { frequencies.map(seen => seen.value) }

pub spec fn total_up_to(frequencies: [Frequency], limit: Int) -> Int {
  frequencies.sum(seen => if seen.value <= limit { seen.count } else { 0 })
}
