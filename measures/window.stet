// Remembers a stream's latest keys, to find each new item's displacement: the number of earlier
// items that it should have come before.
import ./count { Count }
import ./sorted_bag { SortedBag }

pub type Window<K: Ordered + Copy + Owned> {
  capacity: Size,

  // These two hold the same keys.
  by_arrival: Deque<K>,
  by_key: SortedBag<K>,

  // This tells whether a displacement reaches beyond the window.
  greatest_forgotten: K?,
}

pub fn Window.new(capacity: Size) -> Window<K> {
  Window { capacity, by_arrival: Deque(), by_key: SortedBag.new(), greatest_forgotten: none }
}

// Returns the displacement that an item would have if it came next.
pub fn Window.displacement(self, key: K) -> Count {
  remembered = @by_key.count_above(key)
  if @greatest_forgotten is some(forgotten) and forgotten > key {
    // That one is known to be greater, and any number of the other forgotten keys may be.
    :at_least(remembered + 1)
  } else {
    :exactly(remembered)
  }
}

pub fn Window.add(edit self, key: K) {
  @by_arrival.push_back(key)
  @by_key.add(key)
  if @by_arrival.size > @capacity and @by_arrival.pop_front() is some(oldest) {
    @by_key.remove(oldest)
    if @greatest_forgotten is some(forgotten) and forgotten >= oldest { return }
    @greatest_forgotten = oldest
  }
}
